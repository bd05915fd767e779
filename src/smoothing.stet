// Finds a smooth course for a border.
//
// Each edge of a border lies between the centers of two pixels, and the curve has to pass between
// them, like a skier through a gate. Smoothing only chooses where in each gate it passes, so no
// amount of it can take a pixel's center away from its color.
import vectors { Vec2, vec2 }
import ./borders { Border }
import ./boxes { Boxes }
import ./corners { Corners }
import ./edges { Edge, Heading, Spot }

pub type Vector = Vec2<F64>

// How far from the middle of a gate the curve may pass, in pixels. The centers are 0.5 away.
const max_slide = 0.375

const rounds = 80
const stiffness = 0.3    // How much of its unevenness a gate gives up in each round.
const loyalty = 0.005    // How strongly it's drawn back to its first position.
const tight_bend = 0.35  // Curvature beyond this belongs to a small feature, and isn't spread.

pub fn direction(heading: Heading) -> Vector { vec2(F64(heading.dx), F64(heading.dy)) }

// Returns which way the border turns at one end of a run, as seen along the border: 1 if the next
// run lies to the right, -1 if it's to the left, and 0 at a sharp corner or the border's end.
// `way` is 1 for the end that's ahead, or -1 for the one behind.
fn side_of_turn(border: Border, corners: Corners, index: Int, way: Int) -> Int {
  run = border.run(index) else return 0
  next = border.run(index + way) else return 0
  point = if way == 1 { next.from } else { run.from }
  if corners.finish(Spot.at(point)) is :sharp { 0 } else { way * run.heading.turn_to(next.heading) }
}

// Returns how far along a run the turn at one of its ends is felt, in pixels.
fn reach_of_turn(border: Border, corners: Corners, index: Int, way: Int) -> F64 {
  if border.run(index + way)?.length != 1 { return 1.0 }
  run = border.runs[index]
  beyond = border.run(index + 2 * way) else return 1.0
  if beyond.heading != run.heading { return 0.5 }  // The end of a thin line doesn't taper.

  // A step in a slope is spread over the whole run, but an arch has to level out by its middle.
  is_slope =
    side_of_turn(border, corners, index, way) == -side_of_turn(border, corners, index, -way)
  room = if is_slope { F64(run.length) } else { F64(run.length) / 2.0 }
  min(room, 2.0 * F64(beyond.length))
}

// Whether a run is the far end of a narrow, round U-turn.
fn is_hairpin(border: Border, corners: Corners, index: Int) -> Bool {
  run = border.run(index) else return false
  run.length <= 2
    and side_of_turn(border, corners, index, -1) * side_of_turn(border, corners, index, 1) == 1
}

// Whether the border widens by a step on one side of a U-turn.
fn flares(border: Border, index: Int, way: Int) -> Bool {
  border.run(index + way)?.length == 1
    and border.run(index + 2 * way)?.heading == border.runs[index].heading
}

// A first guess at a gate's slide, from the turns at the ends of its run. Each turn's pull fades
// as a square, so that on an even slope the two add up to a straight line.
fn first_slide(border: Border, corners: Corners, index: Int, step: Int) -> F64 {
  length = border.runs[index].length
  if length == 1 {
    is_pointed = corners.finish(border.runs[index].edge(0).middle()) is :sharp
    if is_pointed or not is_hairpin(border, corners, index) { return 0.0 }

    // A round tip between two slopes sits on the circle that touches both.
    depth = 0.1 * F64([-1, 1].count(way => flares(border, index, way)))
    return depth * F64(side_of_turn(border, corners, index, 1))
  }

  [(-1, F64(step) + 0.5), (1, F64(length - step) - 0.5)].sum(((way, distance)) => {
    pull = max(1.0 - distance / reach_of_turn(border, corners, index, way), 0.0)
    0.5 * pull * pull * F64(side_of_turn(border, corners, index, way))
  })
}

// Whether a gate is on a level, upright or 45-degree side, which would bulge if the gate could
// move.
fn is_on_flat_side(border: Border, index: Int, slide: F64) -> Bool {
  match border.runs[index].length {
    1 => not border.is_tip(index) and [-1, 1].all(way => border.stairs_from(index, way) >= 3)
    2 => false
    else => slide == 0.0
  }
}

// Small features are where the character is, so their gates keep their first positions.
fn is_detail(border: Border, corners: Corners, index: Int, step: Int) -> Bool {
  is_hairpin(border, corners, index)
    or (step == 0 and is_hairpin(border, corners, index - 1))
    or (step == border.runs[index].length - 1 and is_hairpin(border, corners, index + 1))
}

// Whether a run is the end of a thin stripe in a box, or is next to one. If those gates could move,
// rounding a corner there would slant the stripe's end and raise a lump beside it.
fn is_by_stripe_end(border: Border, boxes: Boxes, index: Int) -> Bool {
  [-1, 0, 1].any(
    way => border.run(index + way) is some(run)
      and run.length == 1
      and boxes.have_on_striped_rim(run.from)
  )
}

// Whether a gate is on a solid box's side, and isn't needed to round a turn. Its run may go on past
// the box and into a slope, which would otherwise tilt the side.
fn is_on_box_side(border: Border, corners: Corners, boxes: Boxes, index: Int, step: Int) -> Bool {
  run = border.runs[index]
  boxes.keep_straight(run.edge(step).middle())
    and (step > 0 or side_of_turn(border, corners, index, -1) == 0)
    and (step < run.length - 1 or side_of_turn(border, corners, index, 1) == 0)
}

// A point that the curve passes through: a gate, or else a sharp corner on a grid point.
type Waypoint {
  spot: Spot,
  gate: Edge? = none,
  is_sharp: Bool,
  is_fixed: Bool = true,
  first_slide: F64 = 0.0,
  slide: F64 = 0.0,  // This is measured toward the right of the edge.
}

fn Waypoint.position(self) -> Vector {
  middle = vec2(F64(@spot.x_halves), F64(@spot.y_halves)) * 0.5
  if @gate is some(edge) { middle + direction(edge.heading.turned(1)) * @slide } else { middle }
}

type Course { waypoints: List<Waypoint>, is_closed: Bool }

fn Course.new(border: Border, corners: Corners, boxes: Boxes) -> Course {
  var waypoints = List<Waypoint>()
  for index, run in border.runs {
    for step in 0..run.length {
      edge = run.edge(step)
      if corners.finish(Spot.at(edge.from)) is :sharp {
        waypoints.push(Waypoint { spot: Spot.at(edge.from), is_sharp: true })
      }

      is_box_side = is_on_box_side(border, corners, boxes, index, step)
      slide = if is_box_side {
        0.0
      } else {
        first_slide(border, corners, index, step).clamp(-max_slide, max_slide)
      }

      is_sharp = corners.finish(edge.middle()) is :sharp
      waypoints.push(Waypoint {
        spot: edge.middle(),
        gate: edge,
        is_sharp,
        is_fixed: is_sharp
          or is_box_side
          or is_on_flat_side(border, index, slide)
          or is_detail(border, corners, index, step)
          or is_by_stripe_end(border, boxes, index),
        first_slide: slide,
        slide,
      })
    }
  }

  last = border.runs[border.runs.size - 1]
  end = Spot.at(last.edge(last.length).from)
  if not border.is_closed and corners.finish(end) is :sharp {
    waypoints.push(Waypoint { spot: end, is_sharp: true })
  }

  Course { waypoints, is_closed: border.is_closed }
}

fn Course.neighbor(self, index: Int, way: Int) -> Int? {
  next = index + way
  if @is_closed or 0 <= next < @waypoints.size { next.floor_mod(@waypoints.size) } else { none }
}

// The straight lines into and out of a waypoint. At a loose end, the course carries straight on.
fn Course.chords(self, index: Int) -> (Vector, Vector) {
  here = @waypoints[index].position()
  into = @neighbor(index, -1).map(before => here - @waypoints[before].position())
  out = @neighbor(index, 1).map(after => @waypoints[after].position() - here)
  either = into
    else out
    else @waypoints[index].gate.map(edge => direction(edge.heading))
    else panic("a border has at least one gate")
  (into else either, out else either)
}

// This is positive where the course bends to the right. It runs straight up to a sharp corner.
fn Course.curvature(self, index: Int) -> F64 {
  if @waypoints[index].is_sharp { return 0.0 }
  (into, out) = @chords(index)
  2.0 * into.cross(out) / (into.length() * out.length() * (into + out).length())
}

// Slides each gate so that its curvature is nearer its neighbors'. Unlike straightening, that
// doesn't shrink small shapes. All move at once, so that a symmetric sprite stays symmetric.
fn Course.even_out(edit self) {
  curvatures =
    List.filled_by(@waypoints.size, index => @curvature(index).clamp(-tight_bend, tight_bend))
  slides = List.filled_by(
    @waypoints.size,
    index => @better_slide(index, curvatures) else @waypoints[index].slide,
  )
  for index, slide in slides { @waypoints[index].slide = slide }
}

// Returns none for a waypoint that has to stay where it is.
fn Course.better_slide(self, index: Int, curvatures: [F64]) -> F64? {
  waypoint = @waypoints[index]
  if waypoint.is_fixed { return none }
  edge = try waypoint.gate
  (before, after) = (try @neighbor(index, -1), try @neighbor(index, 1))
  around = (curvatures[before] + curvatures[after]) / 2.0
  (into, out) = @chords(index)
  excess = (curvatures[index] - around) * into.length() * out.length() / 2.0
  leverage = (into + out).normalize_or_zero().dot(direction(edge.heading))
  change = stiffness * excess * leverage + loyalty * (waypoint.first_slide - waypoint.slide)
  (waypoint.slide + change).clamp(-max_slide, max_slide)
}

// Where the curve passes through an edge's gate, and its directions there, which differ only at a
// sharp corner.
pub data Passage { edge: Edge, slide: F64, arriving: Vector, leaving: Vector }

// How much the course bends at a neighboring waypoint. It's a weight, so it's never quite 0.
fn Course.bend_beside(self, index: Int, way: Int) -> F64 {
  0.15 + if @neighbor(index, way) is some(neighbor) { @curvature(neighbor).abs() } else { 0.0 }
}

fn Course.passage(self, index: Int) -> Passage? {
  waypoint = @waypoints[index]
  (into, out) = @chords(index)

  // The tangent favors the straighter side, as Akima's does, so a line doesn't swell at its end.
  tangent = into * (out.length_squared() * @bend_beside(index, 1))
    + out * (into.length_squared() * @bend_beside(index, -1))
  Passage {
    edge: try waypoint.gate,
    slide: waypoint.slide,
    arriving: (if waypoint.is_sharp { into } else { tangent }).normalize_or_zero(),
    leaving: (if waypoint.is_sharp { out } else { tangent }).normalize_or_zero(),
  }
}

pub fn smooth(border: Border, corners: Corners, boxes: Boxes) -> List<Passage> {
  var course = Course(border, corners, boxes)
  for _ in 0..rounds { course.even_out() }

  var passages = List<Passage>()
  for index in 0..course.waypoints.size {
    if course.passage(index) is some(passage) { passages.push(passage) }
  }

  passages
}
