// Turns the smoothed borders into Bézier curves.
//
// The four pixel centers around a grid point make a square, with a gate in each side. Each arm of
// the grid point becomes an arc in that square, from a knot where arms join, out to its gate.
import vectors { vec2 }
import ./borders { Junction, arms, has_arm }
import ./corners { Finish }
import ./edges { Edge, Heading, Spot }
import ./plan { Plan }
import ./smoothing { Vector, direction, smooth }

pub const units_per_pixel = 1000
const half_pixel = units_per_pixel / 2

// No border comes nearer than this to a pixel's center, adding the distances across and down.
pub const clearance = units_per_pixel / 8

// How far each of two sharp corners stands back from a link between them, in pixels across and
// down. Otherwise they'd pinch it off.
const corner_setback = 0.06

// The longest handle of an arc that stops at a knot, in pixels. With longer ones, two such arcs
// could swing across each other.
const longest_short_handle = 0.18

// A Bézier curve is nearly a half circle when its chord is this many times as long as a handle.
const half_circle_ratio = 1.5

// A position relative to a grid point, inside its square and clear of the centers at the corners.
pub type Offset { pub readonly x: Int, pub readonly y: Int }
  claim -half_pixel <= @x <= half_pixel and -half_pixel <= @y <= half_pixel
  claim @x.abs() + @y.abs() <= units_per_pixel - clearance

fn to_units(pixels: F64) -> Int {
  (pixels * F64(units_per_pixel)).round().to_int_clamped(-half_pixel, half_pixel)
}

// The curves are meant to be in bounds already, but Offset's claims mustn't rest on how floats
// round.
fn Offset.nearest(pixels: Vector) -> Offset {
  (x, y) = (to_units(pixels.x), to_units(pixels.y))
  retreat = max(x.abs() + y.abs() - (units_per_pixel - clearance), 0).ceil_div(2)
  Offset { x: x - retreat * x.sign(), y: y - retreat * y.sign() }
}

// The control points of a cubic Bézier curve, from the knot to the gate.
pub type Arc = [Offset; 4]

// Every point of a Bézier curve is a weighted average of its control points. This shows that any
// such average stays in the square, and an eighth of a pixel from the four centers. To keep the
// numbers whole, all are multiplied by the total weight.
pub proof fn arcs_miss_centers(arc: Arc, weights: [Size; 4]) {
  spec total = weights[0] + weights[1] + weights[2] + weights[3]
  spec x =
    weights[0] * arc[0].x + weights[1] * arc[1].x + weights[2] * arc[2].x + weights[3] * arc[3].x
  spec y =
    weights[0] * arc[0].y + weights[1] * arc[1].y + weights[2] * arc[2].y + weights[3] * arc[3].y
  claim is_in_bounds(x, y, total)

  weighted_offset(arc[0], weights[0])
  weighted_offset(arc[1], weights[1])
  weighted_offset(arc[2], weights[2])
  weighted_offset(arc[3], weights[3])
}

spec fn is_in_bounds(x: Int, y: Int, weight: Int) -> Bool {
  (across, down) = (500 * weight - x.abs(), 500 * weight - y.abs())
  across >= 0 and down >= 0 and across + down >= 125 * weight
}

proof fn weighted_offset(offset: Offset, weight: Size) {
  claim is_in_bounds(weight * offset.x, weight * offset.y, weight)
}

type Cubic = [Vector; 4]

fn nearest_arc(curve: Cubic) -> Arc {
  [a, b, c, d] = curve
  [Offset.nearest(a), Offset.nearest(b), Offset.nearest(c), Offset.nearest(d)]
}

// The part of a curve from the fraction `t` to its end.
fn rest_of(curve: Cubic, t: F64) -> Cubic {
  (a, b, c) = (curve[0].mix(curve[1], t), curve[1].mix(curve[2], t), curve[2].mix(curve[3], t))
  [a.mix(b, t).mix(b.mix(c, t), t), b.mix(c, t), c, curve[3]]
}

// Where a border enters a grid point's square, and which way it's going.
type Entrance { arm: Edge, position: Vector, inward: Vector }

fn Entrance.new(arm: Edge, slide: F64, inward: Vector) -> Entrance {
  position = direction(arm.heading) * 0.5 + direction(arm.heading.turned(1)) * slide
  Entrance { arm, position, inward }
}

// How far the border could carry straight on before it left the square or came too near a center.
fn Entrance.room(self) -> F64 {
  var room = 1.0
  for heading in Heading.all {
    side = direction(heading)
    corner = side + direction(heading.turned(1))
    for (outward, limit) in [(side, 0.5), (corner, 1.0 - F64(clearance) / F64(units_per_pixel))] {
      speed = @inward.dot(outward)
      if speed > 0.0 { room = min(room, (limit - @position.dot(outward)) / speed) }
    }
  }

  room
}

// The handle that makes the way to `goal` nearly circular, as far as there's room.
fn Entrance.handle(self, goal: Vector) -> Vector {
  chord = goal - @position
  alignment = max(chord.normalize_or_zero().dot(@inward), 0.0)

  // The ratio doubles as the arc flattens from a half circle to a line.
  ratio = half_circle_ratio + half_circle_ratio * alignment
  @position + @inward * min(chord.length() / ratio, @room())
}

fn Entrance.curve_to(self, exit: Entrance) -> Cubic {
  [@position, @handle(exit.position), exit.handle(@position), exit.position]
}

// The handle of an arc that stops at a knot.
fn Entrance.short_handle(self, knot: Vector) -> Vector {
  @position + @inward * min((@handle(knot) - @position).length(), longest_short_handle)
}

fn Entrance.arc_from(self, knot: Vector) -> Arc {
  handle = @short_handle(knot)
  nearest_arc([knot, knot.mix(handle, 0.5), handle, @position])
}

// Whether this border can reach a point on a curve without cutting through the curve on the way.
fn Entrance.can_reach(self, curve: Cubic, t: F64) -> Bool {
  [knot, onward, _, _] = rest_of(curve, t)
  side = (curve[3] - curve[0]).cross(@position - curve[0])

  // The curve leaves the knot along its tangent, and stays between that and its two ends.
  [onward - knot, curve[3] - knot, knot - curve[0]].all(
    along => [@position, @short_handle(knot)].all(point => along.cross(point - knot) * side > 0.0)
  )
}

// Returns how far along a curve the borders that end on it should land. That's the nearest place to
// where they're heading that they can reach.
fn landing(curve: Cubic, ending: [Entrance]) -> F64 {
  [entrance] = ending else return 0.5  // Two borders would crowd each other near either end.
  aim = entrance.position + entrance.inward
  fractions = [0.5, 0.4, 0.6, 0.3, 0.7, 0.2, 0.8, 0.1, 0.9]
  fractions.min_by(t => (not entrance.can_reach(curve, t), (rest_of(curve, t)[0] - aim).length()))
    else panic("there are fractions to choose from")
}

// Whether a junction pairs these entrances only with each other.
spec fn are_paired(entrances: [Entrance], junction: Junction) -> Bool {
  every first in entrances {
    if junction.partner(first.arm.heading) is some(partner) {
      partner != first.arm.heading
        and junction.partner(partner) == first.arm.heading
        and any second in entrances { second.arm.heading == partner }
    }
  }
}

// Lays the arcs of one grid point.
fn join(edit arcs: Map<Edge, Arc>, entrances: [Entrance], junction: Junction, finish: Finish) {
  proved require every entrance in entrances { entrance.arm.from == entrances[0].arm.from }
  proved require are_paired(entrances, junction)
  claim every entrance in entrances { arcs.has(entrance.arm) }
  claim every arm: Edge {
    entrances.any(entrance => entrance.arm == arm) or arcs.has(arm) == (old arcs).has(arm)
  }

  ending = entrances.filter(entrance => junction.partner(entrance.arm.heading) is none)
  var knot = vec2(0.0, 0.0)
  for index, first in entrances {
    invariant every i in 0..index {
      every j in 0..entrances.size {
        if junction.partner(entrances[i].arm.heading) == entrances[j].arm.heading {
          arcs.has(entrances[i].arm) and arcs.has(entrances[j].arm)
        }
      }
    }

    partner = junction.partner(first.arm.heading)
    second = entrances[index + 1..].first_where(other => other.arm.heading == partner) else continue
    match finish {
      :sharp => {
        if junction is :split(_) {
          knot = (direction(first.arm.heading) + direction(second.arm.heading)) * corner_setback
        }

        for entrance in [first, second] { arcs[entrance.arm] = entrance.arc_from(knot) }
      }
      :round => {
        t = landing(first.curve_to(second), ending)
        ahead = rest_of(first.curve_to(second), t)
        var behind = rest_of(second.curve_to(first), 1.0 - t)
        knot = ahead[0]
        behind[0] = knot  // They have to round to the very same point.
        arcs[second.arm] = nearest_arc(ahead)
        arcs[first.arm] = nearest_arc(behind)
      }
    }
  }

  for entrance in ending { arcs[entrance.arm] = entrance.arc_from(knot) }
}

// Returns the arc for every arm of every grid point.
pub fn lay_arcs(plan: Plan) -> Map<Edge, Arc> {
  claim every arm: Edge {
    result.has(arm) == has_arm(plan.sprite, arm.from, arm.heading)
  }

  var entrances = Map<Edge, Entrance>(), arcs = Map<Edge, Arc>()
  for border in plan.borders {
    invariant every arm, entrance in entrances { entrance.arm == arm }

    for passage in smooth(border, plan.corners, plan.boxes) {
      (forward, back) = (passage.edge, passage.edge.reversed())
      entrances[forward] = Entrance(forward, passage.slide, -passage.arriving)
      entrances[back] = Entrance(back, -passage.slide, passage.leaving)
    }
  }

  points = plan.junctions.points()
  for index, point in points {
    invariant every arm: Edge {
      arcs.has(arm)
        == (points[..index].has(arm.from) and has_arm(plan.sprite, arm.from, arm.heading))
    }

    around =
      arms(plan.sprite, point).map(arm => entrances.get(arm) else panic("every arm is on a border"))
    prove around.map(entrance => entrance.arm) == arms(plan.sprite, point)
    prove every heading: Heading {
      if has_arm(plan.sprite, point, heading) {
        arms(plan.sprite, point).has(Edge { from: point, heading })
      }
    }

    prove every arm: Edge {
      around.any(entrance => entrance.arm == arm)
        == (arm.from == point and has_arm(plan.sprite, point, arm.heading))
    }

    join(edit arcs, around, plan.junctions.at(point), plan.corners.finish(Spot.at(point)))
  }

  prove every arm: Edge {
    if has_arm(plan.sprite, arm.from, arm.heading) { plan.junctions.has(arm.from) }
  }

  arcs
}
