// Strings the edges between different inks into borders, each of which becomes one curve.
import ./boxes { Boxes }
import ./edges { Edge, Heading, Spot }
import ./grid { Diagonal, Grid, Point }
import ./sprite { InkId, Sprite }

// Two borders are bold beside a third if they each have more than this many times its contrast.
const bold_ratio = 2

// The ink of the pixel at x,y, for claims. There's none beyond a frame.
pub spec fn ink_of(sprite: Sprite, x: Int, y: Int) -> InkId? {
  is_inside = 0 <= x < sprite.pixels.width and 0 <= y < sprite.pixels.rows.size
  if is_inside { sprite.pixels.rows[y][x] } else { sprite.surround }
}

// The ink on the right of the edge that leaves a grid point.
pub spec fn right_ink(sprite: Sprite, point: Point, heading: Heading) -> InkId? {
  match heading {
    :east => ink_of(sprite, point.x, point.y)
    :south => ink_of(sprite, point.x - 1, point.y)
    :west => ink_of(sprite, point.x - 1, point.y - 1)
    :north => ink_of(sprite, point.x, point.y - 1)
  }
}

pub spec fn has_arm(sprite: Sprite, point: Point, heading: Heading) -> Bool {
  opaque
  right_ink(sprite, point, heading) != right_ink(sprite, point, heading.turned(-1))
}

pub fn is_border(sprite: Sprite, edge: Edge) -> Bool {
  claim result == has_arm(sprite, edge.from, edge.heading)

  sprite.ink_at(edge.left_pixel()) != sprite.ink_at(edge.right_pixel())
}

// A grid point's arms are the edges that leave it between different inks.
pub fn arms(sprite: Sprite, point: Point) -> List<Edge> {
  claim every edge: Edge {
    result.has(edge) == (edge.from == point and has_arm(sprite, point, edge.heading))
  }

  claim every edge in result { result.count_of(edge) == 1 }
  claim result.size == Heading.all.count(heading => has_arm(sprite, point, heading))

  Heading.all.map(heading => Edge { from: point, heading }).filter(edge => is_border(sprite, edge))
}

// Which arms of a grid point carry on into each other.
pub type Junction =
  | ends                       // none do
  | through(Heading, Heading)  // these two do, and any others end on their curve
  | split(Diagonal)            // two borders pass, one on each side of a link

pub fn Junction.partner(self, arm: Heading) -> Heading? {
  match self {
    :ends => none
    :through(a, b) => if arm == a { b } else if arm == b { a } else { none }
    :split(link) => beside_link(link, arm)
  }
}

pub fn Junction.runs_straight(self) -> Bool { self is :through(a, b) and a.turn_to(b) == 0 }

// The other arm on the same side of a link.
fn beside_link(link: Diagonal, arm: Heading) -> Heading {
  is_upright = arm.dx == 0
  arm.turned(if is_upright == (link is :falling) { 1 } else { -1 })
}

// Whether a junction pairs only borders that are there, each with a different one.
pub spec fn Junction.fits(self, sprite: Sprite, point: Point) -> Bool {
  every arm: Heading {
    if @partner(arm) is some(other) {
      other != arm and has_arm(sprite, point, other) and @partner(other) == arm
    }
  }
}

// Whether, if a point has just two arms, each carries on.
pub spec fn Junction.joins_lone_pair(self, sprite: Sprite, point: Point) -> Bool {
  Heading.all.count(arm => has_arm(sprite, point, arm)) != 2 or every arm: Heading {
    if has_arm(sprite, point, arm) { @partner(arm) is not none }
  }
}

// Whether, where borders meet, one turns around each pixel beside a link that has a corner there,
// and none passes between the linked pixels.
pub spec fn Junction.obeys(self, sprite: Sprite, point: Point, link: Diagonal?) -> Bool {
  if link is none or Heading.all.count(arm => has_arm(sprite, point, arm)) < 3 { return true }
  turns: [(Heading, Heading); 2] = if link == :falling {
    [(:north, :east), (:south, :west)]
  } else {
    [(:north, :west), (:south, :east)]
  }

  every turn in turns {
    if has_arm(sprite, point, turn.0) and has_arm(sprite, point, turn.1) {
      @partner(turn.0) == turn.1
    } else {
      @partner(turn.0) is none and @partner(turn.1) is none
    }
  }
}

// Whether three borders meet between three inks, of which only the one on the right of `side` is
// lettering.
spec fn has_one_letter(sprite: Sprite, point: Point, side: Heading) -> Bool {
  Heading.all.count(arm => has_arm(sprite, point, arm)) == 3 and every arm: Heading {
    right_ink(sprite, point, arm) is some(ink)
      and sprite.lettering.has(ink) == (ink == right_ink(sprite, point, side))
  }
}

// Whether, at such a point, the letter's two borders carry on, and the third ends.
pub spec fn Junction.follows_lettering(self, sprite: Sprite, point: Point) -> Bool {
  every side: Heading {
    if has_one_letter(sprite, point, side) {
      letter = right_ink(sprite, point, side)
      every arm: Heading {
        (@partner(arm) is not none)
          == ((right_ink(sprite, point, arm) == letter)
            != (right_ink(sprite, point, arm.turned(-1)) == letter))
      }
    }
  }
}

pub fn junction_at(sprite: Sprite, boxes: Boxes, point: Point, link: Diagonal?) -> Junction {
  claim result.fits(sprite, point)
  claim result.joins_lone_pair(sprite, point)
  claim result.obeys(sprite, point, link)
  claim if link is none and not boxes.have_on_rim(point) { result.follows_lettering(sprite, point) }

  ranked = arms(sprite, point).sorted_by(arm => -contrast_across(sprite, arm))
  headings = ranked.map(arm => arm.heading)
  prove every heading: Heading {
    headings.has(heading) == ranked.has(Edge { from: point, heading })
  }

  prove every heading: Heading { headings.has(heading) == has_arm(sprite, point, heading) }
  prove if ranked.size >= 2 { ranked[0] != ranked[1] }
  prove if ranked.size >= 2 { headings[0] != headings[1] }
  if ranked.is_empty() { return :ends }
  if headings is [a, b] { return :through(a, b) }

  if link is some(diagonal) {
    if ranked.size == 4 { return :split(diagonal) }
    return pair_among(headings, arm => beside_link(diagonal, arm))
  }

  // A solid box's side carries on, and so does a letter's border, however bold the third one is.
  if boxes.keep_straight(Spot.at(point)) { return pair_among(headings, arm => arm.turned(2)) }
  if ranked.size == 3
      and not boxes.have_on_rim(point)
      and along_letter(sprite, point) is some(junction) {
    return junction
  }

  // A bold contour shouldn't kink where a faint one meets it. If none stands out, a T keeps its
  // bar.
  if contrast_across(sprite, ranked[1]) > bold_ratio * contrast_across(sprite, ranked[2]) {
    return :through(headings[0], headings[1])
  }

  if ranked.size == 3 { pair_among(headings, arm => arm.turned(2)) } else { :ends }
}

// Where three borders meet, pairs the two around a letter, if just one of the inks is lettering.
// It never does so on a frame, which has to stay straight.
fn along_letter(sprite: Sprite, point: Point) -> Junction? {
  claim if result is some(junction) {
    junction.fits(sprite, point) and junction.follows_lettering(sprite, point)
  }

  claim if result is none {
    every side: Heading { not has_one_letter(sprite, point, side) }
  }

  var headings = List<Heading>()
  for heading in Heading.all {
    edge = Edge { from: point, heading }
    (left, right) = (try sprite.ink_at(edge.left_pixel()), try sprite.ink_at(edge.right_pixel()))
    if left != right and (sprite.lettering.has(left) or sprite.lettering.has(right)) {
      headings.push(heading)
    }
  }

  if headings is [a, b] { :through(a, b) } else { none }
}

fn contrast_across(sprite: Sprite, edge: Edge) -> Int {
  sprite.contrast(edge.left_pixel(), edge.right_pixel())
}

fn pair_among(three: [Heading], partner: fn(Heading) -> Heading) -> Junction {
  arm = three.first_where(heading => three.has(partner(heading)))
    else panic("three of four arms include a pair")
  :through(arm, partner(arm))
}

pub fn find_junctions(sprite: Sprite, boxes: Boxes, links: Grid<Diagonal?>) -> Grid<Junction> {
  Grid.filled_by(
    links.width,
    links.height(),
    point => junction_at(sprite, boxes, point, links.at(point)),
  )
}

// A straight stretch of a border.
pub data Run { from: Point, heading: Heading, length: Int }

pub fn Run.edge(self, index: Int) -> Edge {
  Edge { from: @from.moved(index * @heading.dx, index * @heading.dy), heading: @heading }
}

// It turns a quarter between each run and the next.
pub data Border { runs: List<Run>, is_closed: Bool }

// The index wraps around a closed border. Beyond the ends of an open one, there's none.
pub fn Border.run(self, index: Int) -> Run? {
  @runs.get(if @is_closed { index.floor_mod(@runs.size) } else { index })
}

// Whether a run is the far end of a U-turn around one pixel.
pub fn Border.is_tip(self, index: Int) -> Bool {
  before = @run(index - 1) else return false
  after = @run(index + 1) else return false
  @run(index)?.length == 1 and before.heading != after.heading
}

// Counts the edges of the 45-degree staircase beside a run, up to 5. `way` is 1 to look ahead,
// or -1 behind.
pub fn Border.stairs_from(self, index: Int, way: Int) -> Int {
  var count = 0
  while count < 5
      and @run(index + way * (count + 1)) is some(run)
      and run.length == 1
      and (count == 0 or @run(index + way * (count - 1))?.heading == run.heading) {
    count += 1
  }

  count
}

fn onward(junctions: Grid<Junction>, edge: Edge) -> Edge? {
  heading = try junctions.at(edge.to()).partner(edge.heading.turned(2))
  Edge { from: edge.to(), heading }
}

// Lists the edges from `start` until the border ends or comes back to it.
fn follow(junctions: Grid<Junction>, start: Edge) -> List<Edge> {
  var path: List<Edge> = [start]
  while onward(junctions, path[path.size - 1]) is some(next) and next != start { path.push(next) }
  path
}

fn border_along(junctions: Grid<Junction>, path: [Edge]) -> Border {
  var runs = List<Run>()
  for straight in path.chunks_by(edge => edge.heading) {
    runs.push(Run { from: straight[0].from, heading: straight[0].heading, length: straight.size })
  }

  Border { runs, is_closed: onward(junctions, path[path.size - 1]) is not none }
}

pub fn trace_all(sprite: Sprite, junctions: Grid<Junction>) -> List<Border> {
  var borders = List<Border>(), traced = Set<Edge>()
  for point in junctions.points() {
    for arm in arms(sprite, point) {
      if traced.has(arm) { continue }

      // A closed border is first met at its top left corner, so no run is cut in two. An open one
      // may be met in the middle, so it's followed again from its end.
      var path = follow(junctions, arm)
      last = path[path.size - 1]
      if onward(junctions, last) is none { path = follow(junctions, last.reversed()) }
      for edge in path { traced.extend([edge, edge.reversed()]) }
      borders.push(border_along(junctions, path))
    }
  }

  borders
}
