// The tests in this folder look at the finished picture, with a file for each subject. These are
// the checks that they share.
import vectors { vec2 }
import /src/corners { Finish }
import /src/edges { Spot }
import /src/grid { Diagonal, Grid, Point }
import /src/plan { Plan }
import /src/shapes { shapes_of }
import /src/sprite { Sprite }
import /src/style { Style }
import /src/svg
import /src/viewer { Fill, Kink, Lattice, Position, View }

pub fn viewed(plan: Plan, style: Style = Style { scale: 32, softening: :on }) -> View {
  View(svg.picture(plan.sprite, shapes_of(plan), style))
}

// What a pixel should look like. There's none beyond a frame.
pub fn fill_of(sprite: Sprite, pixel: Point) -> Fill? {
  ink = sprite.palette[try sprite.ink_at(pixel)]
  if ink.is_clear { :bare } else { :color(ink.color.hex()) }
}

pub fn place_of(spot: Spot) -> Position { vec2(F64(spot.x_halves), F64(spot.y_halves)) * 500.0 }

pub fn expect_centers_kept(plan: Plan, style: Style) {
  view = viewed(plan, style)
  size = vec2(F64(plan.sprite.width()), F64(plan.sprite.height()))
  expect view.size == size * 1000.0 and view.dots == size * F64(style.scale)
  expect view.is_crisp == (style.softening is :off)

  centers = Lattice.over(plan.sprite.width(), plan.sprite.height(), 1)
  fills = view.fills(centers)
  for pixel in fills.points() {
    expect fills.at(pixel) == fill_of(plan.sprite, pixel)
    expect not view.has_outline_near(centers.position(pixel), view.stroke_width / 2.0)
  }
}

// Each place has to look like one of the four pixels whose centers are around it. So it's never
// muddled, and it's bare only beside a clear pixel.
pub fn expect_fit(plan: Plan) {
  fineness = 20
  fills = viewed(plan).fills(Lattice.over(plan.sprite.width(), plan.sprite.height(), fineness))
  for sample in fills.points() {
    point = Point((sample.x + fineness / 2) / fineness, (sample.y + fineness / 2) / fineness)
    around = [point, point.moved(-1, 0), point.moved(0, -1), point.moved(-1, -1)]
    expect around.any(pixel => fill_of(plan.sprite, pixel) == fills.at(sample))
  }
}

const square_steps = 40

// The square between the four pixel centers around a grid point, with one more sample on each side.
fn square_around(point: Point) -> Lattice {
  spacing = 1000.0 / F64(square_steps)
  first = place_of(Spot.at(point)) - vec2(1.0, 1.0) * (500.0 + spacing)
  Lattice { first, spacing, columns: square_steps + 3, rows: square_steps + 3 }
}

// Whether a brush that's a twentieth of a pixel wide can cross a square from one end of a diagonal
// to the other, and touch only the `allowed` fills.
fn has_passage(square: Grid<Fill>, diagonal: Diagonal, allowed: [Fill?]) -> Bool {
  far = square_steps + 1
  (start, goal) = match diagonal {
    :falling => (Point(1, 1), Point(far, far))
    :rising => (Point(1, far), Point(far, 1))
  }

  is_allowed = square.rows.map(row => row.map(fill => allowed.has(fill)))
  var seen = Set.of([start]), waiting: List<Point> = [start]
  while waiting.pop() is some(brush) {
    if not brush.neighbors().all(near => square.has(near) and is_allowed[near.y][near.x]) {
      continue
    }

    if brush == goal { return true }
    for near in brush.neighbors() {
      if seen.add(near) { waiting.push(near) }
    }
  }

  false
}

fn fills_on(sprite: Sprite, point: Point, diagonal: Diagonal) -> [Fill?; 2] {
  (a, b) = diagonal.pixels(point)
  [fill_of(sprite, a), fill_of(sprite, b)]
}

pub fn expect_link_drawn(sprite: Sprite, view: View, point: Point, link: Diagonal?) {
  square = view.fills(square_around(point))
  for diagonal in Diagonal.all {
    pair = fills_on(sprite, point, diagonal)

    // Two pixels can't be seen to be parted if a third one there has the color of either.
    is_bridged = fills_on(sprite, point, diagonal.other()).any(fill => pair.has(fill))
    if is_bridged and link != diagonal { continue }
    expect has_passage(square, diagonal, pair) == (link == diagonal)
  }
}

// The kinks in the outline of a pixel's color that are less than half a pixel from a spot, both
// across and down. There's none for a clear pixel, which has no outline.
pub fn kinks_near(sprite: Sprite, view: View, pixel: Point, spot: Spot) -> List<Kink>? {
  some(:color(color)) = fill_of(sprite, pixel) else return none
  view.kinks(color).filter(kink => (kink.place - place_of(spot)).max_abs_component() < 500.0)
}

pub fn expect_corner_drawn(plan: Plan, view: View, point: Point, finish: Finish) {
  (sprite, spot, link) = (plan.sprite, Spot.at(point), plan.links.diagonals.at(point))

  // A pixel has a corner here if it differs from both of the pixels beside it.
  around = [point.moved(-1, -1), point.moved(0, -1), point, point.moved(-1, 0)]
  inks = around.map(pixel => sprite.ink_at(pixel))
  cornered = [0, 1, 2, 3]
    .filter(index => [1, 3].all(step => inks[index] != inks[(index + step) % 4]))
    .map(index => around[index])
  linked: List<Point> = if link?.pixels(point) is some((a, b)) and cornered.size > 1 {
    [a, b]
  } else {
    []
  }

  is_split = cornered.size == 4 and link is not none

  // A sharp corner stands back from a link. It's blunt if both its sides are smoothed into slopes.
  (setback, bluntest) = if is_split { (60.0, 0.0) } else { (0.0, 15.0) }
  var smooth = 0
  for pixel in cornered.filter(pixel => not linked.has(pixel)) {
    kinks = kinks_near(sprite, view, pixel, spot)
    if kinks is none | some([]) { smooth += 1 }
    inward = (place_of(Spot.at(pixel)) + vec2(500.0, 500.0) - place_of(spot)) / 500.0
    tip = place_of(spot) + inward * setback
    if finish is :sharp and kinks is some(found) {
      expect found.any(kink => kink.place == tip and kink.degrees > bluntest)
    }
  }

  if finish is :round and not cornered.is_empty() {
    expect smooth >= if is_split { 2 } else { 1 }
  }
}
