import vectors { vec2 }
import ./grid { Diagonal, Grid, Point }
import ./overrides { link_choices, link_line }
import ./plan { Plan }
import ./samples { Doodle, Trial, inner_points, planned }
import ./shapes { shapes_of }
import ./sprite_file
import ./viewer { Fill, Lattice, View }

fn drawn(rows: Str, style: Style) -> Text {
  plan = planned(rows)
  picture(plan.sprite, shapes_of(plan), style)
}

test "a picture has the size that was asked for, and leaves clear pixels unpainted" {
  text = drawn("k_", Style { scale: 40, softening: :on })
  expect text.contains("width='80' height='40'") and text.contains("viewBox='0 0 2000 1000'")
  expect text.count("<path") == 1 and text.contains("<path fill='#000000'")
  expect not text.contains("crispEdges")
}

test "with softening off, it names just the sprite's colors and asks for crisp edges" (
  doodle: Doodle,
) {
  sprite = doodle.sprite()
  text = drawn(doodle.rows(), Style { scale: 8, softening: :off })
  inks = sprite.pixels.points().map(pixel => sprite.palette[sprite.pixels.at(pixel)])
  named = text.split('#').list()[1..].map(rest => "#{rest[..6]}")
  expect Set.of(named) == Set.of(inks.filter(ink => not ink.is_clear).map(ink => ink.color.hex()))
  expect text.contains("shape-rendering='crispEdges'")
}

fn viewed(plan: Plan, style: Style = Style { scale: 32, softening: :on }) -> View {
  View(picture(plan.sprite, shapes_of(plan), style))
}

// What a pixel should look like. There's none beyond a frame.
fn fill_of(sprite: Sprite, pixel: Point) -> Fill? {
  ink = sprite.palette[try sprite.ink_at(pixel)]
  if ink.is_clear { :bare } else { :color(ink.color.hex()) }
}

fn expect_centers_kept(plan: Plan, style: Style) {
  view = viewed(plan, style)
  size = vec2(F64(plan.sprite.width()), F64(plan.sprite.height()))
  expect view.size == size * 1000.0 and view.dots == size * F64(style.scale)
  expect view.is_crisp == (style.softening is :off)

  centers = Lattice.over(plan.sprite.width(), plan.sprite.height(), 1)
  fills = view.fills(centers)
  for pixel in fills.points() {
    expect fills.at(pixel) == fill_of(plan.sprite, pixel)
    expect not view.has_outline_near(centers.position(pixel), view.stroke_width / 2.0)
  }
}

test "each pixel's center is filled with its own color, and no stroke reaches it" (
  trial: Trial,
  style: Style,
) {
  expect_centers_kept(trial.plan(), style)
}

test "a stroke is one dot wide, unless that's too wide for the centers" {
  (scale, width) = each((1, 62.0), (16, 62.0), (32, 32.0), (100, 10.0), (10_000, 1.0))
  style = Style { scale, softening: :on }
  plan = planned("k.r .kr bb.")
  expect viewed(plan, style).stroke_width == width
  expect_centers_kept(plan, style)
}

test "a color that touches itself with no link, between a bold and a faint one, has no hole" {
  file =
    sprite_file.parse("palette:\nk #000\na #303030\nb #505050\npixels:\nkkbb\nkkbb\naakk\naakk")
  doodle = Doodle { width: 7, height: 2, inks: 4, seed: 5 }
  plan = each(
    Plan(file.sprite, 15, file.overrides),
    planned("kk.. kk.. rrkk rrkk", "link 2,2 none"),
    Trial { doodle, clear_inks: 0, tolerance: 0, rarity: 1 }.plan(),
  )
  expect_centers_kept(plan, Style { scale: 32, softening: :on })
}

// Each place has to look like one of the four pixels whose centers are around it. So it's never
// muddled, and it's bare only beside a clear pixel.
fn expect_fit(plan: Plan) {
  fineness = 20
  fills = viewed(plan).fills(Lattice.over(plan.sprite.width(), plan.sprite.height(), fineness))
  for sample in fills.points() {
    point = Point((sample.x + fineness / 2) / fineness, (sample.y + fineness / 2) / fineness)
    around = [point, point.moved(-1, 0), point.moved(0, -1), point.moved(-1, -1)]
    expect around.any(pixel => fill_of(plan.sprite, pixel) == fills.at(sample))
  }
}

test "the shapes fit, with no gap, overlap or stray color" (trial: Trial) {
  expect_fit(trial.plan())
}

// This sees a crack that's too thin for any sample to fall into.
test "every curve inside a frame is drawn exactly the same from its other side" (trial: Trial) {
  view = viewed(Trial { ..trial, clear_inks: 0 }.plan())
  curves = view.layers.flat_map(layer => layer.curves)
  drawn_backward = Set.of(curves.map(curve => "{curve.reversed()}"))
  for curve in curves {
    expect drawn_backward.has("{curve}")
      or curve.all(point => point.x == 0.0 or point.x == view.size.x)
      or curve.all(point => point.y == 0.0 or point.y == view.size.y)
  }
}

const square_steps = 40

// The square between the four pixel centers around a grid point, with one more sample on each side.
fn square_around(point: Point) -> Lattice {
  spacing = 1000.0 / F64(square_steps)
  first = vec2(F64(point.x), F64(point.y)) * 1000.0 - vec2(1.0, 1.0) * (500.0 + spacing)
  Lattice { first, spacing, columns: square_steps + 3, rows: square_steps + 3 }
}

// Whether a brush that's a twentieth of a pixel wide can cross a square from one end of a diagonal
// to the other, and touch only the `allowed` fills.
fn has_passage(square: Grid<Fill>, diagonal: Diagonal, allowed: [Fill?]) -> Bool {
  far = square_steps + 1
  (start, goal) = match diagonal {
    :falling => (Point(1, 1), Point(far, far))
    :rising => (Point(1, far), Point(far, 1))
  }

  is_allowed = square.rows.map(row => row.map(fill => allowed.has(fill)))
  var seen = Set.of([start]), waiting: List<Point> = [start]
  while waiting.pop() is some(brush) {
    if not brush.neighbors().all(near => square.has(near) and is_allowed[near.y][near.x]) {
      continue
    }

    if brush == goal { return true }
    for near in brush.neighbors() {
      if seen.add(near) { waiting.push(near) }
    }
  }

  false
}

fn fills_on(sprite: Sprite, point: Point, diagonal: Diagonal) -> [Fill?; 2] {
  (a, b) = diagonal.pixels(point)
  [fill_of(sprite, a), fill_of(sprite, b)]
}

fn expect_link_drawn(sprite: Sprite, view: View, point: Point, link: Diagonal?) {
  square = view.fills(square_around(point))
  for diagonal in Diagonal.all {
    pair = fills_on(sprite, point, diagonal)

    // Two pixels can't be seen to be parted if a third one there has the color of either.
    is_bridged = fills_on(sprite, point, diagonal.other()).any(fill => pair.has(fill))
    if is_bridged and link != diagonal { continue }
    expect has_passage(square, diagonal, pair) == (link == diagonal)
  }
}

test "linked pixels are joined in the picture, and the other two are parted" (trial: Trial) {
  plan = trial.plan()
  view = viewed(plan)
  for point in inner_points(plan.sprite) {
    link = plan.overrides.links.get(point) else plan.links.diagonals.at(point)
    expect_link_drawn(plan.sprite, view, point, link)
  }
}

test "any link that's typed for four pixels shows, or is refused because no borders meet" {
  (a, b) = (each("k", "r", "_"), each("k", "r", "s", "_"))
  (c, d) = (each("k", "r", "s", ".", "_"), each("k", "r", "s", "b", "_"))
  link = each(link_choices)
  borders = [a != b, b != d, d != c, c != a].count(differs => differs)
  plan = planned("{a}{b} {c}{d}", link_line(Point(1, 1), link)) catch _ {
    expect borders < 3
    return
  }

  expect borders >= 3
  expect_link_drawn(plan.sprite, viewed(plan), Point(1, 1), link)
  expect_fit(plan)
}
