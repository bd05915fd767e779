import random
import vectors { vec2 }
import ./borders { arms }
import ./calls { notable_calls }
import ./corners { Finish }
import ./edges { Spot }
import ./grid { Diagonal, Grid, Point }
import ./layout { Figure, Sheet }
import ./overrides { Overrides, corner_line, link_choices, link_line }
import ./plan { Plan }
import ./samples {
  BoxScene, CrowdedScene, Doodle, Parade, Side, artwork_of, StripedScene, Trial, inner_points,
  planned, solid_boxes, box_on_ground, thin_striped_flag,
}
import ./shapes { shapes_of }
import ./viewer { BannerView, Bezier, Circle, Fill, Kink, Lattice, Position, View }

fn drawn(rows: Str, style: Style) -> Text {
  plan = planned(rows)
  picture(plan.sprite, shapes_of(plan), style)
}

test "a picture has the size that was asked for, and leaves clear pixels unpainted" {
  text = drawn("k_", Style { scale: 40, softening: :on })
  expect text.contains("width='80' height='40'") and text.contains("viewBox='0 0 2000 1000'")
  expect text.count("<path") == 1 and text.contains("<path fill='#000000'")
  expect not text.contains("crispEdges")
}

test "with softening off, it names just the sprite's colors and asks for crisp edges" (
  doodle: Doodle,
) {
  sprite = doodle.sprite()
  text = drawn(doodle.rows(), Style { scale: 8, softening: :off })
  inks = sprite.pixels.points().map(pixel => sprite.palette[sprite.pixels.at(pixel)])
  named = text.split('#').list()[1..].map(rest => "#{rest[..6]}")
  expect Set.of(named) == Set.of(inks.filter(ink => not ink.is_clear).map(ink => ink.color.hex()))
  expect text.contains("shape-rendering='crispEdges'")
}

fn viewed(plan: Plan, style: Style = Style { scale: 32, softening: :on }) -> View {
  View(picture(plan.sprite, shapes_of(plan), style))
}

// What a pixel should look like. There's none beyond a frame.
fn fill_of(sprite: Sprite, pixel: Point) -> Fill? {
  ink = sprite.palette[try sprite.ink_at(pixel)]
  if ink.is_clear { :bare } else { :color(ink.color.hex()) }
}

fn expect_centers_kept(plan: Plan, style: Style) {
  view = viewed(plan, style)
  size = vec2(F64(plan.sprite.width()), F64(plan.sprite.height()))
  expect view.size == size * 1000.0 and view.dots == size * F64(style.scale)
  expect view.is_crisp == (style.softening is :off)

  centers = Lattice.over(plan.sprite.width(), plan.sprite.height(), 1)
  fills = view.fills(centers)
  for pixel in fills.points() {
    expect fills.at(pixel) == fill_of(plan.sprite, pixel)
    expect not view.has_outline_near(centers.position(pixel), view.stroke_width / 2.0)
  }
}

test "each pixel's center is filled with its own color, and no stroke reaches it" (
  trial: Trial,
  style: Style,
) {
  expect_centers_kept(trial.plan(), style)
}

test "a stroke is one dot wide, unless that's too wide for the centers" {
  (scale, width) = each((1, 62.0), (16, 62.0), (32, 32.0), (100, 10.0), (10_000, 1.0))
  style = Style { scale, softening: :on }
  plan = planned("k.r .kr bb.")
  expect viewed(plan, style).stroke_width == width
  expect_centers_kept(plan, style)
}

test "a color that touches itself with no link, between a bold and a faint one, has no hole" {
  doodle = Doodle { width: 7, height: 2, inks: 4, seed: 5 }
  plan = each(
    planned("kkbb kkbb aakk aakk", colors: "k #000\na #303030\nb #505050"),
    planned("kk.. kk.. rrkk rrkk", "link 2,2 none"),
    Trial { doodle, clear_inks: 0, tolerance: 0, rarity: 1 }.plan(),
  )
  expect_centers_kept(plan, Style { scale: 32, softening: :on })
}

// Each place has to look like one of the four pixels whose centers are around it. So it's never
// muddled, and it's bare only beside a clear pixel.
fn expect_fit(plan: Plan) {
  fineness = 20
  fills = viewed(plan).fills(Lattice.over(plan.sprite.width(), plan.sprite.height(), fineness))
  for sample in fills.points() {
    point = Point((sample.x + fineness / 2) / fineness, (sample.y + fineness / 2) / fineness)
    around = [point, point.moved(-1, 0), point.moved(0, -1), point.moved(-1, -1)]
    expect around.any(pixel => fill_of(plan.sprite, pixel) == fills.at(sample))
  }
}

test "the shapes fit, with no gap, overlap or stray color" (trial: Trial) {
  expect_fit(trial.plan())
}

// This sees a crack that's too thin for any sample to fall into.
test "every curve inside a frame is drawn exactly the same from its other side" (trial: Trial) {
  view = viewed(Trial { ..trial, clear_inks: 0 }.plan())
  curves = view.layers.flat_map(layer => layer.curves())
  drawn_backward = Set.of(curves.map(curve => "{curve.reversed()}"))
  for curve in curves {
    expect drawn_backward.has("{curve}")
      or curve.all(point => point.x == 0.0 or point.x == view.size.x)
      or curve.all(point => point.y == 0.0 or point.y == view.size.y)
  }
}

fn place_of(spot: Spot) -> Position { vec2(F64(spot.x_halves), F64(spot.y_halves)) * 500.0 }

const square_steps = 40

// The square between the four pixel centers around a grid point, with one more sample on each side.
fn square_around(point: Point) -> Lattice {
  spacing = 1000.0 / F64(square_steps)
  first = place_of(Spot.at(point)) - vec2(1.0, 1.0) * (500.0 + spacing)
  Lattice { first, spacing, columns: square_steps + 3, rows: square_steps + 3 }
}

// Whether a brush that's a twentieth of a pixel wide can cross a square from one end of a diagonal
// to the other, and touch only the `allowed` fills.
fn has_passage(square: Grid<Fill>, diagonal: Diagonal, allowed: [Fill?]) -> Bool {
  far = square_steps + 1
  (start, goal) = match diagonal {
    :falling => (Point(1, 1), Point(far, far))
    :rising => (Point(1, far), Point(far, 1))
  }

  is_allowed = square.rows.map(row => row.map(fill => allowed.has(fill)))
  var seen = Set.of([start]), waiting: List<Point> = [start]
  while waiting.pop() is some(brush) {
    if not brush.neighbors().all(near => square.has(near) and is_allowed[near.y][near.x]) {
      continue
    }

    if brush == goal { return true }
    for near in brush.neighbors() {
      if seen.add(near) { waiting.push(near) }
    }
  }

  false
}

fn fills_on(sprite: Sprite, point: Point, diagonal: Diagonal) -> [Fill?; 2] {
  (a, b) = diagonal.pixels(point)
  [fill_of(sprite, a), fill_of(sprite, b)]
}

fn expect_link_drawn(sprite: Sprite, view: View, point: Point, link: Diagonal?) {
  square = view.fills(square_around(point))
  for diagonal in Diagonal.all {
    pair = fills_on(sprite, point, diagonal)

    // Two pixels can't be seen to be parted if a third one there has the color of either.
    is_bridged = fills_on(sprite, point, diagonal.other()).any(fill => pair.has(fill))
    if is_bridged and link != diagonal { continue }
    expect has_passage(square, diagonal, pair) == (link == diagonal)
  }
}

test "linked pixels are joined in the picture, and the other two are parted" (trial: Trial) {
  plan = trial.plan()
  view = viewed(plan)
  for point in inner_points(plan.sprite) {
    link = plan.overrides.links.get(point) else plan.links.diagonals.at(point)
    expect_link_drawn(plan.sprite, view, point, link)
  }
}

test "any link that's typed for four pixels shows, or is refused because no borders meet" {
  (a, b) = (each("k", "r", "_"), each("k", "r", "s", "_"))
  (c, d) = (each("k", "r", "s", ".", "_"), each("k", "r", "s", "b", "_"))
  link = each(link_choices)
  borders = [a != b, b != d, d != c, c != a].count(differs => differs)
  plan = planned("{a}{b} {c}{d}", link_line(Point(1, 1), link)) catch _ {
    expect borders < 3
    return
  }

  expect borders >= 3
  expect_link_drawn(plan.sprite, viewed(plan), Point(1, 1), link)
  expect_fit(plan)
}

// The kinks in the outline of a pixel's color that are less than half a pixel from a spot, both
// across and down. There's none for a clear pixel, which has no outline.
fn kinks_near(sprite: Sprite, view: View, pixel: Point, spot: Spot) -> List<Kink>? {
  some(:color(color)) = fill_of(sprite, pixel) else return none
  view.kinks(color).filter(kink => (kink.place - place_of(spot)).max_abs_component() < 500.0)
}

fn expect_corner_drawn(plan: Plan, view: View, point: Point, finish: Finish) {
  (sprite, spot, link) = (plan.sprite, Spot.at(point), plan.links.diagonals.at(point))

  // A pixel has a corner here if it differs from both of the pixels beside it.
  around = [point.moved(-1, -1), point.moved(0, -1), point, point.moved(-1, 0)]
  inks = around.map(pixel => sprite.ink_at(pixel))
  cornered = [0, 1, 2, 3]
    .filter(index => [1, 3].all(step => inks[index] != inks[(index + step) % 4]))
    .map(index => around[index])
  linked: List<Point> = if link?.pixels(point) is some((a, b)) and cornered.size > 1 {
    [a, b]
  } else {
    []
  }

  is_split = cornered.size == 4 and link is not none

  // A sharp corner stands back from a link. It's blunt if both its sides are smoothed into slopes.
  (setback, bluntest) = if is_split { (60.0, 0.0) } else { (0.0, 15.0) }
  var smooth = 0
  for pixel in cornered.filter(pixel => not linked.has(pixel)) {
    kinks = kinks_near(sprite, view, pixel, spot)
    if kinks is none | some([]) { smooth += 1 }
    inward = (place_of(Spot.at(pixel)) + vec2(500.0, 500.0) - place_of(spot)) / 500.0
    tip = place_of(spot) + inward * setback
    if finish is :sharp and kinks is some(found) {
      expect found.any(kink => kink.place == tip and kink.degrees > bluntest)
    }
  }

  if finish is :round and not cornered.is_empty() {
    expect smooth >= if is_split { 2 } else { 1 }
  }
}

test "each corner is drawn sharp or round, as it was overruled or else decided" (trial: Trial) {
  plan = trial.plan()
  view = viewed(plan)
  for point in plan.junctions.points() {
    spot = Spot.at(point)
    finish = plan.overrides.corners.get(spot) else plan.corners.finish(spot)
    if plan.would_accept_corner(spot, finish) { expect_corner_drawn(plan, view, point, finish) }
  }
}

test "any corner that's accepted for four pixels shows, with any link" {
  (a, b) = (each("k", "r"), each("k", "r", "s"))
  (c, d) = (each("k", "r", "s", "."), each("k", "r", "s", ".", "b"))
  (point, finish) = (Point(1, 1), each(Finish.all))
  link = each(link_choices.map(choice => link_line(point, choice)) + [""])
  unruled = planned("{a}{b} {c}{d}", link) catch _ { return }
  plan = planned("{a}{b} {c}{d}", "{link}\n{corner_line(Spot.at(point), finish)}") catch _ {
    expect a == b == c == d or (finish is :round and unruled.links.diagonals.at(point) is none)
    return
  }

  expect_corner_drawn(plan, viewed(plan), point, finish)
}

test "the middle of a side has no kink unless it's sharp, and a sharp tip is pointed" (
  trial: Trial,
) {
  plan = trial.plan()
  view = viewed(plan)
  for border in plan.borders {
    for index, run in border.runs {
      for step in 0..run.length {
        edge = run.edge(step)
        finish = plan.overrides.corners.get(edge.middle()) else plan.corners.finish(edge.middle())
        middle = place_of(edge.middle())
        kinks = kinks_near(plan.sprite, view, edge.left_pixel(), edge.middle())
          else kinks_near(plan.sprite, view, edge.right_pixel(), edge.middle())
          else continue
        ends = [edge.from, edge.to()].map(end => plan.corners.finish(Spot.at(end)))
        if finish is :round {
          along = place_of(Spot.at(edge.to())) - middle
          expect kinks.all(kink => (kink.place - middle).dot(along) != 0.0)
        } else if border.is_tip(index) and ends.has(:round) {
          expect kinks.any(kink => kink.place == middle and kink.degrees.abs() >= 30.0)
        }
      }
    }
  }
}

// The black outline has to follow the rectangle with these corners exactly, except that its tips
// may stand back from them, and then the last half pixel of each side leads there.
fn expect_box_drawn(view: View, corners: [Point], setbacks: [F64]) {
  [layer] = view.layers.filter(layer => layer.color == "#000000") else panic("expected one path")
  [outline] = layer.outlines else panic("expected one outline")
  places = corners.map(corner => place_of(Spot.at(corner)))
  (middle, half) = (places[0].mix(places[2], 0.5), (places[2] - places[0]) / 2.0)
  kinks = view.kinks(layer.color)
  expect kinks.size == 4
  for index, place in places {
    expect kinks.any(kink => kink.place == place + (middle - place).over(half) * setbacks[index])
  }

  for curve in outline {
    for point in curve {
      near = places.find_where(place => (point - place).length() < 500.0)
      depth = half - (point - middle).abs()
      expect 0.0 <= min(depth.x, depth.y) <= (near.map(index => setbacks[index]) else 0.0)
    }
  }
}

test "a box is drawn square, whatever lies diagonally beyond it" (scene: BoxScene) {
  plan = planned(scene.rows())
  corners = scene.corners()
  setbacks = corners.map(corner => if plan.junctions.at(corner) is :split(_) { 60.0 } else { 0.0 })
  expect_box_drawn(viewed(plan), corners, setbacks)
}

type Margin = Int where 0 <= it <= 2

test "a box is drawn square, however near the grid's edge it is" (
  width: Side,
  height: Side,
  margins: [Margin; 4],
  is_clear: Bool,
) {
  [left, top, right, bottom] = margins
  blank = "{".".repeat(left + width + right)}\n"
  solid = "{".".repeat(left)}{"k".repeat(width)}{".".repeat(right)}\n"
  rows = blank.repeat(top) + solid.repeat(height) + blank.repeat(bottom)
  ground = if is_clear { "white clear" } else { "white" }
  plan = planned(rows, colors: ". {ground}\nk black")
  corners =
    [(0, 0), (width, 0), (width, height), (0, height)].map(((x, y)) => Point(left + x, top + y))
  expect_box_drawn(viewed(plan), corners, [0.0; 4])
}

fn is_on_grid_line(curve: Bezier) -> Bool {
  line = curve[0].map(units => (units / 1000.0).round() * 1000.0)
  curve.all(point => point.x == line.x) or curve.all(point => point.y == line.y)
}

// If each center has its color, and all the outlines keep to the grid's lines, each pixel is
// square.
test "a striped box is drawn as it was typed, in any colors" (scene: StripedScene) {
  plan = Plan(scene.sprite(), scene.tolerance, Overrides {})
  expect_centers_kept(plan, Style { scale: 32, softening: :on })

  (first, last) = scene.bounds()
  (low, high) = (place_of(Spot.at(first.moved(-1, -1))), place_of(Spot.at(last.moved(1, 1))))
  for curve in viewed(plan).layers.flat_map(layer => layer.curves()) {
    if low.x < curve[0].x < high.x and low.y < curve[0].y < high.y { expect is_on_grid_line(curve) }
  }
}

test "a striped box has no close calls, and each override on it still wins" (scene: StripedScene) {
  typed = Plan(scene.sprite(), scene.tolerance, Overrides {})
  (first, last) = scene.bounds()
  on_box = inner_points(typed.sprite)
    .filter(point => first.x <= point.x <= last.x and first.y <= point.y <= last.y)
  expect not notable_calls(typed).any(call => on_box.any(point => Spot.at(point) == call.spot))

  var rng = random.new(scene.seed), overrides = Overrides {}
  corner = Point([first.x, last.x][rng.below(2)], [first.y, last.y][rng.below(2)])
  overrides.corners[Spot.at(corner)] = :round
  stripe_ends = on_box.filter(point => arms(typed.sprite, point).size == 3)
  if rng.choice(stripe_ends) is some(end) {
    overrides.links[end] = Diagonal.all[rng.below(2)]
    overrides.corners[Spot.at(end)] = Finish.all[rng.below(2)]
  }

  plan = Plan(typed.sprite, scene.tolerance, overrides)
  view = viewed(plan)
  for point, link in overrides.links { expect_link_drawn(plan.sprite, view, point, link) }
  for spot, finish in overrides.corners {
    point = spot.grid_point() else panic("only grid points were overruled")
    expect_corner_drawn(plan, view, point, finish)
  }
}

test "rounding the corner of a thin stripe raises no lump on it" {
  view = viewed(planned(thin_striped_flag, "corner 2,2 round"))
  just_above = Lattice { first: vec2(2000.0, 1960.0), spacing: 20.0, columns: 200, rows: 1 }
  expect view.fills(just_above).rows[0].all(fill => fill == :color("#ffffff"))
}

fn is_near(place: Position, points: [Point], reach: F64) -> Bool {
  points.any(point => (place - place_of(Spot.at(point))).max_abs_component() < reach)
}

// Within half a pixel of a box of one color, that color has to fill the box and nothing else.
// `first` and `last` are its top left and bottom right grid points. It may be rounded at an
// `exempt` point, which takes a pixel and a half, and the curve levels out over one more.
fn expect_drawn_as_typed(
  sprite: Sprite,
  view: View,
  first: Point,
  last: Point,
  exempt: [Point] = [],
) {
  (low, high) = (place_of(Spot.at(first)), place_of(Spot.at(last)))
  var inside = Lattice.over(last.x - first.x, last.y - first.y, 10)
  inside.first += low
  fills = view.fills(inside)
  for sample in fills.points() {
    expect fills.at(sample) == fill_of(sprite, first)
      or is_near(inside.position(sample), exempt, 1500.0)
  }

  some(:color(color)) = fill_of(sprite, first) else return
  for curve in view.layers.filter(layer => layer.color == color).flat_map(layer => layer.curves()) {
    beyond = (curve[0] - low.mix(high, 0.5)).abs() - (high - low) / 2.0
    if max(beyond.x, beyond.y) < 500.0 {
      expect is_on_grid_line(curve) or curve.any(place => is_near(place, exempt, 2500.0))
    }
  }
}

test "a box with a shadow, or set into the ground, is drawn square" {
  shadowed = "..rrrr... ..rrrrk.. ..rrrrk.. ..rrrrk.. ...kkkk.. ......... ........."
  sunken = "...rrrr... ...rrrr... ...rrrr... kkkrrrrkkk kkkkkkkkkk kkkkkkkkkk"
  (rows, first) = each(
    ("......... ......... {shadowed}", Point(2, 2)),
    (".......... .......... {sunken}", Point(3, 2)),
  )
  colors = each(
    ". white\nk black\nr red",
    ". #7e7e7e\nk #212121\nr #7e2121",
    ". #7e7e7e clear\nk #215021\nr #7e2121",
  )
  plan = planned(rows, colors: colors)
  expect_drawn_as_typed(plan.sprite, viewed(plan), first, first.moved(4, 4))
}

test "a solid box is drawn as typed, whatever is beside it, except at a link or an override" (
  scene: CrowdedScene,
) {
  plan = scene.plan()
  view = viewed(plan)
  for (first, last) in solid_boxes(plan.sprite, scene.trial.tolerance) {
    exempt = plan.junctions.points()
      .filter(point => first.x <= point.x <= last.x and first.y <= point.y <= last.y)
      .filter(
        point => plan.overrides.corners.get(Spot.at(point)) == :round
          or (plan.links.diagonals.at(point) is not none and arms(plan.sprite, point).size >= 3)
      )
    expect_drawn_as_typed(plan.sprite, view, first, last, exempt)
  }
}

// A border that ends on a curve cuts it in two, so the outlines may differ by a little rounding.
fn expect_same_outlines(color: Str, first: Plan, second: Plan) {
  [a, b] = [viewed(first), viewed(second)]
  for (view, other) in [(a, b), (b, a)] {
    alone = View { ..other, layers: other.layers.filter(layer => layer.color == color) }
    for curve in view.layers
        .filter(layer => layer.color == color)
        .flat_map(layer => layer.curves()) {
      middle = (curve[0] + (curve[1] + curve[2]) * 3.0 + curve[3]) / 8.0
      expect alone.has_outline_near(curve[0], 2.0) and alone.has_outline_near(middle, 2.0)
    }
  }
}

test "a T and an E keep the shapes that they have without their shadow" {
  colors = ". white clear\nk black\nr red lettering"
  rows = "rrr.rrr. .rkkrkkk .rk.rr.. .rk.rkk. .rk.rrr. ..k..kkk"
  expect_same_outlines(
    "#ff0000",
    planned(rows, colors: colors),
    planned(rows.replace("k", "."), colors: colors),
  )
}

test "a diagonal link may change nothing, as README.md says" {
  colors = ". white\nr red\nb green"
  expect viewed(planned(box_on_ground, `link 1,4 \`, colors))
    == viewed(planned(box_on_ground, "", colors))
}

test "sharp takes the flare from a corner that a similar color touches, as README.md says" {
  rows = "........ ........ ..{each("r", "s")}..... ...rrr.. ...rrr.. ...rrr.. ........ ........"
  just_above = Lattice { first: vec2(3100.0, 2900.0), spacing: 20.0, columns: 150, rows: 1 }
  red = Fill.color("#e02020")
  expect viewed(planned(rows)).fills(just_above).rows[0].has(red)
  expect not viewed(planned(rows, "corner 3,3 sharp")).fills(just_above).rows[0].has(red)
}

test "a banner has its printed size, in the unit that was typed" {
  (paper, size) = each(
    (Paper { width: 200, height: 60, margin: 5, unit: :centimeter }, "200cm 60cm"),
    (Paper { width: 9.5, height: 0.25, margin: 0, unit: :inch }, "9.5in 0.25in"),
  )
  layout = Layout(Sheet(paper, 100), 1, [[Figure { artwork: artwork_of(planned("k_")) }]])
  expect BannerView(banner(layout, paper, Rgb { red: 0, green: 0, blue: 0 }, :on)).printed_size
    == size
}

test "a banner has each sprite in its place, as it's drawn alone" (
  parade: Parade,
  paper: Paper,
  background: Rgb,
  softening: Softening,
) {
  layout = parade.layout()
  view = BannerView(banner(layout, paper, background, softening))
  expect view.dots == vec2(F64(layout.sheet.width), F64(layout.sheet.height))
  expect view.background == background.hex()
  expect view.circles.is_empty()

  placements = layout.rows.flat_map(row => row)
  expect view.sprites.size == placements.size
  for index, placed in placements {
    (shown, artwork) = (view.sprites[index], placed.figure.artwork)
    expect shown.corner == vec2(F64(placed.left), F64(placed.top))
    expect shown.is_mirrored == placed.figure.is_mirrored
    expect shown.view
      == View(picture(artwork.sprite, artwork.shapes, Style { scale: placed.scale, softening }))
  }
}

test "each mark is a circle with its center and width, and nothing else changes" (
  parade: Parade,
  paper: Paper,
  background: Rgb,
  color: Rgb,
  softening: Softening,
) {
  layout = parade.marked_layout(color)
  circles = layout.marks.map(mark => Circle {
    center: vec2(F64(mark.center.x), F64(mark.center.y)),
    radius: 0.5 * F64(mark.width),
    color: color.hex(),
    is_crisp: softening is :off,
  })

  plain = BannerView(banner(parade.layout(), paper, background, softening))
  expect BannerView(banner(layout, paper, background, softening)) == BannerView { ..plain, circles }
}
