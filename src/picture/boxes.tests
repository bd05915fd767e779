// Boxes are drawn as they were typed.
import random
import vectors { vec2 }
import /src/borders { arms }
import /src/calls { notable_calls }
import /src/corners { Finish }
import /src/edges { Spot }
import /src/grid { Diagonal, Point }
import /src/overrides { Overrides }
import /src/plan { Plan }
import /src/ppm { read_back }
import /src/samples {
  BoxScene, CrowdedScene, Side, SmallScale, StripedScene, inner_points, planned, solid_boxes,
  thin_striped_flag,
}
import /src/sprite { Sprite }
import /src/style { Scale, Softening, Style }
import /src/viewer { Bezier, Fill, Lattice, Position, View }
import ./checks {
  expect_centers_kept, expect_corner_drawn, expect_link_drawn, fill_of, place_of, viewed,
}

// A rectangle of pixels, by its top left and bottom right grid points. It may be `rounded` at some
// points, which takes a pixel and a half, and the curve levels out over one more. At a corner
// that's `set_back` from a link, the last half pixel of each side leads to the tip.
data Patch { first: Point, last: Point, rounded: List<Point> = [], set_back: List<Point> = [] }

const setback = 60.0

fn Patch.middle(self) -> Position { place_of(Spot.at(@first)).mix(place_of(Spot.at(@last)), 0.5) }
fn Patch.half_size(self) -> Position { place_of(Spot.at(@last)) - @middle() }

// How far inside a place is. It's negative outside.
fn Patch.depth_of(self, place: Position) -> F64 {
  depths = @half_size() - (place - @middle()).abs()
  min(depths.x, depths.y)
}

fn Patch.is_rounded_within(self, place: Position, reach: F64) -> Bool {
  @rounded.any(point => (place - place_of(Spot.at(point))).max_abs_component() < reach)
}

fn Patch.is_in_setback(self, place: Position) -> Bool {
  0.0 <= @depth_of(place) <= setback
    and @set_back.any(corner => (place - place_of(Spot.at(corner))).length() < 500.0)
}

fn Patch.leads_to_tip(self, curve: Bezier) -> Bool {
  curve.any(place => @is_in_setback(place))
    and curve.all(place => @is_in_setback(place) or @depth_of(place) == 0.0)
}

fn is_on_grid_line(curve: Bezier) -> Bool {
  line = curve[0].map(units => (units / 1000.0).round() * 1000.0)
  curve.all(point => point.x == line.x) or curve.all(point => point.y == line.y)
}

// Each pixel of a patch has to be filled with its own color. The outlines inside it have to keep to
// the grid's lines, and so do those of its own colors for half a pixel around it.
fn expect_svg_as_typed(sprite: Sprite, view: View, patch: Patch) {
  fineness = 10
  var inside = Lattice.over(patch.last.x - patch.first.x, patch.last.y - patch.first.y, fineness)
  inside.first += place_of(Spot.at(patch.first))
  fills = view.fills(inside)
  var own_fills = List<Fill?>()
  for sample in fills.points() {
    expected = fill_of(sprite, patch.first.moved(sample.x / fineness, sample.y / fineness))
    _ = own_fills.push_unique(expected)
    place = inside.position(sample)
    expect fills.at(sample) == expected
      or patch.is_rounded_within(place, 1500.0)
      or patch.is_in_setback(place)
  }

  for layer in view.layers {
    is_own = own_fills.has(:color(layer.color))
    for curve in layer.curves() {
      if patch.depth_of(curve[0]) <= if is_own { -500.0 } else { 0.0 } { continue }

      // Two shades that are linked past a corner meet along a line from its tip.
      if not is_own and patch.is_in_setback(curve[0]) { continue }
      expect is_on_grid_line(curve)
        or curve.any(place => patch.is_rounded_within(place, 2500.0))
        or patch.leads_to_tip(curve)
    }
  }
}

// Every dot of the whole sprite has to have its pixel's color.
fn expect_ppm_as_typed(plan: Plan, scale: Scale, softening: Softening) {
  picture = read_back(plan, scale, softening)
  for dot in picture.points() {
    expect picture.at(dot) == plan.sprite.color_at(Point(dot.x / scale, dot.y / scale))
  }
}

// The black paint has to be one outline, with a kink at each corner's tip and nowhere else.
fn expect_four_tips(view: View, patch: Patch) {
  [layer] = view.layers.filter(layer => layer.color == "#000000") else panic("expected one path")
  kinks = view.kinks(layer.color)
  expect layer.outlines.size == 1 and kinks.size == 4

  (first, last) = (patch.first, patch.last)
  for corner in [first, Point(last.x, first.y), last, Point(first.x, last.y)] {
    place = place_of(Spot.at(corner))
    inward = (patch.middle() - place).over(patch.half_size())
    tip = if patch.set_back.has(corner) { place + inward * setback } else { place }
    expect kinks.any(kink => kink.place == tip)
  }
}

test "a box is only enlarged" (scale: SmallScale, softening: Softening) {
  expect_ppm_as_typed(planned("..... .kkk. .kkk. .kkk. ....."), scale, softening)
}

test "a box is drawn square, whatever lies diagonally beyond it" (scene: BoxScene) {
  plan = planned(scene.rows())
  corners = scene.corners()
  set_back = corners.filter(corner => plan.junctions.at(corner) is :split(_))
  (view, patch) = (viewed(plan), Patch { first: corners[0], last: corners[2], set_back })
  expect_svg_as_typed(plan.sprite, view, patch)
  expect_four_tips(view, patch)
}

test "two boxes that touch diagonally are both drawn square" {
  rows = each(
    "........ .kkk.... .kkk.... .kkk.... ....rrr. ....rrr. ....rrr. ........",
    ".......... .....kkkk. .....kkkk. .....kkkk. .rrrr..... .rrrr..... .rrrr..... ..........",
  )
  expect_ppm_as_typed(planned(rows), 3, :off)
}

type Margin = Int where 0 <= it <= 2

test "a box is drawn square, however near the grid's edge it is" (
  width: Side,
  height: Side,
  margins: [Margin; 4],
  is_clear: Bool,
) {
  [left, top, right, bottom] = margins
  blank = "{".".repeat(left + width + right)}\n"
  solid = "{".".repeat(left)}{"k".repeat(width)}{".".repeat(right)}\n"
  rows = blank.repeat(top) + solid.repeat(height) + blank.repeat(bottom)
  ground = if is_clear { "white clear" } else { "white" }
  plan = planned(rows, colors: ". {ground}\nk black")
  (view, patch) =
    (viewed(plan), Patch { first: Point(left, top), last: Point(left + width, top + height) })
  expect_svg_as_typed(plan.sprite, view, patch)
  expect_four_tips(view, patch)
}

test "a box with a shadow, or set into the ground, is drawn square" {
  shadowed = "..rrrr... ..rrrrk.. ..rrrrk.. ..rrrrk.. ...kkkk.. ......... ........."
  sunken = "...rrrr... ...rrrr... ...rrrr... kkkrrrrkkk kkkkkkkkkk kkkkkkkkkk"
  (rows, first) = each(
    ("......... ......... {shadowed}", Point(2, 2)),
    (".......... .......... {sunken}", Point(3, 2)),
  )
  colors = each(
    ". white\nk black\nr red",
    ". #7e7e7e\nk #212121\nr #7e2121",
    ". #7e7e7e clear\nk #215021\nr #7e2121",
  )
  plan = planned(rows, colors: colors)
  expect_svg_as_typed(plan.sprite, viewed(plan), Patch { first, last: first.moved(4, 4) })
}

test "a solid box is drawn as typed, whatever is beside it, except at a link or an override" (
  scene: CrowdedScene,
) {
  plan = scene.plan()
  view = viewed(plan)
  for (first, last) in solid_boxes(plan.sprite, scene.trial.tolerance) {
    rounded = plan.junctions.points()
      .filter(point => first.x <= point.x <= last.x and first.y <= point.y <= last.y)
      .filter(
        point => plan.overrides.corners.get(Spot.at(point)) == :round
          or (plan.links.diagonals.at(point) is not none and arms(plan.sprite, point).size >= 3)
      )
    expect_svg_as_typed(plan.sprite, view, Patch { first, last, rounded })
  }
}

const banded_box =
  ".......... .......... ..llllll.. ..kkkkkk.. ..kkkkkk.. ..kkkkkk.. .......... .........."

const flag = "........ ........ ..rrrr.. ..llll.. ..uuuu.. ........ ........"
const upright_flag = "....... ....... ..lkl.. ..lkl.. ..lkl.. ....... ......."

test "a striped box is only enlarged" {
  (palette, rows) = each(
    (". white\nl silver\nk #202030", banded_box),
    (". white\nr red\nl silver\nu #2040c0", flag),
    (". #7e7e7e\nl #646464\nk #212121", banded_box),
    (". #7e7e7e\nr #7e2121\nl #6c6c6c\nu #21217e", flag),
    (". #7e7e7e\nl #646464\nk #212121", upright_flag),
    (". #7e7e7e clear\nl #646464\nk #212121", upright_flag),
  )
  expect_ppm_as_typed(planned(rows, colors: palette), each(3, 6), :off)
}

test "a striped box is drawn as it was typed, in any colors" (scene: StripedScene) {
  plan = Plan(scene.sprite(), scene.tolerance, Overrides {})
  expect_centers_kept(plan, Style { scale: 32, softening: :on })

  // This takes in a pixel of the background all around.
  (first, last) = scene.bounds()
  patch = Patch { first: first.moved(-1, -1), last: last.moved(1, 1) }
  expect_svg_as_typed(plan.sprite, viewed(plan), patch)
}

test "a striped box has no close calls, and each override on it still wins" (scene: StripedScene) {
  typed = Plan(scene.sprite(), scene.tolerance, Overrides {})
  (first, last) = scene.bounds()
  on_box = inner_points(typed.sprite)
    .filter(point => first.x <= point.x <= last.x and first.y <= point.y <= last.y)
  expect not notable_calls(typed).any(call => on_box.any(point => Spot.at(point) == call.spot))

  var rng = random.new(scene.seed), overrides = Overrides {}
  corner = Point([first.x, last.x][rng.below(2)], [first.y, last.y][rng.below(2)])
  overrides.corners[Spot.at(corner)] = :round
  stripe_ends = on_box.filter(point => arms(typed.sprite, point).size == 3)
  if rng.choice(stripe_ends) is some(end) {
    overrides.links[end] = Diagonal.all[rng.below(2)]
    overrides.corners[Spot.at(end)] = Finish.all[rng.below(2)]
  }

  plan = Plan(typed.sprite, scene.tolerance, overrides)
  view = viewed(plan)
  for point, link in overrides.links { expect_link_drawn(plan.sprite, view, point, link) }
  for spot, finish in overrides.corners {
    point = spot.grid_point() else panic("only grid points were overruled")
    expect_corner_drawn(plan, view, point, finish)
  }
}

test "rounding the corner of a thin stripe raises no lump on it" {
  view = viewed(planned(thin_striped_flag, "corner 2,2 round"))
  just_above = Lattice { first: vec2(2000.0, 1960.0), spacing: 20.0, columns: 200, rows: 1 }
  expect view.fills(just_above).rows[0].all(fill => fill == :color("#ffffff"))
}
