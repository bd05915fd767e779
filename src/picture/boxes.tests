// Boxes are drawn as they were typed.
import random
import vectors { vec2 }
import /src/borders { arms }
import /src/calls { notable_calls }
import /src/corners { Finish }
import /src/edges { Spot }
import /src/grid { Diagonal, Point }
import /src/overrides { Overrides }
import /src/plan { Plan }
import /src/samples {
  BoxScene, CrowdedScene, Side, StripedScene, inner_points, planned, solid_boxes, thin_striped_flag,
}
import /src/sprite { Sprite }
import /src/style { Style }
import /src/viewer { Bezier, Lattice, Position, View }
import ./checks {
  expect_centers_kept, expect_corner_drawn, expect_link_drawn, fill_of, place_of, viewed,
}

// The black outline has to follow the rectangle with these corners exactly, except that its tips
// may stand back from them, and then the last half pixel of each side leads there.
fn expect_box_drawn(view: View, corners: [Point], setbacks: [F64]) {
  [layer] = view.layers.filter(layer => layer.color == "#000000") else panic("expected one path")
  [outline] = layer.outlines else panic("expected one outline")
  places = corners.map(corner => place_of(Spot.at(corner)))
  (middle, half) = (places[0].mix(places[2], 0.5), (places[2] - places[0]) / 2.0)
  kinks = view.kinks(layer.color)
  expect kinks.size == 4
  for index, place in places {
    expect kinks.any(kink => kink.place == place + (middle - place).over(half) * setbacks[index])
  }

  for curve in outline {
    for point in curve {
      near = places.find_where(place => (point - place).length() < 500.0)
      depth = half - (point - middle).abs()
      expect 0.0 <= min(depth.x, depth.y) <= (near.map(index => setbacks[index]) else 0.0)
    }
  }
}

test "a box is drawn square, whatever lies diagonally beyond it" (scene: BoxScene) {
  plan = planned(scene.rows())
  corners = scene.corners()
  setbacks = corners.map(corner => if plan.junctions.at(corner) is :split(_) { 60.0 } else { 0.0 })
  expect_box_drawn(viewed(plan), corners, setbacks)
}

type Margin = Int where 0 <= it <= 2

test "a box is drawn square, however near the grid's edge it is" (
  width: Side,
  height: Side,
  margins: [Margin; 4],
  is_clear: Bool,
) {
  [left, top, right, bottom] = margins
  blank = "{".".repeat(left + width + right)}\n"
  solid = "{".".repeat(left)}{"k".repeat(width)}{".".repeat(right)}\n"
  rows = blank.repeat(top) + solid.repeat(height) + blank.repeat(bottom)
  ground = if is_clear { "white clear" } else { "white" }
  plan = planned(rows, colors: ". {ground}\nk black")
  corners =
    [(0, 0), (width, 0), (width, height), (0, height)].map(((x, y)) => Point(left + x, top + y))
  expect_box_drawn(viewed(plan), corners, [0.0; 4])
}

fn is_on_grid_line(curve: Bezier) -> Bool {
  line = curve[0].map(units => (units / 1000.0).round() * 1000.0)
  curve.all(point => point.x == line.x) or curve.all(point => point.y == line.y)
}

// If each center has its color, and all the outlines keep to the grid's lines, each pixel is
// square.
test "a striped box is drawn as it was typed, in any colors" (scene: StripedScene) {
  plan = Plan(scene.sprite(), scene.tolerance, Overrides {})
  expect_centers_kept(plan, Style { scale: 32, softening: :on })

  (first, last) = scene.bounds()
  (low, high) = (place_of(Spot.at(first.moved(-1, -1))), place_of(Spot.at(last.moved(1, 1))))
  for curve in viewed(plan).layers.flat_map(layer => layer.curves()) {
    if low.x < curve[0].x < high.x and low.y < curve[0].y < high.y { expect is_on_grid_line(curve) }
  }
}

test "a striped box has no close calls, and each override on it still wins" (scene: StripedScene) {
  typed = Plan(scene.sprite(), scene.tolerance, Overrides {})
  (first, last) = scene.bounds()
  on_box = inner_points(typed.sprite)
    .filter(point => first.x <= point.x <= last.x and first.y <= point.y <= last.y)
  expect not notable_calls(typed).any(call => on_box.any(point => Spot.at(point) == call.spot))

  var rng = random.new(scene.seed), overrides = Overrides {}
  corner = Point([first.x, last.x][rng.below(2)], [first.y, last.y][rng.below(2)])
  overrides.corners[Spot.at(corner)] = :round
  stripe_ends = on_box.filter(point => arms(typed.sprite, point).size == 3)
  if rng.choice(stripe_ends) is some(end) {
    overrides.links[end] = Diagonal.all[rng.below(2)]
    overrides.corners[Spot.at(end)] = Finish.all[rng.below(2)]
  }

  plan = Plan(typed.sprite, scene.tolerance, overrides)
  view = viewed(plan)
  for point, link in overrides.links { expect_link_drawn(plan.sprite, view, point, link) }
  for spot, finish in overrides.corners {
    point = spot.grid_point() else panic("only grid points were overruled")
    expect_corner_drawn(plan, view, point, finish)
  }
}

test "rounding the corner of a thin stripe raises no lump on it" {
  view = viewed(planned(thin_striped_flag, "corner 2,2 round"))
  just_above = Lattice { first: vec2(2000.0, 1960.0), spacing: 20.0, columns: 200, rows: 1 }
  expect view.fills(just_above).rows[0].all(fill => fill == :color("#ffffff"))
}

fn is_near(place: Position, points: [Point], reach: F64) -> Bool {
  points.any(point => (place - place_of(Spot.at(point))).max_abs_component() < reach)
}

// Within half a pixel of a box of one color, that color has to fill the box and nothing else.
// `first` and `last` are its top left and bottom right grid points. It may be rounded at an
// `exempt` point, which takes a pixel and a half, and the curve levels out over one more.
fn expect_drawn_as_typed(
  sprite: Sprite,
  view: View,
  first: Point,
  last: Point,
  exempt: [Point] = [],
) {
  (low, high) = (place_of(Spot.at(first)), place_of(Spot.at(last)))
  var inside = Lattice.over(last.x - first.x, last.y - first.y, 10)
  inside.first += low
  fills = view.fills(inside)
  for sample in fills.points() {
    expect fills.at(sample) == fill_of(sprite, first)
      or is_near(inside.position(sample), exempt, 1500.0)
  }

  some(:color(color)) = fill_of(sprite, first) else return
  for curve in view.layers.filter(layer => layer.color == color).flat_map(layer => layer.curves()) {
    beyond = (curve[0] - low.mix(high, 0.5)).abs() - (high - low) / 2.0
    if max(beyond.x, beyond.y) < 500.0 {
      expect is_on_grid_line(curve) or curve.any(place => is_near(place, exempt, 2500.0))
    }
  }
}

test "a box with a shadow, or set into the ground, is drawn square" {
  shadowed = "..rrrr... ..rrrrk.. ..rrrrk.. ..rrrrk.. ...kkkk.. ......... ........."
  sunken = "...rrrr... ...rrrr... ...rrrr... kkkrrrrkkk kkkkkkkkkk kkkkkkkkkk"
  (rows, first) = each(
    ("......... ......... {shadowed}", Point(2, 2)),
    (".......... .......... {sunken}", Point(3, 2)),
  )
  colors = each(
    ". white\nk black\nr red",
    ". #7e7e7e\nk #212121\nr #7e2121",
    ". #7e7e7e clear\nk #215021\nr #7e2121",
  )
  plan = planned(rows, colors: colors)
  expect_drawn_as_typed(plan.sprite, viewed(plan), first, first.moved(4, 4))
}

test "a solid box is drawn as typed, whatever is beside it, except at a link or an override" (
  scene: CrowdedScene,
) {
  plan = scene.plan()
  view = viewed(plan)
  for (first, last) in solid_boxes(plan.sprite, scene.trial.tolerance) {
    exempt = plan.junctions.points()
      .filter(point => first.x <= point.x <= last.x and first.y <= point.y <= last.y)
      .filter(
        point => plan.overrides.corners.get(Spot.at(point)) == :round
          or (plan.links.diagonals.at(point) is not none and arms(plan.sprite, point).size >= 3)
      )
    expect_drawn_as_typed(plan.sprite, view, first, last, exempt)
  }
}
