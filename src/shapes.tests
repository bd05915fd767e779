import ./borders { arms }
import ./corners { Finish }
import ./edges { Spot }
import ./samples { Doodle, GradedScene, Trial, planned }

test "a linked line is one outline, and a ring is two" {
  expect shapes_of(planned("k__ _k_ __k")).map(shape => shape.outlines.size) == [1]
  expect shapes_of(planned("_k_ k_k _k_")).map(shape => shape.outlines.size) == [2]
}

// The grid points where a border between two inks runs straight, and the middle of each side that
// isn't the end of a one-pixel point.
fn straight_spots(plan: Plan) -> Set<Spot> {
  var spots = Set<Spot>()
  for border in plan.borders {
    for index, run in border.runs {
      for step in 0..run.length {
        edge = run.edge(step)
        if step > 0 and arms(plan.sprite, edge.from).size == 2 { _ = spots.add(Spot.at(edge.from)) }
        if not border.is_tip(index) { _ = spots.add(edge.middle()) }
      }
    }
  }

  spots
}

test "corner overrides change nothing where a border is straight" (trial: Trial) {
  plan = trial.plan()
  spots = straight_spots(plan)
  var overrides = plan.overrides
  overrides.corners.retain((spot, _) => not spots.has(spot))
  expected = shapes_of(Plan(plan.sprite, trial.tolerance, overrides))
  expect shapes_of(plan) == expected

  for finish in Finish.all {
    for spot in spots { overrides.corners[spot] = finish }
    expect shapes_of(Plan(plan.sprite, trial.tolerance, overrides)) == expected
  }
}

fn control_points(rows: Str) -> Set<Point> {
  var points = Set<Point>()
  for shape in shapes_of(planned(rows)) {
    for outline in shape.outlines {
      for curve in outline { points.extend(curve) }
    }
  }

  points
}

// Any way to flip or turn a sprite is made of these two reflections.
type Mirror = left_to_right | diagonal

fn Mirror.image_of(self, rows: Str) -> Text {
  lines = rows.split(' ').list()
  reflected: List<List<u8>> = match self {
    :left_to_right => lines.map(line => line.bytes.reversed())
    :diagonal => List.filled_by(lines[0].size, x => lines.map(line => line[x]))
  }

  reflected.map(row => row.utf8_lossy()).join(" ")
}

// A point may be one unit out, from rounding.
fn expect_mirror_image(rows: Str) {
  mirror = each(Mirror.all)
  points = control_points(mirror.image_of(rows))
  for point in control_points(rows) {
    image = match mirror {
      :left_to_right => Point(rows.cut(' ').0.size * units_per_pixel - point.x, point.y)
      :diagonal => Point(point.y, point.x)
    }

    expect points.has(image) or image.neighbors().any(near => points.has(near))
  }
}

test "a character that faces another way is its mirror image" (doodle: Doodle) {
  expect_mirror_image(doodle.rows())
}

test "graded shades are drawn the same, whichever way they face" (scene: GradedScene) {
  expect_mirror_image(scene.rows())
}

test "a border that ends alongside a curve lands on the same spot in a mirror" {
  expect_mirror_image("rbkbr sbbbb r__sb br___ bb_.b ..srb s..rb ssk_b _bkkk")
}
