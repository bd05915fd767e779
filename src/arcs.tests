import ./grid { Point }
import ./samples { Doodle, meddled_with, planned }
import ./sprite { Tolerance }

fn Offset.vector(self) -> Vector { vec2(F64(@x), F64(@y)) }

test "a lone pixel becomes a circle" {
  arc = lay_arcs(planned("k_"))[Edge { from: Point(0, 0), heading: :east }]
  curve = [arc[0].vector(), arc[1].vector(), arc[2].vector(), arc[3].vector()]
  point = rest_of(curve, each(0.0, 0.3, 0.7, 1.0))[0]
  expect ((point - vec2(500.0, 500.0)).length() - 500.0).abs() < 2.0
}

test "a sharp corner is exactly on its grid point" {
  arc = lay_arcs(planned("kkk_ kkk_ kkk_"))[Edge { from: Point(0, 0), heading: :east }]
  expect arc.map(offset => (offset.x, offset.y)) == [(0, 0), (167, 0), (333, 0), (500, 0)]
}

test "arcs meet exactly, and without a kink unless it's a sharp corner" (doodle: Doodle) {
  expect_smooth_joins(doodle)
}

test "a handle that's short of room keeps its direction" {
  expect_smooth_joins(Doodle { width: 8, height: 4, inks: 5, seed: 14 })
}

fn expect_smooth_joins(doodle: Doodle) {
  plan = planned(doodle.rows())
  arcs = lay_arcs(plan)
  for arm, arc in arcs {
    across = arcs[arm.reversed()]
    expect arc[3].vector() - across[3].vector() == direction(arm.heading) * 1000.0
    if plan.corners.finish(arm.middle()) is :round {
      expect are_opposite(
        arc[2].vector() - arc[3].vector(),
        across[2].vector() - across[3].vector(),
      )
    }

    heading = plan.junctions.at(arm.from).partner(arm.heading) else continue
    partner = arcs[Edge { from: arm.from, heading }]
    expect partner[0] == arc[0]
    if plan.corners.finish(Spot.at(arm.from)) is :round {
      expect are_opposite(arc[1].vector() - arc[0].vector(), partner[1].vector() - arc[0].vector())
    }
  }
}

test "where borders meet, a round corner that's accepted is drawn as a smooth turn" (
  doodle: Doodle,
  tolerance: Tolerance,
) {
  plan = meddled_with(doodle.rows(), tolerance, doodle.seed)
  for point in plan.junctions.points() {
    if arms(plan.sprite, point).size < 3 { continue }
    var overrides = plan.overrides
    overrides.corners[Spot.at(point)] = :round
    rounded = Plan(plan.sprite, tolerance, overrides) catch _ { continue }
    expect has_smooth_turn(lay_arcs(rounded), point)
  }
}

// Whether two arms at a right angle are drawn as one curve, with no kink where they join.
fn has_smooth_turn(arcs: Map<Edge, Arc>, point: Point) -> Bool {
  Heading.all.any(heading => {
    a = arcs.get(Edge { from: point, heading }) else return false
    b = arcs.get(Edge { from: point, heading: heading.turned(1) }) else return false
    a[0] == b[0] and are_opposite(a[1].vector() - a[0].vector(), b[1].vector() - b[0].vector())
  })
}

// This allows for each end being rounded to a whole unit.
fn are_opposite(a: Vector, b: Vector) -> Bool {
  a.dot(b) <= 0.0 and a.cross(b).abs() <= 1.5 * (a.length() + b.length())
}
