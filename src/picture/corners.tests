// Corners are drawn sharp or round.
import vectors { vec2 }
import /src/corners { Finish }
import /src/edges { Spot }
import /src/grid { Point }
import /src/overrides { corner_line, link_choices, link_line }
import /src/samples { Trial, planned }
import /src/viewer { Fill, Lattice }
import ./checks { expect_corner_drawn, kinks_near, place_of, viewed }

test "each corner is drawn sharp or round, as it was overruled or else decided" (trial: Trial) {
  plan = trial.plan()
  view = viewed(plan)
  for point in plan.junctions.points() {
    spot = Spot.at(point)
    finish = plan.overrides.corners.get(spot) else plan.corners.finish(spot)
    if plan.would_accept_corner(spot, finish) { expect_corner_drawn(plan, view, point, finish) }
  }
}

test "any corner that's accepted for four pixels shows, with any link" {
  (a, b) = (each("k", "r"), each("k", "r", "s"))
  (c, d) = (each("k", "r", "s", "."), each("k", "r", "s", ".", "b"))
  (point, finish) = (Point(1, 1), each(Finish.all))
  link = each(link_choices.map(choice => link_line(point, choice)) + [""])
  unruled = planned("{a}{b} {c}{d}", link) catch _ { return }
  plan = planned("{a}{b} {c}{d}", "{link}\n{corner_line(Spot.at(point), finish)}") catch _ {
    expect a == b == c == d or (finish is :round and unruled.links.diagonals.at(point) is none)
    return
  }

  expect_corner_drawn(plan, viewed(plan), point, finish)
}

test "the middle of a side has no kink unless it's sharp, and a sharp tip is pointed" (
  trial: Trial,
) {
  plan = trial.plan()
  view = viewed(plan)
  for border in plan.borders {
    for index, run in border.runs {
      for step in 0..run.length {
        edge = run.edge(step)
        finish = plan.overrides.corners.get(edge.middle()) else plan.corners.finish(edge.middle())
        middle = place_of(edge.middle())
        kinks = kinks_near(plan.sprite, view, edge.left_pixel(), edge.middle())
          else kinks_near(plan.sprite, view, edge.right_pixel(), edge.middle())
          else continue
        ends = [edge.from, edge.to()].map(end => plan.corners.finish(Spot.at(end)))
        if finish is :round {
          along = place_of(Spot.at(edge.to())) - middle
          expect kinks.all(kink => (kink.place - middle).dot(along) != 0.0)
        } else if border.is_tip(index) and ends.has(:round) {
          expect kinks.any(kink => kink.place == middle and kink.degrees.abs() >= 30.0)
        }
      }
    }
  }
}

test "sharp takes the flare from a corner that a similar color touches, as README.md says" {
  rows = "........ ........ ..{each("r", "s")}..... ...rrr.. ...rrr.. ...rrr.. ........ ........"
  just_above = Lattice { first: vec2(3100.0, 2900.0), spacing: 20.0, columns: 150, rows: 1 }
  red = Fill.color("#e02020")
  expect viewed(planned(rows)).fills(just_above).rows[0].has(red)
  expect not viewed(planned(rows, "corner 3,3 sharp")).fills(just_above).rows[0].has(red)
}
