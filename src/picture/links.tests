// Links show in the picture.
import /src/grid { Point }
import /src/overrides { link_choices, link_line }
import /src/samples { Trial, box_on_ground, inner_points, planned }
import ./checks { expect_fit, expect_link_drawn, viewed }

test "linked pixels are joined in the picture, and the other two are parted" (trial: Trial) {
  plan = trial.plan()
  view = viewed(plan)
  for point in inner_points(plan.sprite) {
    link = plan.overrides.links.get(point) else plan.links.diagonals.at(point)
    expect_link_drawn(plan.sprite, view, point, link)
  }
}

test "any link that's typed for four pixels shows, or is refused because no borders meet" {
  (a, b) = (each("k", "r", "_"), each("k", "r", "s", "_"))
  (c, d) = (each("k", "r", "s", ".", "_"), each("k", "r", "s", "b", "_"))
  link = each(link_choices)
  borders = [a != b, b != d, d != c, c != a].count(differs => differs)
  plan = planned("{a}{b} {c}{d}", link_line(Point(1, 1), link)) catch _ {
    expect borders < 3
    return
  }

  expect borders >= 3
  expect_link_drawn(plan.sprite, viewed(plan), Point(1, 1), link)
  expect_fit(plan)
}

test "a diagonal link may change nothing, as README.md says" {
  colors = ". white\nr red\nb green"
  expect viewed(planned(box_on_ground, `link 1,4 \`, colors))
    == viewed(planned(box_on_ground, "", colors))
}
