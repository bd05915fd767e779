import ./overrides { link_choices }
import ./samples { Doodle, planned }

fn objection(rows: Str, overrides: Str) -> Text {
  _ = planned(rows, overrides) catch Unworkable(refused) { return refused.reason }
  "accepted"
}

test "any close call can be overruled, either way" (doodle: Doodle) {
  rows = doodle.rows()
  plan = planned(rows)
  for crossing in plan.links.crossings {
    for link in link_choices {
      expect planned(rows, link_line(crossing.point, link)).links.diagonals.at(crossing.point)
        == link
    }
  }

  for spot in plan.corners.close_calls {
    for finish in Finish.all {
      expect planned(rows, corner_line(spot, finish)).corners.finish(spot) == finish
    }
  }
}

test "an override that couldn't show is refused" {
  flag = "kk.. kk.. ..kk ..kk"
  expect objection(flag, "link 2,0 /") == "that isn't a point between four pixels"
  expect objection(flag, "link 2,1 /") == "no borders meet there, so a link changes nothing"
  expect objection(flag, "corner {each("1,1", "2.5,1")} sharp") == "no border passes there"
  expect objection(flag, "corner 0,0 round") == "with no clear color, the frame has to be square"
  expect objection(flag, "corner 2,2 round") == "four corners meet there, so link two of them first"
  expect objection(flag, "corner 2,2 round\nlink 2,2 /") == "accepted"
}
