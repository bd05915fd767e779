import ./overrides { link_choices }
import ./samples { Doodle, box_on_ground, planned }

fn objection(rows: Str, overrides: Str) -> Text {
  _ = planned(rows, overrides) catch Unworkable(refused) { return refused.reason }
  "accepted"
}

test "any close call can be overruled, either way" (doodle: Doodle) {
  rows = doodle.rows()
  plan = planned(rows)
  for crossing in plan.links.crossings {
    for link in link_choices {
      expect planned(rows, link_line(crossing.point, link)).links.diagonals.at(crossing.point)
        == link
    }
  }

  for spot, _ in plan.corners.close_calls {
    for finish in Finish.all {
      expect planned(rows, corner_line(spot, finish)).corners.finish(spot) == finish
    }
  }
}

test "an override that couldn't show is refused" {
  flag = "kk.. kk.. ..kk ..kk"
  expect objection(flag, "link 2,0 /") == "that isn't a point between four pixels"
  expect objection(flag, "link 2,1 /") == "no borders meet there, so a link changes nothing"
  expect objection(flag, "corner {each("1,1", "2.5,1")} sharp") == "no border passes there"
  expect objection(flag, "corner 0,0 round") == "with no clear color, the frame has to be square"
  expect objection(flag, "corner 2,2 round") == "four corners meet there, so link two of them first"
  expect objection(flag, "corner 2,2 round\nlink 2,2 /") == "accepted"
}

const no_turn = "a border runs straight through there"
const link_first = "{no_turn}, so link two pixels there first"

test "a round corner is refused where a border ends on a straight one" {
  expect objection(box_on_ground, "corner 1,4 round") == link_first
  expect objection("..... bbrbb .....", "corner 2,1 round") == link_first
  expect objection("rs .w", "corner 1,1 round") == link_first  // Two faint ones end on it.
}

test "a shadow's border ends on a solid box's side, so it has no turn to round there" {
  expect objection("rrrr_ rrrrk rrrrk rrrrk _kkkk", "corner 4,1 round") == link_first
}

test "no link is advised on the grid's edge, with or without a frame" {
  expect objection(box_on_ground, "corner {each("0,4", "6,4")} round") == no_turn
  expect objection("rb_", "corner {each("1,0", "1,1")} round") == no_turn
}

test "links count when a corner is judged, whichever is typed first" {
  expect objection(box_on_ground, "corner 1,4 round\nlink 1,4 \\") == "accepted"
  expect objection(box_on_ground, "link 1,4 \\\ncorner 1,4 round") == "accepted"
  expect objection(box_on_ground, "corner 1,4 round\nlink 1,4 none") == link_first
}

test "sharp is accepted where a border ends, and round wherever one turns" {
  expect objection(box_on_ground, "corner 1,4 sharp\ncorner 1,1 round") == "accepted"
  expect objection("rr _b", "corner 1,1 round") == "accepted"
}
