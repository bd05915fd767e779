import ./calls { notable_calls }
import ./samples { Doodle, planned }
import ./shapes { shapes_of }

fn drawn(rows: Str, overrides: Str = "") -> Text {
  plan = planned(rows, overrides)
  picture(plan, shapes_of(plan), notable_calls(plan))
}

fn shows_link(diagram: Str, left: Point, right: Point) -> Bool {
  diagram.contains("'M{center(left)}L{center(right)}'")
}

test "shows a close call, and how to overrule it" {
  diagram = drawn("k. .k")
  expect shows_link(diagram, Point(0, 0), Point(1, 1))
  expect diagram.contains(each(`>link 1,1 \<`, ">link 1,1 /<", ">link 1,1 none<"))
  expect not diagram.contains(marker_color(true))
}

test "shows an override in its own color" {
  diagram = drawn("k. .k", "link 1,1 /")
  expect shows_link(diagram, Point(0, 1), Point(1, 0))
  expect not shows_link(diagram, Point(0, 0), Point(1, 1))
  expect diagram.contains(marker_color(true)) and not diagram.contains(marker_color(false))
}

test "says so if nothing was close" { expect drawn("k_").contains("There were no close calls.") }

test "no two links in a diagram cross" (doodle: Doodle) {
  diagram = drawn(doodle.rows())
  for pixel in doodle.sprite().pixels.points() {
    expect not (shows_link(diagram, pixel, pixel.moved(1, 1))
      and shows_link(diagram, pixel.moved(0, 1), pixel.moved(1, 0)))
  }
}
