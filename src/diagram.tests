import ./calls { notable_calls }
import ./samples { Doodle, Trial, plan_of, planned }
import ./shapes { shapes_of }

fn diagram_of(plan: Plan) -> Text { picture(plan, shapes_of(plan), notable_calls(plan)) }
fn drawn(rows: Str, overrides: Str = "") -> Text { diagram_of(planned(rows, overrides)) }

fn between(text: Str, start: Str, end: Str) -> Text {
  (text.cut_text(start).1 else panic("the diagram lacks a part")).cut_text(end).0
}

fn group(diagram: Str, id: Str) -> Text { between(diagram, "<g id='{id}'", "</g>") }
fn without_key(diagram: Str) -> Text { diagram.replace(group(diagram, "key"), "") }

fn shows_link(diagram: Str, left: Point, right: Point) -> Bool {
  diagram.contains("'M{center(left)}L{center(right)}'")
}

test "shows a close call, and how to overrule it" {
  diagram = without_key(drawn("k. .k"))
  expect shows_link(diagram, Point(0, 0), Point(1, 1))
  expect diagram.contains(each(`>link 1,1 \<`, ">link 1,1 /<", ">link 1,1 none<"))
  expect not diagram.contains(marker_color(true))
}

test "shows an override in its own color" {
  diagram = without_key(drawn("k. .k", "link 1,1 /"))
  expect shows_link(diagram, Point(0, 1), Point(1, 0))
  expect not shows_link(diagram, Point(0, 0), Point(1, 1))
  expect diagram.contains(marker_color(true)) and not diagram.contains(marker_color(false))
}

test "says so if nothing was close" { expect drawn("k_").contains("There were no close calls.") }

// The words in the key that follow a sample.
fn meaning_of(sample: Str) -> Text {
  between(between(group(drawn("k_"), "key"), sample, "/text>"), "<text", "<").cut('>').1 else ""
}

fn stroke_of_link(rows: Str, overrides: Str = "") -> Text {
  "stroke-width{between(group(drawn(rows, overrides), "links"), "stroke-width", "/>")}"
}

test "the key explains the links and markers as they're drawn" {
  expect meaning_of(stroke_of_link("kr bk")) == "A faint link joins similar pixels, with no rival."
  expect meaning_of(each(stroke_of_link("k. .k"), stroke_of_link("kr bk", "link 1,1 /")))
    == "A bold link won a crossing, or you asked for it."
  expect meaning_of(marker_color(false)) == "Orange marks a close call."
  expect meaning_of(marker_color(true)) == "Purple marks an override of yours."
}

test "no two links in a diagram cross" (doodle: Doodle) {
  diagram = drawn(doodle.rows())
  for pixel in doodle.sprite().pixels.points() {
    expect not (shows_link(diagram, pixel, pixel.moved(1, 1))
      and shows_link(diagram, pixel.moved(0, 1), pixel.moved(1, 0)))
  }
}

// A circle that's read back, with the markup from it to the next one.
type Circle { center: Point, radius: Int, markup: Text }

fn circles(diagram: Str, id: Str) -> List<Circle> {
  group(diagram, id).split_text("<circle").list()[1..].map(markup => {
    [x, y, radius] = ["cx", "cy", "r"].map(name => {
      between(markup, " {name}='", "'").to_int() else panic("expected a number")
    }) else panic("there are three names")

    Circle { center: Point(x, y), radius, markup }
  })
}

// How far apart two circles' edges are. It's negative if they overlap.
fn Circle.gap_to(self, other: Circle) -> F64 {
  (dx, dy) = (@center.x - other.center.x, @center.y - other.center.y)
  F64(dx * dx + dy * dy).sqrt() - F64(@radius + other.radius)
}

test "each ring has its number from the list, just outside it" (trial: Trial) {
  plan = trial.plan()
  (diagram, calls) = (diagram_of(plan), notable_calls(plan))
  rings = circles(diagram, "rings").filter(ring => not ring.markup.contains("#fff"))
  numbers = circles(diagram, "ring-numbers")
  expect rings.size == calls.size and numbers.size == calls.size
  for index, call in calls {
    expect rings[index].center == Point(16 * call.spot.x_halves, 16 * call.spot.y_halves)
    expect numbers[index].markup.contains(">{index + 1}</text>")
    expect numbers[index].markup.contains(marker_color(call.is_overruled))
    expect 0.0 <= numbers[index].gap_to(rings[index]) <= 2.0
  }
}

fn expect_nothing_hidden(diagram: Str) {
  (rings, numbers) = (circles(diagram, "rings"), circles(diagram, "ring-numbers"))
  for index, number in numbers {
    for other in rings + numbers[..index] { expect number.gap_to(other) >= 0.0 }
  }
}

test "no close call's number covers another ring or number" (doodle: Doodle) {
  expect_nothing_hidden(drawn(each(doodle.rows(), doodle.blocky_rows())))
}

const knight: [u8] = embed "../examples/knight.txt"

test "nor do the knight's, or those that share a place or are half a pixel apart" {
  expect_nothing_hidden(diagram_of(plan_of(knight.utf8_lossy())))
  expect_nothing_hidden(drawn("k. .k", "corner 1,1 sharp"))
  expect_nothing_hidden(drawn("_k_ _k_", "corner 1,0 sharp\ncorner 1.5,0 sharp\ncorner 2,0 sharp"))
}
