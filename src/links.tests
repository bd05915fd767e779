import ./samples { Doodle, typed, usual_tolerance }
import ./sprite_file

fn link_at(rows: Str, x: Int, y: Int, tolerance: Tolerance = usual_tolerance) -> Diagonal? {
  Links(typed(rows), tolerance).diagonals.at(Point(x, y))
}

test "similar neighbors are linked, within the tolerance" {
  expect link_at("r. ks", 1, 1) == :falling
  expect link_at(".r sk", 1, 1) == :rising
  expect link_at("r. ks", 1, 1, tolerance: 0) is none
  expect link_at("kk kk", 1, 1) is none
}

test "a thin line holds together, whether it's dark, light or a subtle shade" {
  (line, ground) = each(("k", "."), (".", "k"), ("r", "s"))
  rows = "LGGG GLGG GGLG GGGL".replace("L", line).replace("G", ground)
  for at in 1..=3 { expect link_at(rows, at, at) == :falling }
  expect not Links(typed(rows), usual_tolerance).crossings.any(crossing => crossing.is_close())
}

test "a long line isn't cut by a small ring that it passes through" {
  rows = """
    b..........
    .b.........
    ..b........
    ...b.......
    ....bk.....
    ....kbk....
    .....kb....
    .......b...
    ........b..
    .........b.
    ..........b
    """
  for at in 1..=10 { expect link_at(rows, at, at) == :falling }
}

test "a flat area has no crossings, and nor has the clear ground around it" {
  expect Links(typed("kk_ kk_"), usual_tolerance).crossings == []
}

test "a tie goes to the darker pair, and is a close call" {
  expect link_at("k. .k", 1, 1) == :falling
  expect link_at(".k k.", 1, 1) == :rising
  expect Links(typed("k. .k"), usual_tolerance).crossings.map(crossing => crossing.is_close())
    == [true]
}

test "a tie between equally dark pairs links neither" {
  sprite = sprite_file.parse("palette:\na rgb(0 90 0)\nb rgb(150 0 70)\npixels:\nab\nba").sprite
  expect Links(sprite, usual_tolerance).crossings == [
    Crossing { point: Point(1, 1), winner: none, grounds: :vote(Votes { falling: 5, rising: 5 }) },
  ]
}

test "the blocks of a checkered flag aren't linked" {
  expect Links(typed("kk.. kk.. ..kk ..kk"), usual_tolerance).crossings
    == [Crossing { point: Point(2, 2), winner: none, grounds: :checkered }]
}

test "only similar pixels are linked" (doodle: Doodle, tolerance: Tolerance) {
  sprite = doodle.sprite()
  diagonals = Links(sprite, tolerance).diagonals
  for point in diagonals.points() {
    if diagonals.at(point) is some(diagonal) {
      (a, b) = diagonal.pixels(point)
      expect sprite.are_similar(a, b, tolerance)
    }
  }
}
