import ./links { Links }
import ./samples { BoxScene, Trial, planned, thin_striped_flag }

fn labels(spots: [Spot]) -> Text { spots.map(spot => spot.label()).sorted().join(" ") }
fn sharp_spots(rows: Str) -> Text { labels(planned(rows).corners.sharp.keys()) }
fn close_calls(rows: Str) -> Text { labels(planned(rows).corners.close_calls.keys()) }

test "a box keeps its corners, outside and in" {
  expect sharp_spots("kkk_ kkk_ kkk_") == "0,0 0,3 3,0 3,3"
  expect sharp_spots("kkkkk k___k k___k k___k kkkkk") == "0,0 0,5 1,1 1,4 4,1 4,4 5,0 5,5"
  expect close_calls("kkk_ kkk_ kkk_") == ""
}

test "dots, balls, rings and slopes have no corners" {
  rows = each(
    "k_",
    "kk_ kk_",
    "_k_ kkk _k_",
    "_kkk_ kkkkk kkkkk kkkkk _kkk_",
    "_kkk_ k...k k...k k...k _kkk_",
    "kkk______ ___kkk___ ______kkk",
  )
  expect sharp_spots(rows) == ""
}

test "a heart's point and a cat's ear stay pointed" {
  expect sharp_spots("_rr_rr_ rrrrrrr rrrrrrr _rrrrr_ __rrr__ ___r___") == "3.5,6"
  expect sharp_spots("k___ kk__ kkk_ kkkk") == "0,0 0,4 4,4"
}

test "the ends of a bar that's two wide are close calls" {
  expect sharp_spots("kkk_ kkk_") == ""
  expect close_calls("kkk_ kkk_") == "0,0 0,2 3,0 3,2"
  expect sharp_spots("kkkk_ kkkk_") == "0,0 0,2 4,0 4,2"
  expect close_calls("kkkk_ kkkk_") == "0,0 0,2 4,0 4,2"
}

test "a frame is square, however small it is" { expect sharp_spots("k") == "0,0 0,1 1,0 1,1" }

test "the squares of a checkered flag meet in a point" {
  expect sharp_spots("kk__ kk__ __kk __kk") == "2,2"
}

const two_boxes = "kkk___ kkk___ kkk___ ___rrr ___rrr ___rrr"

test "a box keeps the corner that another box or a spark touches" {
  expect sharp_spots(two_boxes) == "0,0 0,3 3,0 3,3 3,6 6,3 6,6"
  expect sharp_spots("kkk_ kkk_ kkk_ ___r") == "0,0 0,3 3,0 3,3"
}

// The finish at a grid point, and whether it's a close call.
fn call_at(rows: Str, x: Int, y: Int, overrides: Str = "") -> (Finish, Bool) {
  corners = planned(rows, overrides).corners
  spot = Spot.at(Point(x, y))
  (corners.finish(spot), corners.close_calls.has(spot))
}

test "of two corners that touch, the one that's more surely sharp decides" {
  // Each box has a width, a height and the call that it gets alone. The sharpest is first.
  boxes = [
    (3, 3, (Finish.sharp, false)),
    (4, 2, (Finish.sharp, true)),
    (3, 2, (Finish.round, true)),
    (2, 2, (Finish.round, false)),
  ]
  (upper, lower) = (each(0..4), each(0..4))
  ((x, y, _), (width, height, _)) = (boxes[upper], boxes[lower])
  rows = "{"k".repeat(x)}{"_".repeat(width)} ".repeat(y)
    + "{"_".repeat(x)}{"r".repeat(width)} ".repeat(height)
  expect call_at(rows, x, y) == boxes[min(upper, lower)].2
}

test "corners that touch can be overruled, and so can the link between them" {
  expect call_at(two_boxes, 3, 3, "corner 3,3 round") == (:round, false)
  expect call_at(two_boxes, 3, 3, "link 3,3 /") == (:sharp, false)
  expect call_at(two_boxes, 3, 3, `link 3,3 \`) == (:round, true)
}

test "among shades of one color, an equal pair is background too" {
  plan = planned("aaa.. aaa.. aaa.. ...b. .....", colors: ". #fff\na #f4f4f4\nb #eee")
  expect plan.corners.finish(Spot.at(Point(3, 3))) == :sharp
}

test "a box on graded shades keeps the corners that sparks touch, on both sides" {
  rows = "wwwwwwwww ww.www.ww wrwvwvwrw wwkkkkkww wwkkkkkww wwkkkkkww wwwwwwwww"
  expect call_at(rows, each(2, 7), 3) == (:sharp, false)
}

test "the inside of an outline that cuts a corner is round, even if one side of it is thick" {
  rows = each("rrrk_ rrrk_ rrrk_ kkk__", "rrrkk rrrkk rrrkk kkk__", "rrrk rrrk rrrk kkk_ kkk_")
  expect call_at(rows, 3, 3) == (:round, true)
}

test "a corner that's cut by a link isn't a close call if a side is shorter than 3" {
  expect call_at("rrrrk_ rrrrk_ kkkk__", 4, 2) == (:round, false)
  expect call_at("rrk_ rrk_ rrk_ kk__", 2, 3) == (:round, false)
}

test "the corners beside a crossing's link are round" {
  expect call_at("kkk_ kkk_ kkk_ ___k", 3, 3) == (:round, false)
  expect call_at("kkk_ kkk_ kkk_ ___k", 3, 3, "link 3,3 /") == (:round, true)
  expect call_at(two_boxes.replace("r", "k"), 3, 3, "link 3,3 /") == (:round, true)
}

test "a box keeps all four corners, whatever lies diagonally beyond them" (scene: BoxScene) {
  corners = planned(scene.rows()).corners
  for point in scene.corners() {
    expect corners.finish(Spot.at(point)) == :sharp
    expect not corners.close_calls.has(Spot.at(point))
  }
}

test "a shadowed box's corner can be overruled, and one that an outline cuts is a close call" {
  shadowed = "rrrr_ rrrrk rrrrk rrrrk _kkkk"
  expect call_at(shadowed, 4, 0) == (:sharp, false)
  expect call_at(shadowed, 4, 0, "corner 4,0 round") == (:round, false)
  expect call_at("rrrr_ rrrrk rrrrk rrrrk _kkk_", 4, 4) == (:round, true)
}

test "the end of a stripe is square, unless it's overruled or given a link" {
  expect call_at(thin_striped_flag, 2, 3, each("", "link 2,3 none", "corner 2,2 round"))
    == (:sharp, false)
  expect call_at(thin_striped_flag, 2, 3, each("corner 2,3 round", `link 2,3 \`, "link 2,3 /"))
    == (:round, false)
  expect call_at(thin_striped_flag, 2, each(2, 4), "link 2,3 /") == (:sharp, false)
}

test "lettering is sharp under the bar of a T, and its ends stay round" {
  tee = "kkk .k. .k. .k. .k."
  expect planned(tee, colors: ". white clear\nk black").corners.sharp.is_empty()

  corners = planned(tee, colors: ". white clear\nk black lettering").corners
  expect labels(corners.sharp.keys()) == "1,1 2,1"
  expect corners.close_calls.is_empty()
}

test "lettering settles a close call inside it, and not one outside it" {
  rows = "kkkkk k...k k...k kkkkk"
  expect labels(planned(rows, colors: ". white clear\nk black").corners.close_calls.keys())
    == "1,1 1,3 4,1 4,3"
  expect planned(rows, colors: ". white clear\nk black lettering").corners.close_calls.is_empty()
  expect planned("kkk kkk", colors: ". white clear\nk black lettering").corners.close_calls.size
    == 4
}

test "on the same borders, lettering changes a call only where it has three pixels of four" (
  trial: Trial,
) {
  plan = Trial { ..trial, has_lettering: true }.plan()
  sprite = plan.sprite
  plain = Sprite(sprite.palette, sprite.pixels)
  expect plan.links == Links(plain, trial.tolerance, plan.overrides)

  boxes = Boxes(plain, trial.tolerance)
  var expected =
    Corners(plain, trial.tolerance, boxes, plan.junctions, plan.borders, plan.overrides)
  for y in 1..sprite.height() {
    for x in 1..sprite.width() {
      four = sprite.pixels.rows[y - 1][x - 1..x + 1] + sprite.pixels.rows[y][x - 1..x + 1]
      if sprite.lettering.any(letter => four.count(ink => ink == letter) == 3) {
        spot = Spot.at(Point(x, y))
        _ = expected.close_calls.swap_remove(spot)
        if plan.overrides.corners.get(spot) != :round { _ = expected.sharp.add(spot) }
      }
    }
  }

  expect plan.boxes == boxes and plan.corners == expected
}
