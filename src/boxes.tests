import random
import ./grid { Grid }
import ./samples { CrowdedScene, StripedScene, solid_boxes, typed, usual_tolerance }

fn Boxes.spots_where(self, is_wanted: fn(Rim) -> Bool) -> Set<Spot> {
  Set.of(@rims.keys().filter(spot => is_wanted(@rims[spot])))
}

fn Boxes.striped_rims(self) -> Set<Spot> { @spots_where(rim => rim.is_striped) }
fn Boxes.solid_corners(self) -> Set<Spot> { @spots_where(rim => rim.is_solid_corner) }

fn has_box(rows: Str) -> Bool {
  not Boxes(typed(rows), usual_tolerance).striped_rims().is_empty()
}

// Puts two pixels of white all around some rows.
fn in_the_open(rows: Str) -> Text {
  padded = rows.words().map(row => "..{row}..")
  blank = ".".repeat(padded[0].size)
  "{blank} {blank} {padded.join(" ")} {blank} {blank}"
}

test "a box is at least 3 by 3, and its stripes all run right across it or right down it" {
  expect has_box(in_the_open(each("rrr www bbb", "rwb rwb rwb", "kkk kkk kkk")))
  expect not has_box(
    in_the_open(
      each("rrr bbb", "rb rb rb", "rrr wwb bbb", "rrr rwb rwb", "rrr ... bbb", "rrr www bb.")
    )
  )
}

test "a box needs two pixels of background, which may be the clear ground beyond the grid" {
  expect not has_box("..... .rrr. .www. .bbb. .....")
  expect not has_box("k{in_the_open("rrr www bbb")[1..]}")
  expect has_box("rrr_ www_ bbb_")
}

// This tries a rectangle against the rule, a pixel at a time.
fn is_striped_box(sprite: Sprite, first: Point, last: Point) -> Bool {
  ground = sprite.ink_at(first.moved(-2, -2))
  var is_across = true, is_down = true
  for y in first.y - 2..last.y + 2 {
    for x in first.x - 2..last.x + 2 {
      ink = sprite.ink_at(Point(x, y))
      is_inside = first.x <= x < last.x and first.y <= y < last.y
      if is_inside == (ink == ground) { return false }
      if is_inside and x > first.x and ink != sprite.ink_at(Point(x - 1, y)) { is_across = false }
      if is_inside and y > first.y and ink != sprite.ink_at(Point(x, y - 1)) { is_down = false }
    }
  }

  is_across or is_down
}

type Flaws = Int where 0 <= it <= 2

test "just the striped boxes are found, and not those with a stray pixel" (
  scene: StripedScene,
  flaws: Flaws,
) {
  var rng = random.new(scene.seed)
  whole = scene.sprite()
  (width, height) = (whole.width(), whole.height())
  strays = List.filled_by(flaws, _ => Point(rng.below(width), rng.below(height)))
  sprite = Sprite(whole.palette, Grid.filled_by<Size>(width, height, pixel => {
    if strays.has(pixel) { rng.below(whole.palette.size) } else { whole.pixels.at(pixel) }
  }))

  var expected = Set<Point>()
  points = Grid.filled_by(width + 1, height + 1, _ => 0).points()
  for first in points {
    for last in points.filter(last => last.x >= first.x + 3 and last.y >= first.y + 3) {
      if not is_striped_box(sprite, first, last) { continue }
      expected.extend(
        points.filter(
          point => first.x <= point.x <= last.x
            and first.y <= point.y <= last.y
            and ([first.x, last.x].has(point.x) or [first.y, last.y].has(point.y))
        )
      )
    }
  }

  expect Boxes(sprite, scene.tolerance).striped_rims() == Set.of(expected.map(Spot.at))
}

test "a solid box is at least 3 by 3, and nothing similar touches it, even diagonally" {
  expect Boxes(typed(each("rrrk rrrb rrr. k.bk", "rrr_ rrr_ rrr_")), usual_tolerance)
      .solid_corners().size
    == 4
  rows = each("rrr_ rrr_", "rrr_ rkr_ rrr_", "rrr_ rrrs rrr_", "rrr_ rrr_ rrr_ ___s")
  expect Boxes(typed(rows), usual_tolerance).solid_corners().is_empty()
}

test "just the solid boxes are found" (scene: CrowdedScene) {
  (sprite, tolerance) = (scene.plan().sprite, scene.trial.tolerance)
  var expected = Set<Point>()
  for (first, last) in solid_boxes(sprite, tolerance) {
    expected.extend([first, Point(first.x, last.y), Point(last.x, first.y), last])
  }

  expect Boxes(sprite, tolerance).solid_corners() == Set.of(expected.map(Spot.at))
}
