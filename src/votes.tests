import random
import ./samples { Doodle, inner_points, typed }

test "a thin line outvotes the background that it crosses" {
  sprite = typed("k... .k.. ..k. ...k")
  likeness = Likeness { sprite, tolerance: 0 }
  expect likeness.evidence(Point(2, 2), :falling)
    == Evidence { curve_length: 3, patch_size: 4, has_loose_end: false }
  expect likeness.evidence(Point(2, 2), :rising)
    == Evidence { curve_length: 1, patch_size: 12, has_loose_end: false }
  expect likeness.votes(Point(2, 2)) == Votes { falling: 2 + 8, rising: 0 }
  expect likeness.votes(Point(1, 1)) == Votes { falling: 2 + 8 + 5, rising: 0 }
}

test "the longer of two lines wins, even where they look the same up close" {
  sprite = typed("""
    k.........
    .k......b.
    ..k....b..
    ...k..b...
    ....kb....
    ....bk....
    ...b..k...
    ..b....k..
    .b......k.
    .........k
    """)
  expect Likeness { sprite, tolerance: 0 }.votes(Point(5, 5)) == Votes { falling: 2, rising: 0 }
}

test "a closed curve is followed only once around" {
  sprite = typed(".k. k.k .k.")
  expect Likeness { sprite, tolerance: 0 }.curve_length(Point(1, 0), Point(0, 1)) == 4
}

// A slow model. It gathers a curve's links into a set, 32 times adding those that carry on from a
// pixel with just two. A link is kept as both of its directions.
fn links_on_curve(likeness: Likeness, a: Point, b: Point) -> Int {
  var links = Set.of([(a, b), (b, a)])
  for _ in 0..32 {
    for (pixel, _) in links.keys() {
      linked = pixel.neighbors().filter(neighbor => likeness.joins(pixel, neighbor))
      if linked.size != 2 { continue }
      for other in linked { links.extend([(pixel, other), (other, pixel)]) }
    }
  }

  links.size / 2
}

fn expect_curve_measured(likeness: Likeness, point: Point) {
  for diagonal in Diagonal.all {
    (a, b) = diagonal.pixels(point)
    if likeness.joins(a, b) {
      expect likeness.evidence(point, diagonal).curve_length == links_on_curve(likeness, a, b)
    }
  }
}

test "a curve is as long as the number of its links" (doodle: Doodle, tolerance: Tolerance) {
  sprite = doodle.sprite()
  for point in inner_points(sprite) { expect_curve_measured(Likeness { sprite, tolerance }, point) }
}

// A ring has four links for each pixel of its radius, so the largest can't be seen all at once.
type Radius = Int where 1 <= it <= 18
type FlawCount = Int where 0 <= it <= 3

test "each link of a ring counts once, whether it's whole, cut or branched" (
  radius: Radius,
  flaws: FlawCount,
  seed: u32,
) {
  (side, middle) = (2 * radius + 3, radius + 1)
  var rng = random.new(seed), letters = List.filled(side, List.filled(side, "."))
  ring = List
    .filled_by(side * side, index => Point(index % side, index / side))
    .filter(pixel => (pixel.x - middle).abs() + (pixel.y - middle).abs() == radius)
  for pixel in ring { letters[pixel.y][pixel.x] = "k" }
  for _ in 0..flaws {
    flaw = ring[rng.below(ring.size)].moved(rng.below(3) - 1, rng.below(3) - 1)
    letters[flaw.y][flaw.x] = if ring.has(flaw) { "." } else { "k" }
  }

  sprite = typed(letters.map(row => row.join("")).join(" "))
  expect_curve_measured(Likeness { sprite, tolerance: 0 }, ring[rng.below(ring.size)])
}
