import ./plan { Plan }
import ./samples { Doodle, meddled_with, planned }
import ./shapes { shapes_of }
import ./sprite { Tolerance }

type Fineness = Int where 1 <= it <= 20

fn scanner_for(plan: Plan, samples_per_pixel: Size) -> Scanner {
  Scanner(shapes_of(plan), plan.sprite.width(), samples_per_pixel)
}

fn inks_at(spans: [Span], x: Int) -> List<InkId> {
  spans.filter(span => span.start <= x < span.end).map(span => span.ink)
}

test "a lone pixel is scanned as a disk" {
  var scanner = scanner_for(planned("k_"), 8)
  widths = List.filled_by(8, row => scanner.spans(row).sum(span => span.end - span.start))
  expect widths == [4, 6, 8, 8, 8, 8, 6, 4]
}

test "the inks fill a frame with no gaps and no overlaps" (doodle: Doodle, fineness: Fineness) {
  expect_tiling(doodle, fineness)
}

test "a border that ends on a bulging curve doesn't cut through it" {
  expect_tiling(Doodle { width: 6, height: 3, inks: 6, seed: 3 }, 10)
}

test "two borders that end on one curve don't cross each other" {
  expect_tiling(Doodle { width: 5, height: 5, inks: 5, seed: 1 }, 6)
  expect_tiling(Doodle { width: 9, height: 9, inks: 6, seed: each(19, 18069) }, 20)
  expect_tiling(Doodle { width: 9, height: 9, inks: 5, seed: 35043 }, 20)
}

fn expect_tiling(doodle: Doodle, fineness: Fineness) {
  expect_plan_tiles(planned(doodle.rows().replace("_", ".")), fineness)
}

fn expect_plan_tiles(plan: Plan, fineness: Fineness) {
  var scanner = scanner_for(plan, fineness)
  for y in 0..plan.sprite.height() * fineness {
    var covered = 0
    for span in scanner.spans(y).sorted_by(span => (span.start, span.end)) {
      expect span.start == covered
      covered = span.end
    }

    expect covered == plan.sprite.width() * fineness
  }
}

test "the shapes give each pixel's center, and a patch around it, its own ink" (doodle: Doodle) {
  expect_centers_kept(planned(doodle.rows()))
}

fn expect_centers_kept(plan: Plan) {
  var scanner = scanner_for(plan, 17)
  for pixel in plan.sprite.pixels.points() {
    ink = plan.sprite.pixels.at(pixel)
    expected: List<InkId> = if ink == plan.sprite.surround { [] } else { [ink] }
    for y in 7..=9 {
      spans = scanner.spans(17 * pixel.y + y)
      for x in 7..=9 { expect inks_at(spans, 17 * pixel.x + x) == expected }
    }
  }
}

test "no override or tolerance opens a gap or takes a center" (
  doodle: Doodle,
  tolerance: Tolerance,
) {
  plan = meddled_with(doodle.rows().replace("_", "."), tolerance, doodle.seed)
  expect_plan_tiles(plan, 20)
  expect_centers_kept(plan)
}
