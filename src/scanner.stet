// Finds which ink covers each sample in a row of a fine, even grid.
import ./arcs { units_per_pixel }
import ./shapes { Curve, Shape }
import ./sprite { InkId }

// A straight piece of an outline. It always runs downward, so the two inks that share it work out
// exactly the same crossings.
type Segment { ink: InkId, top_x: F64, top: F64, bottom_x: F64, bottom: F64 }

// The point that's `step / steps` of the way along. The sums are exact, so a curve gives the same
// points when it's reversed.
fn point_on(curve: Curve, step: Int, steps: Int) -> (F64, F64) {
  rest = steps - step
  var x = 0, y = 0
  for index, weight in [rest.pow(3), 3 * rest * rest * step, 3 * rest * step * step, step.pow(3)] {
    x += weight * curve[index].x
    y += weight * curve[index].y
  }

  (F64(x) / F64(steps.pow(3)), F64(y) / F64(steps.pow(3)))
}

// A band runs from one row of pixel centers to the next, and no curve leaves its band.
fn band_at(y: F64) -> Int {
  (y / F64(units_per_pixel) + 0.5).floor().to_int() else panic("a position is finite")
}

pub type Scanner {
  samples_per_pixel: Int,
  pub readonly samples_per_row: Size,
  curves_by_band: Map<Int, List<(InkId, Curve)>>,

  // The band that was scanned last, cut into segments.
  band: Int? = none,
  segments: List<Segment> = [],
}

pub fn Scanner.new(shapes: [Shape], width: Size, samples_per_pixel: Size) -> Scanner {
  var curves_by_band = Map<Int, List<(InkId, Curve)>>()
  for shape in shapes {
    for outline in shape.outlines {
      for curve in outline {
        middle = F64(curve.sum(point => point.y)) / 4.0
        curves_by_band.get_or_insert(band_at(middle), []).push((shape.ink, curve))
      }
    }
  }

  Scanner { samples_per_pixel, samples_per_row: width * samples_per_pixel, curves_by_band }
}

fn Scanner.segments_in(self, band: Int) -> List<Segment> {
  curves = @curves_by_band.get(band) else return []
  steps = @samples_per_pixel.isqrt() + 1  // This keeps a segment within a fraction of a sample.
  var segments = List<Segment>()
  for (ink, curve) in curves {
    for step in 0..steps {
      (a, b) = (point_on(curve, step, steps), point_on(curve, step + 1, steps))
      ((top_x, top), (bottom_x, bottom)) = if a.1 < b.1 { (a, b) } else { (b, a) }
      if top < bottom { segments.push(Segment { ink, top_x, top, bottom_x, bottom }) }
    }
  }

  segments
}

// The samples from `start` up to `end` have this ink.
pub data Span { ink: InkId, start: Int, end: Int }

// This is fastest when it's given the rows in order.
pub fn Scanner.spans(edit self, row: Int) -> List<Span> {
  spacing = F64(units_per_pixel) / F64(@samples_per_pixel)
  y = F64((2 * row + 1) * units_per_pixel) / F64(2 * @samples_per_pixel)
  if @band != band_at(y) {
    @band = band_at(y)
    @segments = @segments_in(band_at(y))
  }

  var crossings = List<(InkId, Int)>()
  for segment in @segments {
    if segment.top <= y < segment.bottom {
      fraction = (y - segment.top) / (segment.bottom - segment.top)
      x = segment.top_x + (segment.bottom_x - segment.top_x) * fraction

      // A curve may bulge a little past the grid's edge, and is cropped there.
      crossings.push((segment.ink, (x / spacing).round().to_int_clamped(0, @samples_per_row)))
    }
  }

  // The row goes in and out of each ink in turn.
  crossings.sort()
  crossings.chunks(2).map(pair => Span { ink: pair[0].0, start: pair[0].1, end: pair[1].1 })
}
