// A banner, as it was typed.
import ./sprite { Rgb }

pub type Hundredths = Decimal(2)
pub type Length = Hundredths where 0 <= it <= 2000

pub table Unit | word: Str | hundredths_per_inch: Int {
  centimeter   | "cm"      | 254
  inch         | "in"      | 100
}

// The dots to an inch.
pub type Dpi = Int where 1 <= it <= 1200

// Rounds to the nearest dot, and a half up.
pub fn Unit.to_dots(self, length: Length, dpi: Dpi) -> Size {
  (2 * length.units * dpi + @hundredths_per_inch) / (2 * @hundredths_per_inch)
}

// The printed size.
pub data Paper { width: Length, height: Length, margin: Length, unit: Unit }

// How many times as large a sprite's pixels are as the banner's.
pub type Zoom = Size where it >= 1

// A sprite's file, as a row lists it.
pub data Entry { line: Int, name: Text, zoom: Zoom = 1, is_mirrored: Bool = false }

// The marks in the corners. The inset is how far a mark's center is from the two nearest edges.
pub data Grommets { inset: Length, width: Length, color: Rgb }

// The gap is in pixels.
pub data Banner {
  paper: Paper,
  background: Rgb,
  gap: Size,
  grommets: Grommets? = none,
  rows: List<List<Entry>>,
}

expect Unit.centimeter.to_dots(200, 100) == 7874
expect Unit.centimeter.to_dots(1.26, 1) == 0 and Unit.centimeter.to_dots(1.27, 1) == 1
expect Unit.inch.to_dots(0.49, 1) == 0 and Unit.inch.to_dots(2.5, 1) == 3
expect Unit.inch.to_dots(2000, 1200) == 2_400_000
