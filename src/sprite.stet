// A piece of pixel art.
import ./grid { Grid, Point }

pub data Rgb { red: u8, green: u8, blue: u8 }

pub fn Rgb.hex(self) -> Text { "#{@red.hex(2)}{@green.hex(2)}{@blue.hex(2)}" }
pub fn Rgb.is_dark(self) -> Bool { @brightness() < 128_000 }

// This runs from 0 to 255,000.
pub fn Rgb.brightness(self) -> Int { 299 * Int(@red) + 587 * Int(@green) + 114 * Int(@blue) }

// An entry in the palette. A clear ink is left unpainted in an SVG. It still has a color, so that a
// PPM, which can't be transparent, needs none from outside the palette.
pub data Ink { color: Rgb, is_clear: Bool = false }

// A position in the palette.
pub type InkId = Size

pub type Sprite {
  pub readonly palette: List<Ink>,
  pub readonly pixels: Grid<InkId>,
  pub readonly surround: InkId?,
  pub readonly lettering: Set<InkId>,  // the inks that letters are typed in
}
  claim if @surround is some(ink) { ink < @palette.size and @palette[ink].is_clear }

// If the palette has a clear ink, that carries on beyond the grid, so a character that touches the
// grid's edge is rounded there too. Otherwise the picture ends in a straight frame.
pub fn Sprite.new(
  take palette: List<Ink>,
  take pixels: Grid<InkId>,
  take lettering: Set<InkId> = Set(),
) -> Sprite {
  surround: InkId? = palette.find_where(ink => ink.is_clear)
  Sprite { palette, pixels, surround, lettering }
}

pub fn Sprite.width(self) -> Size { @pixels.width }
pub fn Sprite.height(self) -> Size { @pixels.height() }
pub fn Sprite.has_frame(self) -> Bool { @surround is none }
pub fn Sprite.color_at(self, pixel: Point) -> Rgb { @palette[@pixels.at(pixel)].color }

// Takes any pixel, and returns none for one that's beyond the frame.
pub fn Sprite.ink_at(self, pixel: Point) -> InkId? {
  if @pixels.has(pixel) { @pixels.at(pixel) } else { @surround }
}

// How far apart two similar colors may be, as a percentage of the way from black to white.
pub type Tolerance = Int where 0 <= it <= 100

const black_to_white = 9 * 255 * 255
const silhouette = 10 * black_to_white  // Where the paint ends stands out more than any two colors.

// The square of the distance between two inks, with channels weighted roughly as the eye does.
fn Ink.contrast(self, other: Ink) -> Int {
  if @is_clear != other.is_clear { return silhouette }
  red = Int(@color.red) - other.color.red
  green = Int(@color.green) - other.color.green
  blue = Int(@color.blue) - other.color.blue
  2 * red * red + 4 * green * green + 3 * blue * blue
}

pub fn Sprite.contrast(self, first: Point, second: Point) -> Int {
  match (@ink_at(first), @ink_at(second)) {
    (some(a), some(b)) => @palette[a].contrast(@palette[b])
    (none, none) => 0
    else => silhouette
  }
}

fn is_within(contrast: Int, tolerance: Tolerance) -> Bool {
  contrast * 100 * 100 <= black_to_white * tolerance * tolerance
}

pub fn Sprite.are_similar(self, first: Point, second: Point, tolerance: Tolerance) -> Bool {
  is_within(@contrast(first, second), tolerance)
}

expect Rgb { red: 1, green: 0xab, blue: 0x30 }.hex() == "#01ab30"

test "no tolerance means the same ink, and full tolerance means any color" (a: Ink, b: Ink) {
  expect is_within(a.contrast(a), 0)
  expect is_within(a.contrast(b), 0) == (a == b)
  expect is_within(a.contrast(b), 100) == (a.is_clear == b.is_clear)
}
