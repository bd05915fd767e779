// A piece of pixel art.
import ./grid { Grid, Point }

pub data Rgb { red: u8, green: u8, blue: u8 }

// An entry in the palette. A clear ink is left unpainted in an SVG. It still has a color, so that a
// PPM, which can't be transparent, needs none from outside the palette.
pub data Ink { color: Rgb, is_clear: Bool = false }

// A position in the palette.
pub type InkId = Size

pub data Sprite { palette: List<Ink>, pixels: Grid<InkId> }

pub fn Sprite.width(self) -> Size { @pixels.width }
pub fn Sprite.height(self) -> Size { @pixels.height() }
pub fn Sprite.color_at(self, pixel: Point) -> Rgb { @palette[@pixels.at(pixel)].color }
