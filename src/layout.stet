// Works out where each sprite goes on a banner, and how large it is.
import ./banner { Dpi, Paper, Zoom }
import ./shapes { Shape }
import ./sprite { Sprite }
import ./style { Scale, max_scale }

// A banner's size, in dots.
pub data Sheet { width: Size, height: Size, margin: Size }

pub fn Sheet.new(paper: Paper, dpi: Dpi) -> Sheet {
  Sheet {
    width: paper.unit.to_dots(paper.width, dpi),
    height: paper.unit.to_dots(paper.height, dpi),
    margin: paper.unit.to_dots(paper.margin, dpi),
  }
}

fn Sheet.room_across(self) -> Int { @width - 2 * @margin }
fn Sheet.room_down(self) -> Int { @height - 2 * @margin }

// A sprite that's ready to draw. Its shapes are made first, so the banner can't change its calls.
pub data Artwork { sprite: Sprite, shapes: List<Shape> }

// A sprite in a row.
pub data Figure { artwork: Frozen<Artwork>, zoom: Zoom = 1, is_mirrored: Bool = false }

// These are in the banner's pixels.
fn Figure.width(self) -> Size { @artwork.sprite.width() * @zoom }
fn Figure.height(self) -> Size { @artwork.sprite.height() * @zoom }

fn height_of(row: [Figure]) -> Size {
  row.map(figure => figure.height()).max() else panic("a row has a sprite")
}

// A figure's place, in dots from the banner's top left corner.
pub data Placement { figure: Figure, left: Size, top: Size, scale: Scale }

pub fn Placement.width(self) -> Size { @figure.artwork.sprite.width() * @scale }
pub fn Placement.height(self) -> Size { @figure.artwork.sprite.height() * @scale }
pub fn Placement.bottom(self) -> Int { @top + @height() }

// The pixels that some lengths take up, end to end. The gap has no limit, so an Int may not do.
fn extent(lengths: [Size], gap: Size) -> i128 { i128(gap) * (lengths.size - 1) + lengths.sum() }

// The most dots that a pixel can have, for some lengths to fit in `room`. It's below 1 if none do.
fn most_dots(lengths: [Size], gap: Size, room: Int) -> Int { Int(room / extent(lengths, gap)) }

// The dots across the largest pixel at which everything fits.
fn largest_pixel(sheet: Sheet, gap: Size, rows: [List<Figure>]) -> Scale? {
  var pixel = max_scale
  for row in rows {
    for figure in row { pixel = min(pixel, max_scale / figure.zoom) }
  }

  if pixel == 0 { return none }  // A zoom that large could overflow a figure's width.
  for row in rows {
    pixel = min(pixel, most_dots(row.map(figure => figure.width()), gap, sheet.room_across()))
  }

  Scale.of(min(pixel, most_dots(rows.map(height_of), gap, sheet.room_down())))
}

// The dot at which each length starts, when they're centered in `room`. An odd dot is left at the
// far end.
fn centered(lengths: [Size], gap: Size, pixel: Scale, room: Int) -> List<Int> {
  var starts = List<Int>(), start = (room - Int(extent(lengths, gap)) * pixel) / 2
  for index in 0..lengths.size {
    if index > 0 { start += (lengths[index - 1] + gap) * pixel }
    starts.push(start)
  }

  starts
}

// Stands a row's figures on the line that's `bottom` dots down.
fn place_row(sheet: Sheet, gap: Size, pixel: Scale, row: [Figure], bottom: Int) -> List<Placement> {
  lefts = centered(row.map(figure => figure.width()), gap, pixel, sheet.room_across())
  List.filled_by(row.size, index => Placement {
    figure: row[index],
    left: sheet.margin + lefts[index],
    top: bottom - row[index].height() * pixel,
    scale: row[index].zoom * pixel,
  })
}

pub type Layout { pub readonly sheet: Sheet, pub readonly rows: List<List<Placement>> }

// Even one dot to a pixel is too large.
pub data DoesNotFit {}

pub fn Layout.new(sheet: Sheet, gap: Size, rows: [List<Figure>]) -> Layout {
  pixel = largest_pixel(sheet, gap, rows) else fail DoesNotFit {}
  heights = rows.map(height_of)
  tops = centered(heights, gap, pixel, sheet.room_down())
  placed = List.filled_by(rows.size, index => {
    place_row(sheet, gap, pixel, rows[index], sheet.margin + tops[index] + heights[index] * pixel)
  })

  Layout { sheet, rows: placed }
}
