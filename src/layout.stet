// Works out where each sprite and mark goes on a banner, and how large it is.
import ./banner { Dpi, Paper, Zoom }
import ./grid { Point }
import ./marks { BadMarks, Mark, is_in_mark }
import ./shapes { Shape }
import ./sprite { Ink, Rgb, Sprite }
import ./style { Scale, Softening, max_scale }

// A banner's size, in dots.
pub data Sheet { width: Size, height: Size, margin: Size }

pub fn Sheet.new(paper: Paper, dpi: Dpi) -> Sheet {
  Sheet {
    width: paper.unit.to_dots(paper.width, dpi),
    height: paper.unit.to_dots(paper.height, dpi),
    margin: paper.unit.to_dots(paper.margin, dpi),
  }
}

fn Sheet.room_across(self) -> Int { @width - 2 * @margin }
fn Sheet.room_down(self) -> Int { @height - 2 * @margin }

// A sprite that's ready to draw. Its shapes are made first, so the banner can't change its calls.
pub data Artwork { sprite: Sprite, shapes: List<Shape> }

// A sprite in a row.
pub data Figure { artwork: Frozen<Artwork>, zoom: Zoom = 1, is_mirrored: Bool = false }

// These are in the banner's pixels.
fn Figure.width(self) -> Size { @artwork.sprite.width() * @zoom }
fn Figure.height(self) -> Size { @artwork.sprite.height() * @zoom }

fn widths_of(row: [Figure]) -> List<Size> { row.map(figure => figure.width()) }

fn height_of(row: [Figure]) -> Size {
  claim every figure in row { figure.height() <= result }
  claim any figure in row { figure.height() == result }

  row.map(figure => figure.height()).max() else panic("a row has a sprite")
}

// A figure's place, in dots from the banner's top left corner.
pub data Placement { figure: Figure, left: Size, top: Size, scale: Scale }

pub fn Placement.width(self) -> Size { @figure.artwork.sprite.width() * @scale }
pub fn Placement.height(self) -> Size { @figure.artwork.sprite.height() * @scale }
pub fn Placement.bottom(self) -> Int { @top + @height() }

// Whether no dot of a sprite's grid belongs to a mark.
pub spec fn is_free_of(placed: Placement, mark: Mark) -> Bool {
  sprite = placed.figure.artwork.sprite
  every x in placed.left..placed.left + sprite.width() * placed.scale {
    every y in placed.top..placed.top + sprite.height() * placed.scale {
      not is_in_mark(mark, x, y)
    }
  }
}

fn Placement.is_under(self, mark: Mark) -> Bool {
  claim result or is_free_of(self, mark)

  mark.enters(Point(@left, @top), Point(@left + @width(), @bottom()))
}

// The pixels that some lengths take up, end to end. The gap has no limit, so an Int may not do.
fn extent(lengths: [Size], gap: Size) -> i128 { i128(gap) * (lengths.size - 1) + lengths.sum() }

// Whether some lengths and the gaps between them fit in `room` dots.
spec fn fit(lengths: [Int], gap: Int, pixel: Int, room: Int) -> Bool {
  opaque
  (lengths.sum() + gap * (lengths.size - 1)) * pixel <= room
}

// The most dots that a pixel can have, for some lengths to fit in `room`. It's below 1 if none do.
fn most_dots(lengths: [Size], gap: Size, room: Int) -> Int {
  proved require lengths.size > 0
  claim every pixel: Scale { fit(lengths, gap, pixel, room) == (pixel <= result) }

  Int(room / extent(lengths, gap))
}

// Whether no sprite's scale passes 10,000.
spec fn allows(row: [Figure], pixel: Int) -> Bool {
  opaque
  every figure in row { figure.zoom * pixel <= 10_000 }
}

fn most_allowed(row: [Figure]) -> Size {
  claim every pixel: Scale { allows(row, pixel) == (pixel <= result) }

  max_scale / (row.map(figure => figure.zoom).max() else panic("a row has a sprite"))
}

// Whether everything fits inside the margins, and no sprite's scale passes 10,000.
spec fn all_fit(sheet: Sheet, gap: Int, rows: [List<Figure>], pixel: Int) -> Bool {
  rows.all(row => allows(row, pixel))
    and rows.all(row => fit(widths_of(row), gap, pixel, sheet.width - 2 * sheet.margin))
    and fit(rows.map(height_of), gap, pixel, sheet.height - 2 * sheet.margin)
}

// The dots across the largest pixel at which everything fits.
fn largest_pixel(sheet: Sheet, gap: Size, rows: [List<Figure>]) -> Scale? {
  require rows.size > 0 and every row in rows { row.size > 0 }
  claim if result is some(pixel) { all_fit(sheet, gap, rows, pixel) }
  claim every pixel: Scale {
    if all_fit(sheet, gap, rows, pixel) { result is some(largest) and pixel <= largest }
  }

  var pixel = max_scale
  for done, row in rows {
    invariant 0 <= pixel <= max_scale
    invariant every dots: Scale {
      rows[..done].all(earlier => allows(earlier, dots)) == (dots <= pixel)
    }

    pixel = min(pixel, most_allowed(row))
  }

  if pixel == 0 { return none }  // A zoom that large could overflow a figure's width.
  spec allowed = pixel
  for done, row in rows {
    invariant pixel <= allowed
    invariant every dots: Scale {
      (dots <= allowed
          and rows[..done].all(
            earlier => fit(widths_of(earlier), gap, dots, sheet.width - 2 * sheet.margin)
          ))
        == (dots <= pixel)
    }

    pixel = min(pixel, most_dots(widths_of(row), gap, sheet.room_across()))
  }

  Scale.of(min(pixel, most_dots(rows.map(height_of), gap, sheet.room_down())))
}

// The dot at which each length starts, when they're centered in `room`. An odd dot is left at the
// far end.
fn centered(lengths: [Size], gap: Size, pixel: Scale, room: Int) -> List<Int> {
  proved require fit(lengths, gap, pixel, room)
  claim result.size == lengths.size
  claim every index, start in result { 0 <= start and start + lengths[index] * pixel <= room }
  claim every second in 0..result.size {
    every first in 0..second { result[first] + lengths[first] * pixel <= result[second] }
  }

  var starts = List<Int>(), start = (room - Int(extent(lengths, gap)) * pixel) / 2
  spec first_start = start
  for index in 0..lengths.size {
    invariant starts.size == index
    invariant start
      == first_start
        + if index == 0 { 0 } else { (lengths[..index - 1].sum() + gap * (index - 1)) * pixel }
    invariant index == 0 or starts[index - 1] == start
    invariant every second in 0..index {
      every first in 0..second { starts[first] + lengths[first] * pixel <= starts[second] }
    }

    if index > 0 { start += (lengths[index - 1] + gap) * pixel }
    starts.push(start)
  }

  starts
}

// Whether each sprite is wholly to the left of those after it.
pub spec fn are_side_by_side(row: [Placement]) -> Bool {
  every second in 0..row.size {
    every first in 0..second { row[first].left + row[first].width() <= row[second].left }
  }
}

// Stands a row's figures on the line that's `bottom` dots down.
fn place_row(sheet: Sheet, gap: Size, pixel: Scale, row: [Figure], bottom: Int) -> List<Placement> {
  proved require fit(widths_of(row), gap, pixel, sheet.room_across())
  claim result.size == row.size and are_side_by_side(result)
  claim every index, placed in result {
    identical(placed.figure, row[index])
      and placed.scale == row[index].zoom * pixel
      and placed.top == bottom - row[index].height() * pixel
      and placed.bottom() == bottom
      and sheet.margin <= placed.left
      and placed.left + placed.width() <= sheet.width - sheet.margin
  }

  lefts = centered(widths_of(row), gap, pixel, sheet.room_across())
  List.filled_by(row.size, index => Placement {
    figure: row[index],
    left: sheet.margin + lefts[index],
    top: bottom - row[index].height() * pixel,
    scale: row[index].zoom * pixel,
  })
}

pub type Layout {
  pub readonly sheet: Sheet,
  pub readonly rows: List<List<Placement>>,
  pub readonly marks: List<Mark> = [],
}
  // Each sprite stays inside the margins.
  claim every row in @rows {
    every placed in row {
      @sheet.margin <= placed.left
        and placed.left + placed.width() <= @sheet.width - @sheet.margin
        and @sheet.margin <= placed.top
        and placed.bottom() <= @sheet.height - @sheet.margin
    }
  }

  // No two overlap, in one row or in different ones.
  claim every row in @rows { are_side_by_side(row) }
  claim every second in 0..@rows.size {
    every first in 0..second {
      every upper in @rows[first] {
        every lower in @rows[second] { upper.bottom() <= lower.top }
      }
    }
  }

  // No mark covers any part of a sprite.
  claim every row in @rows {
    every placed in row {
      every mark in @marks { is_free_of(placed, mark) }
    }
  }

// Even one dot to a pixel is too large.
pub data DoesNotFit {}

pub fn Layout.new(sheet: Sheet, gap: Size, rows: [List<Figure>]) -> Layout {
  require rows.size > 0 and every row in rows { row.size > 0 }

  // Each sprite is placed if they all fit, in the order that it was listed.
  claim succeeds == (largest_pixel(sheet, gap, rows) is not none)
  claim if succeeds and largest_pixel(sheet, gap, rows) is some(pixel) {
    every row in result.rows {
      every placed in row { placed.scale == placed.figure.zoom * pixel }
    }
  }

  claim if succeeds {
    result.sheet == sheet and result.rows.size == rows.size and every y, row in result.rows {
      row.size == rows[y].size and every x, placed in row { identical(placed.figure, rows[y][x]) }
    }
  }

  pixel = largest_pixel(sheet, gap, rows) else fail DoesNotFit {}
  heights = rows.map(height_of)
  tops = centered(heights, gap, pixel, sheet.room_down())
  placed = List.filled_by(rows.size, index => {
    place_row(sheet, gap, pixel, rows[index], sheet.margin + tops[index] + heights[index] * pixel)
  })

  Layout { sheet, rows: placed }
}

// Puts a mark in each corner, with its center `inset` dots from the two nearest edges. Only the
// first thing that's wrong is reported, so the order of the refusals matters.
pub fn Layout.mark_corners(
  edit self,
  inset: Size,
  width: Size,
  color: Rgb,
  background: Rgb,
  softening: Softening,
) {
  // Asking for marks never moves or resizes a sprite.
  claim identical(@rows, old @rows) and @sheet == old @sheet

  claim if succeeds {
    @marks.size == 4 and every corner, mark in @marks {
      mark.center.x == (if corner % 2 == 0 { inset } else { @sheet.width - inset })
        and mark.center.y == (if corner < 2 { inset } else { @sheet.height - inset })
        and mark.width == width
        and mark.color == color
    }
  }

  // With softening off, the marks bring in no new color, and no other color is refused.
  claim if succeeds and softening is :off { color == background or @has_solid_ink(color) }
  claim if fails BadMarks.new_color {
    softening is :off and color != background and not @has_solid_ink(color)
  }

  // Apart from that, marks that stay in their own quarters are refused only if they're too narrow,
  // or on a sprite.
  claim (succeeds or fails BadMarks.on_sprite or fails BadMarks.new_color)
    == (width >= 2
      and 2 * inset - width >= 0
      and 2 * inset + width <= @sheet.width
      and 2 * inset + width <= @sheet.height)

  if width < 2 { fail BadMarks.too_narrow }
  if width > 2 * inset { fail BadMarks.past_edge }
  if 2 * inset + width > min(@sheet.width, @sheet.height) { fail BadMarks.past_middle }

  (right, bottom) = (@sheet.width - inset, @sheet.height - inset)
  centers = [Point(inset, inset), Point(right, inset), Point(inset, bottom), Point(right, bottom)]
  marks = centers.map(center => Mark { center, width, color })
  if @rows.any(row => row.any(placed => marks.any(mark => placed.is_under(mark)))) {
    fail BadMarks.on_sprite
  }

  is_new_color = color != background and not @has_solid_ink(color)
  if softening is :off and is_new_color { fail BadMarks.new_color }

  @marks = marks
}

// Whether any sprite's palette has this color, and not as a clear one.
pub fn Layout.has_solid_ink(self, color: Rgb) -> Bool {
  claim result == any row in @rows {
    any placed in row {
      any ink in placed.figure.artwork.sprite.palette { ink.color == color and not ink.is_clear }
    }
  }

  @rows.any(row => row.any(placed => placed.figure.artwork.sprite.palette.has(Ink { color })))
}
