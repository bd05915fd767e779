import ./samples { Parade, artwork_of, planned }

fn block(width: Size, height: Size, zoom: Zoom = 1) -> Figure {
  Figure { artwork: artwork_of(planned("{"k".repeat(width)} ".repeat(height))), zoom }
}

// Each figure's left, top and scale, in reading order.
fn places(sheet: Sheet, gap: Size, rows: [List<Figure>]) -> List<(Int, Int, Int)> {
  Layout(sheet, gap, rows).rows
    .flat_map(row => row.map<(Int, Int, Int)>(placed => (placed.left, placed.top, placed.scale)))
}

fn square(side: Size, margin: Size = 0) -> Sheet { Sheet { width: side, height: side, margin } }

test "the width, the height and the margin are each rounded by themselves" {
  paper = Paper { width: 29.21, height: 20.32, margin: 1.27, unit: :centimeter }
  expect Sheet(paper, 1) == Sheet { width: 12, height: 8, margin: 1 }
}

test "a row stands on one line, and an odd dot goes to the right or below" {
  rows: List<List<Figure>> = [[block(1, 1, zoom: 2)], [block(1, 3), block(2, 2), block(1, 1)]]
  expect places(Sheet { width: 19, height: 17, margin: 2 }, 1, rows)
    == [(7, 2, 4), (3, 8, 2), (7, 10, 2), (13, 12, 2)]
}

test "no sprite's scale passes 10,000" {
  expect places(square(40_000), 0, [[block(1, 1)]]) == [(15_000, 15_000, 10_000)]
  expect places(square(40_000), 0, [[block(1, 1), block(1, 1, zoom: 3)]]).map(place => place.2)
    == [3333, 9999]
  expect places(square(40_000), 0, [[block(1, 1, zoom: 10_000)]]) == [(15_000, 15_000, 10_000)]
  expect places(square(40_000), 0, [
    [block(200, 1, zoom: each(10_001, Size.largest()))],
  ]) fails DoesNotFit {}
}

test "nothing fits unless there's a dot for each pixel inside the margins" {
  expect places(square(7, margin: 1), 1, [[block(2, 2), block(2, 2)]]) == [(1, 2, 1), (4, 2, 1)]
  expect places(square(6, margin: 1), 1, [[block(2, 2), block(2, 2)]]) fails DoesNotFit {}
  expect places(square(6, margin: 1), 1, [[block(2, 2)], [block(2, 2)]]) fails DoesNotFit {}
  expect places(each(square(0), square(6, margin: 3), square(6, margin: 9)), 0, [
    [block(1, 1)],
  ]) fails DoesNotFit {}
}

test "a huge gap matters only between sprites" {
  expect places(square(9), Size.largest(), [[block(1, 1)]]) == [(0, 0, 9)]
  expect places(square(9), Size.largest(), [List.filled(200, block(1, 1))]) fails DoesNotFit {}
}

// A slow model of README.md's rules for a banner. It returns none if the rows don't fit at this
// pixel.
fn model(sheet: Sheet, gap: Size, rows: [List<Figure>], pixel: Int) -> List<(Int, Int, Int)>? {
  var found = List<(Int, Int, Int)>(), line = -gap * pixel
  for row in rows {
    var right = -gap * pixel, tallest = 0, in_row = List<(Int, Int, Int)>()
    for figure in row {
      (sprite, scale) = (figure.artwork.sprite, figure.zoom * pixel)
      in_row.push((right + gap * pixel, -sprite.height() * scale, scale))
      right += gap * pixel + sprite.width() * scale
      tallest = max(tallest, sprite.height() * scale)
    }

    if right + 2 * sheet.margin > sheet.width { return none }
    line += gap * pixel + tallest
    for (x, y, scale) in in_row { found.push((x + (sheet.width - right) / 2, y + line, scale)) }
  }

  if line + 2 * sheet.margin > sheet.height { return none }
  found.map(((x, y, scale)) => (x, y + (sheet.height - line) / 2, scale))
}

test "matches a model that tries each size of pixel in turn" (
  parade: Parade,
  width: u8,
  height: u8,
) {
  (sheet, rows) = (Sheet { width, height, margin: parade.margin }, parade.figures())
  var pixel = 0
  while model(sheet, parade.gap, rows, pixel + 1) is not none { pixel += 1 }
  if pixel == 0 {
    expect places(sheet, parade.gap, rows) fails DoesNotFit {}
  } else {
    expect places(sheet, parade.gap, rows) == model(sheet, parade.gap, rows, pixel)
  }
}

test "no dot is in a margin, or in two sprites" (parade: Parade) {
  layout = parade.layout()
  sheet = layout.sheet
  var is_taken = List.filled(sheet.height, List.filled(sheet.width, false))
  for placed in layout.rows.flat_map(row => row) {
    expect sheet.margin <= placed.left
      and placed.left + placed.width() + sheet.margin <= sheet.width
    expect sheet.margin <= placed.top and placed.bottom() + sheet.margin <= sheet.height
    for edit row in is_taken[placed.top..placed.bottom()] {
      expect not row[placed.left..placed.left + placed.width()].has(true)
      for edit dot in row[placed.left..placed.left + placed.width()] { dot = true }
    }
  }
}

const black = Rgb { red: 0, green: 0, blue: 0 }

fn mark_centers(sheet: Sheet, rows: [List<Figure>], inset: Size, width: Size) -> List<Point> {
  var layout = Layout(sheet, 0, rows)
  layout.mark_corners(inset, width, black, background: black, softening: :on)
  layout.marks.map(mark => mark.center)
}

test "a mark is at least two dots wide, and may touch the edge but not pass it" {
  sheet = Sheet { width: 30, height: 21, margin: 8 }
  expect mark_centers(sheet, [[block(1, 1)]], 3, each(2..=6))
    == [Point(3, 3), Point(27, 3), Point(3, 18), Point(27, 18)]
  expect mark_centers(sheet, [[block(1, 1)]], 3, each(0, 1)) fails BadMarks.too_narrow
  expect mark_centers(sheet, [[block(1, 1)]], each(0, 3), 7) fails BadMarks.past_edge
}

test "a mark may touch the middle but not pass it, across or down" {
  (width, height) = each((40, 11), (11, 40))
  sheet = Sheet { width, height, margin: 0 }
  expect mark_centers(sheet, [[block(1, 1)]], 4, 3).size == 4
  expect mark_centers(sheet, [[block(1, 1)]], each(4, 50), 4) fails BadMarks.past_middle
}

test "a mark may touch a sprite's side or corner, but not overlap it" {
  wide = Sheet { width: 30, height: 20, margin: 0 }
  expect mark_centers(wide, [[block(1, 1)]], 3, 4).size == 4
  expect mark_centers(wide, [[block(1, 1)]], each(3, 7), 5) fails BadMarks.on_sprite

  // The sprite's corner is 4 dots across and 3 down from the mark's center.
  framed = Sheet { width: 32, height: 30, margin: 9 }
  expect mark_centers(framed, [[block(1, 1)]], 6, 10).size == 4
  expect mark_centers(framed, [[block(1, 1)]], 6, 11) fails BadMarks.on_sprite
}

test "a mark can't overlap a sprite in any row, even where it's clear" {
  wide = Figure { artwork: artwork_of(planned(each("kkk", "_k_"))) }
  var rows: List<List<Figure>> = [[block(1, 2)], [wide]]
  if each(false, true) { rows.reverse() }
  expect mark_centers(square(30), rows, 5, 2) fails BadMarks.on_sprite
}

test "marks in a color that's refused aren't placed" {
  var layout = Layout(square(30, margin: 10), 0, [[block(1, 1)]])
  green = Rgb { red: 0, green: 128, blue: 0 }
  expect layout.mark_corners(
    3,
    4,
    green,
    background: black,
    softening: :off,
  ) fails BadMarks.new_color
  expect layout.marks.is_empty()
}
