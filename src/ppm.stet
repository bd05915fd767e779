// Draws the enlargement as a PPM, a row at a time, so that a banner needn't fit in memory.
import ./grid { Point }
import ./layout { Layout, Placement, are_side_by_side, is_free_of }
import ./marks { Mark, is_in_mark }
import ./scanner { Scanner }
import ./shapes { Shape }
import ./sprite { Rgb, Sprite }
import ./style { Scale, Softening, Style }

// A dot's color is the average of a square of samples, with this many along each side.
table samples_per_dot(softening: Softening) -> Size {
  :on  => 4
  :off => 1
}

// The color that each ink of a sprite is painted in, by its id. A PPM can't be transparent, so a
// lone sprite paints its clear inks too.
fn colors_alone(sprite: Sprite) -> List<Rgb> {
  claim result.size == sprite.palette.size
  claim every id, ink in sprite.palette { result[id] == ink.color }

  sprite.palette.map(ink => ink.color)
}

fn sample_row(sprite: Sprite, colors: [Rgb], edit scanner: Scanner, row: Int) -> List<Rgb> {
  claim every color in result { colors.has(color) }

  // With no surround, the shapes paint over the whole row.
  var samples = List.filled(scanner.samples_per_row, colors[sprite.surround else 0])
  for span in scanner.spans(row) {
    color = colors[span.ink]
    for edit sample in samples[span.start..span.end] { sample = color }
  }

  samples
}

fn softened_row(sprite: Sprite, colors: [Rgb], edit scanner: Scanner, y: Int) -> List<Rgb> {
  side = samples_per_dot(:on)
  rows = List.filled_by(side, index => sample_row(sprite, colors, edit scanner, side * y + index))
  List.filled_by(scanner.samples_per_row / side, x => {
    var red = 0, green = 0, blue = 0
    for row in rows {
      for color in row[side * x..side * (x + 1)] {
        red += color.red
        green += color.green
        blue += color.blue
      }
    }

    count = side * side
    Rgb { red: u8(red / count), green: u8(green / count), blue: u8(blue / count) }
  })
}

// Whether a row or a column of dots touches the center of its pixels. At an even scale, two do.
fn is_central(position: Size, scale: Scale) -> Bool {
  claim result == (2 * (position % scale) <= scale <= 2 * (position % scale + 1))

  position % scale == scale / 2 or position % scale == (scale - 1) / 2
}

// Whether a sprite's dot has its pixel's color, if it touches that pixel's center.
spec fn is_exact(sprite: Sprite, colors: [Rgb], scale: Scale, x: Int, y: Int, color: Rgb) -> Bool {
  opaque
  if not [x, y].all(at => 2 * (at % scale) <= scale <= 2 * (at % scale + 1)) { return true }
  sprite.pixels.rows.get(y / scale) is some(inks)
    and inks.get(x / scale) is some(id)
    and colors.get(id) == color
}

// The dots that are `y` down a sprite, whose inks are painted in `colors`.
fn dot_row(
  sprite: Sprite,
  colors: [Rgb],
  edit scanner: Scanner,
  style: Style,
  y: Size,
) -> List<Rgb> {
  claim result.size == sprite.width() * style.scale

  // Every dot that touches a pixel's center has that pixel's exact color.
  claim every x, color in result { is_exact(sprite, colors, style.scale, x, y, color) }

  // With softening off, no color is mixed.
  claim if style.softening is :off {
    every color in result { colors.has(color) }
  }

  drawn = match style.softening {
    :on => softened_row(sprite, colors, edit scanner, y)
    :off => sample_row(sprite, colors, edit scanner, y)
  }

  // No border comes near a center, but at a small scale a central dot is large enough to reach one.
  has_centers = is_central(y, style.scale)
  List.filled_by(sprite.width() * style.scale, x => {
    if has_centers and is_central(x, style.scale) {
      colors[sprite.pixels.at(Point(x / style.scale, y / style.scale))]
    } else {
      drawn[x]
    }
  })
}

fn encode(dots: [Rgb]) -> List<u8> {
  claim result.size == 3 * dots.size
  claim every x, dot in dots {
    result[3 * x] == dot.red and result[3 * x + 1] == dot.green and result[3 * x + 2] == dot.blue
  }

  var bytes = List<u8>()
  bytes.reserve(3 * dots.size)
  for dot in dots { bytes.extend([dot.red, dot.green, dot.blue]) }
  bytes
}

fn header(width: Size, height: Size) -> Text { "P6\n{width} {height}\n255\n" }

fn scanner_for(sprite: Sprite, shapes: [Shape], style: Style) -> Scanner {
  Scanner(shapes, sprite.width(), style.scale * samples_per_dot(style.softening))
}

pub fn write<E>(sprite: Sprite, shapes: [Shape], style: Style, add: fn([u8]) fails E) {
  var scanner = scanner_for(sprite, shapes, style)
  (colors, height) = (colors_alone(sprite), sprite.height() * style.scale)
  add(header(sprite.width() * style.scale, height))
  for y in 0..height { add(encode(dot_row(sprite, colors, edit scanner, style, y))) }
}

// What each ink should look like on a banner, whose background shows through a clear one.
spec fn shown_on(sprite: Sprite, background: Rgb) -> [Rgb] {
  sprite.palette.map(ink => if ink.is_clear { background } else { ink.color })
}

fn colors_on(sprite: Sprite, background: Rgb) -> List<Rgb> {
  claim result == shown_on(sprite, background)

  sprite.palette.map(ink => if ink.is_clear { background } else { ink.color })
}

spec fn covers(placed: Placement, x: Int, y: Int) -> Bool {
  sprite = placed.figure.artwork.sprite
  0 <= x - placed.left < sprite.width() * placed.scale
    and 0 <= y - placed.top < sprite.height() * placed.scale
}

// Whether a banner's dot has its pixel's color, if it touches the center of one of a sprite's
// pixels.
spec fn keeps_center(placed: Placement, background: Rgb, x: Int, y: Int, color: Rgb) -> Bool {
  sprite = placed.figure.artwork.sprite
  across = if placed.figure.is_mirrored {
    placed.left + sprite.width() * placed.scale - 1 - x
  } else {
    x - placed.left
  }

  not covers(placed, x, y)
    or is_exact(sprite, shown_on(sprite, background), placed.scale, across, y - placed.top, color)
}

// Whether a dot shows a mark that it belongs to, or the background if there's none.
spec fn is_backdrop(background: Rgb, marks: [Mark], x: Int, y: Int, color: Rgb) -> Bool {
  (any mark in marks { is_in_mark(mark, x, y) and color == mark.color })
    or (color == background and every mark in marks { not is_in_mark(mark, x, y) })
}

// The dots that are `y` down a banner, without its sprites. Marks are never softened.
fn backdrop_row(width: Size, background: Rgb, marks: [Mark], y: Size) -> List<Rgb> {
  claim result.size == width
  claim every x, color in result { is_backdrop(background, marks, x, y, color) }

  var dots = List.filled(width, background)
  for mark in marks {
    if not mark.crosses_row(y) { continue }
    for x in mark.center.x - mark.reach()..mark.center.x + mark.reach() {
      if mark.has_dot(x, y) { dots[x] = mark.color }
    }
  }

  dots
}

// The dots that are `y` down a banner, where only the sprites of `row` may be. Each has a scanner.
fn banner_row(
  width: Size,
  background: Rgb,
  marks: [Mark],
  row: [Placement],
  edit scanners: List<Scanner>,
  softening: Softening,
  y: Size,
) -> List<Rgb> {
  proved require are_side_by_side(row)
  proved require every placed in row {
    every mark in marks { is_free_of(placed, mark) }
  }

  claim result.size == width
  claim every placed in row {
    every x, color in result { keeps_center(placed, background, x, y, color) }
  }

  // The background and the marks fill the rest.
  claim every x, color in result {
    is_backdrop(background, marks, x, y, color) or any placed in row { covers(placed, x, y) }
  }

  // With softening off, no color is mixed or comes from a clear ink.
  claim if softening is :off {
    every color in result {
      color == background or (any mark in marks { color == mark.color }) or any placed in row {
        shown_on(placed.figure.artwork.sprite, background).has(color)
      }
    }
  }

  var dots = backdrop_row(width, background, marks, y)
  for index, placed in row {
    if not (placed.top <= y < placed.bottom()) { continue }
    (sprite, style) = (placed.figure.artwork.sprite, Style { scale: placed.scale, softening })
    colors = colors_on(sprite, background)
    var drawn = dot_row(sprite, colors, edit scanners[index], style, y - placed.top)
    if placed.figure.is_mirrored { drawn.reverse() }
    for x, color in drawn { dots[placed.left + x] = color }
  }

  dots
}

// Whether the dots that are `y` down a banner are all background.
fn is_blank(marks: [Mark], row: [Placement], y: Size) -> Bool {
  claim if result {
    every x: Int {
      (every mark in marks { not is_in_mark(mark, x, y) })
        and every placed in row { not covers(placed, x, y) }
    }
  }

  not (row.any(placed => placed.top <= y < placed.bottom())
    or marks.any(mark => mark.crosses_row(y)))
}

pub fn write_banner<E>(
  layout: Layout,
  background: Rgb,
  softening: Softening,
  add: fn([u8]) fails E,
) {
  (width, height) = (layout.sheet.width, layout.sheet.height)
  add(header(width, height))

  // Much of a banner is often blank, and it's far quicker to encode such a row only once.
  blank = encode(List.filled(width, background))
  var y: Size = 0
  for index, row in layout.rows {
    var scanners = row.map(placed => {
      artwork = placed.figure.artwork
      scanner_for(artwork.sprite, artwork.shapes, Style { scale: placed.scale, softening })
    })

    // Each row of sprites takes the space above it, and the last takes what's below it too.
    end = if index == layout.rows.size - 1 { height } else { row[0].bottom() }
    while y < end {
      if is_blank(layout.marks, row, y) {
        add(blank)
      } else {
        add(encode(banner_row(width, background, layout.marks, row, edit scanners, softening, y)))
      }

      y += 1
    }
  }
}
