import vectors { vec2 }
import ./grid { Grid }
import ./layout { Artwork, Figure, Sheet }
import ./plan { Plan }
import ./samples { Doodle, Parade, SmallScale, Trial, artwork_of, planned }
import ./shapes { shapes_of }
import ./sprite { Ink }
import ./svg
import ./viewer { Lattice, View }

fn drawn(rows: Str, scale: Scale, softening: Softening, overrides: Str = "") -> Grid<Rgb> {
  read_back(planned(rows, overrides), scale, softening)
}

pub fn read_back(plan: Plan, scale: Scale, softening: Softening) -> Grid<Rgb> {
  drawn_alone(plan.sprite, shapes_of(plan), Style { scale, softening })
}

// Writes a picture, and reads its bytes back.
fn drawn_alone(sprite: Sprite, shapes: [Shape], style: Style) -> Grid<Rgb> {
  var file = List<u8>()
  write(sprite, shapes, style, bytes => file.extend(bytes))
  decode(file, sprite.width() * style.scale, sprite.height() * style.scale)
}

fn decode(file: [u8], width: Size, height: Size) -> Grid<Rgb> {
  body = file.strip_prefix("P6\n{width} {height}\n255\n") else panic("the header is wrong")
  expect body.size == 3 * width * height
  Grid.filled_by(width, height, dot => {
    at = 3 * (dot.y * width + dot.x)
    Rgb { red: body[at], green: body[at + 1], blue: body[at + 2] }
  })
}

test "a diagonal line comes out unbroken" {
  picture = drawn("k__ _k_ __k", 5, :off)
  sketch = picture.rows.map(row => row.map(dot => if dot.red == 0 { "#" } else { "." }).join(""))
  expect sketch[4..11] == [
    "..#####........",
    "...#####.......",
    "....#####......",
    ".....#####.....",
    "......#####....",
    ".......#####...",
    "........#####..",
  ]
}

test "softening mixes colors along a curve" {
  expect drawn("... .k. ...", 10, :on).rows.any(row => row.any(dot => 0 < dot.red < 255))
}

test "shrinking the picture gives the sprite back" (
  doodle: Doodle,
  scale: SmallScale,
  softening: Softening,
) {
  sprite = doodle.sprite()
  picture = drawn(doodle.rows(), scale, softening)
  for pixel in sprite.pixels.points() {
    center = Point(pixel.x * scale + scale / 2, pixel.y * scale + scale / 2)
    expect picture.at(center) == sprite.color_at(pixel)
  }
}

test "with softening off, every color is from the palette" (doodle: Doodle, scale: SmallScale) {
  colors = doodle.sprite().palette.map(ink => ink.color)
  expect drawn(doodle.rows(), scale, :off).rows.all(row => row.all(dot => colors.has(dot)))
}

test "an overruled link shows in the picture, however clear the vote was" {
  line = "k... .k.. ..k. ...k"
  expect drawn(line, 10, :off).at(Point(20, 20)).hex() == "#000000"
  expect drawn(line, 10, :off, "link 2,2 /").at(Point(20, 20)).hex() == "#ffffff"

  apart = drawn(line, 10, :off, "link 2,2 none")
  expect apart.at(Point(20, 20)).hex() == "#000000" and apart.at(Point(19, 20)).hex() == "#ffffff"
}

test "an overruled corner shows in the picture" {
  expect drawn("kkk_ kkk_ kkk_", 10, :off, "corner 0,0 round").at(Point(0, 0)).hex() == "#ffff00"
  expect drawn("k_", 10, :off).at(Point(0, 0)).hex() == "#ffff00"
  expect drawn("k_", 10, :off, "corner 0,0 sharp").at(Point(0, 0)).hex() == "#000000"
}

// So what the tests in picture/ find of links, corners and boxes holds here too.
test "each dot that no border passes through has the color that the SVG has there" (
  trial: Trial,
  scale: SmallScale,
  softening: Softening,
) {
  expect_same_as_svg(trial.plan(), scale, softening)
}

test "the PPM follows the SVG's curves as closely at a large scale" {
  expect_same_as_svg(planned("k_r _ks b_k"), each(32, 75), each(Softening.all))
}

fn expect_same_as_svg(plan: Plan, scale: Scale, softening: Softening) {
  picture = read_back(plan, scale, softening)

  // A PPM paints the clear inks too.
  solid = Sprite(plan.sprite.palette.map(ink => Ink { color: ink.color }), plan.sprite.pixels)
  view = View(svg.picture(solid, shapes_of(plan), Style { scale, softening }))
  dots = Lattice.over(plan.sprite.width(), plan.sprite.height(), scale)
  fills = view.fills(dots)
  for dot in picture.points() {
    color = picture.at(dot)
    is_same = match fills.at(dot) {
      :color(hex) => hex == color.hex()
      :bare => plan.sprite.surround is some(ink) and solid.palette[ink].color == color
      :muddled => false
    }

    expect is_same or view.has_outline_near(dots.position(dot), dots.spacing * (0.5).sqrt())
  }
}

fn drawn_banner(layout: Layout, background: Rgb, softening: Softening) -> Grid<Rgb> {
  var file = List<u8>()
  write_banner(layout, background, softening, bytes => file.extend(bytes))
  decode(file, layout.sheet.width, layout.sheet.height)
}

test "a banner is its sprites as they're drawn alone, pasted on the background" (
  parade: Parade,
  background: Rgb,
  softening: Softening,
) {
  layout = parade.layout()
  var expected = List.filled(layout.sheet.height, List.filled(layout.sheet.width, background))
  for placed in layout.rows.flat_map(row => row) {
    Artwork { sprite, shapes } = placed.figure.artwork.value
    inks =
      sprite.palette.map(ink => if ink.is_clear { Ink { ..ink, color: background } } else { ink })
    alone =
      drawn_alone(Sprite(inks, sprite.pixels), shapes, Style { scale: placed.scale, softening })
    for dot in alone.points() {
      x = if placed.figure.is_mirrored { alone.width - 1 - dot.x } else { dot.x }
      expected[placed.top + dot.y][placed.left + x] = alone.at(dot)
    }
  }

  expect drawn_banner(layout, background, softening).rows == expected
}

test "softened edges mix with the background, and never with a clear color" {
  plan = planned(".k. k_k .k.", colors: ". lime clear\n_ yellow clear\nk red")
  sheet = Sheet { width: 40, height: 40, margin: 5 }
  layout = Layout(sheet, 1, [[Figure { artwork: artwork_of(plan) }]])
  blue = Rgb { red: 0, green: 0, blue: 255 }

  softened = drawn_banner(layout, blue, :on)
  expect softened.at(Point(20, 20)) == blue
  expect softened.rows.all(row => row.all(dot => dot.green == 0))
  expect softened.rows.any(row => row.any(dot => dot.red > 0 and dot.blue > 0))

  crisp = drawn_banner(layout, blue, :off).rows.flat_map(row => row.map(dot => dot.hex()))
  expect Set.of(crisp).keys() == ["#0000ff", "#ff0000"]
}

test "marks are unsoftened circles, and change no other dot" (
  parade: Parade,
  background: Rgb,
  color: Rgb,
  softening: Softening,
) {
  layout = parade.marked_layout(color)
  plain = drawn_banner(parade.layout(), background, softening)
  marked = drawn_banner(layout, background, softening)
  for dot in marked.points() {
    middle = vec2(F64(dot.x) + 0.5, F64(dot.y) + 0.5)
    is_marked = layout.marks.any(mark => {
      (middle - vec2(F64(mark.center.x), F64(mark.center.y))).length() <= F64(mark.width) / 2.0
    })

    expect marked.at(dot) == if is_marked { color } else { plain.at(dot) }
  }

  for placed in layout.rows.flat_map(row => row) {
    (left, right) = (placed.left, placed.left + placed.width())
    for y in placed.top..placed.bottom() {
      expect marked.rows[y][left..right] == plain.rows[y][left..right]
    }
  }
}
