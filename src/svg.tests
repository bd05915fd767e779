import vectors { vec2 }
import ./grid { Point }
import ./plan { Plan }
import ./samples { Doodle, Trial, planned }
import ./shapes { shapes_of }
import ./sprite_file
import ./viewer { Fill, Lattice, View }

fn drawn(rows: Str, style: Style) -> Text {
  plan = planned(rows)
  picture(plan.sprite, shapes_of(plan), style)
}

test "a picture has the size that was asked for, and leaves clear pixels unpainted" {
  text = drawn("k_", Style { scale: 40, softening: :on })
  expect text.contains("width='80' height='40'") and text.contains("viewBox='0 0 2000 1000'")
  expect text.count("<path") == 1 and text.contains("<path fill='#000000'")
  expect not text.contains("crispEdges")
}

test "with softening off, it names just the sprite's colors and asks for crisp edges" (
  doodle: Doodle,
) {
  sprite = doodle.sprite()
  text = drawn(doodle.rows(), Style { scale: 8, softening: :off })
  inks = sprite.pixels.points().map(pixel => sprite.palette[sprite.pixels.at(pixel)])
  named = text.split('#').list()[1..].map(rest => "#{rest[..6]}")
  expect Set.of(named) == Set.of(inks.filter(ink => not ink.is_clear).map(ink => ink.color.hex()))
  expect text.contains("shape-rendering='crispEdges'")
}

fn viewed(plan: Plan, style: Style = Style { scale: 32, softening: :on }) -> View {
  View(picture(plan.sprite, shapes_of(plan), style))
}

// What a pixel should look like. There's none beyond a frame.
fn fill_of(sprite: Sprite, pixel: Point) -> Fill? {
  ink = sprite.palette[try sprite.ink_at(pixel)]
  if ink.is_clear { :bare } else { :color(ink.color.hex()) }
}

fn expect_centers_kept(plan: Plan, style: Style) {
  view = viewed(plan, style)
  size = vec2(F64(plan.sprite.width()), F64(plan.sprite.height()))
  expect view.size == size * 1000.0 and view.dots == size * F64(style.scale)
  expect view.is_crisp == (style.softening is :off)

  centers = Lattice.over(plan.sprite.width(), plan.sprite.height(), 1)
  fills = view.fills(centers)
  for pixel in fills.points() {
    expect fills.at(pixel) == fill_of(plan.sprite, pixel)
    expect not view.has_outline_near(centers.position(pixel), view.stroke_width / 2.0)
  }
}

test "each pixel's center is filled with its own color, and no stroke reaches it" (
  trial: Trial,
  style: Style,
) {
  expect_centers_kept(trial.plan(), style)
}

test "a stroke is one dot wide, unless that's too wide for the centers" {
  (scale, width) = each((1, 62.0), (16, 62.0), (32, 32.0), (100, 10.0), (10_000, 1.0))
  style = Style { scale, softening: :on }
  plan = planned("k.r .kr bb.")
  expect viewed(plan, style).stroke_width == width
  expect_centers_kept(plan, style)
}

test "a color that touches itself with no link, between a bold and a faint one, has no hole" {
  file =
    sprite_file.parse("palette:\nk #000\na #303030\nb #505050\npixels:\nkkbb\nkkbb\naakk\naakk")
  doodle = Doodle { width: 7, height: 2, inks: 4, seed: 5 }
  plan = each(
    Plan(file.sprite, 15, file.overrides),
    planned("kk.. kk.. rrkk rrkk", "link 2,2 none"),
    Trial { doodle, clear_inks: 0, tolerance: 0, rarity: 1 }.plan(),
  )
  expect_centers_kept(plan, Style { scale: 32, softening: :on })
}

// Each place has to look like one of the four pixels whose centers are around it. So it's never
// muddled, and it's bare only beside a clear pixel.
fn expect_fit(plan: Plan) {
  fineness = 20
  fills = viewed(plan).fills(Lattice.over(plan.sprite.width(), plan.sprite.height(), fineness))
  for sample in fills.points() {
    point = Point((sample.x + fineness / 2) / fineness, (sample.y + fineness / 2) / fineness)
    around = [point, point.moved(-1, 0), point.moved(0, -1), point.moved(-1, -1)]
    expect around.any(pixel => fill_of(plan.sprite, pixel) == fills.at(sample))
  }
}

test "the shapes fit, with no gap, overlap or stray color" (trial: Trial) {
  expect_fit(trial.plan())
}

// This sees a crack that's too thin for any sample to fall into.
test "every curve inside a frame is drawn exactly the same from its other side" (trial: Trial) {
  view = viewed(Trial { ..trial, clear_inks: 0 }.plan())
  curves = view.layers.flat_map(layer => layer.curves)
  drawn_backward = Set.of(curves.map(curve => "{curve.reversed()}"))
  for curve in curves {
    expect drawn_backward.has("{curve}")
      or curve.all(point => point.x == 0.0 or point.x == view.size.x)
      or curve.all(point => point.y == 0.0 or point.y == view.size.y)
  }
}
