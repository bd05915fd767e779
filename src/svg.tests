// Tests of the SVG's markup. Those in picture/ look at what it paints.
import vectors { vec2 }
import ./layout { Figure, Sheet }
import ./samples { Doodle, Parade, artwork_of, planned }
import ./shapes { shapes_of }
import ./viewer { BannerView, Circle, View }
import ./picture/checks { expect_centers_kept, viewed }

fn drawn(rows: Str, style: Style) -> Text {
  plan = planned(rows)
  picture(plan.sprite, shapes_of(plan), style)
}

test "a picture has the size that was asked for, and leaves clear pixels unpainted" {
  text = drawn("k_", Style { scale: 40, softening: :on })
  expect text.contains("width='80' height='40'") and text.contains("viewBox='0 0 2000 1000'")
  expect text.count("<path") == 1 and text.contains("<path fill='#000000'")
  expect not text.contains("crispEdges")
}

test "with softening off, it names just the sprite's colors and asks for crisp edges" (
  doodle: Doodle,
) {
  sprite = doodle.sprite()
  text = drawn(doodle.rows(), Style { scale: 8, softening: :off })
  inks = sprite.pixels.points().map(pixel => sprite.palette[sprite.pixels.at(pixel)])
  named = text.split('#').list()[1..].map(rest => "#{rest[..6]}")
  expect Set.of(named) == Set.of(inks.filter(ink => not ink.is_clear).map(ink => ink.color.hex()))
  expect text.contains("shape-rendering='crispEdges'")
}

test "a stroke is one dot wide, unless that's too wide for the centers" {
  (scale, width) = each((1, 62.0), (16, 62.0), (32, 32.0), (100, 10.0), (10_000, 1.0))
  style = Style { scale, softening: :on }
  plan = planned("k.r .kr bb.")
  expect viewed(plan, style).stroke_width == width
  expect_centers_kept(plan, style)
}

test "a banner has its printed size, in the unit that was typed" {
  (paper, size) = each(
    (Paper { width: 200, height: 60, margin: 5, unit: :centimeter }, "200cm 60cm"),
    (Paper { width: 9.5, height: 0.25, margin: 0, unit: :inch }, "9.5in 0.25in"),
  )
  layout = Layout(Sheet(paper, 100), 1, [[Figure { artwork: artwork_of(planned("k_")) }]])
  expect BannerView(banner(layout, paper, Rgb { red: 0, green: 0, blue: 0 }, :on)).printed_size
    == size
}

test "a banner has each sprite in its place, as it's drawn alone" (
  parade: Parade,
  paper: Paper,
  background: Rgb,
  softening: Softening,
) {
  layout = parade.layout()
  view = BannerView(banner(layout, paper, background, softening))
  expect view.dots == vec2(F64(layout.sheet.width), F64(layout.sheet.height))
  expect view.background == background.hex()
  expect view.circles.is_empty()

  placements = layout.rows.flat_map(row => row)
  expect view.sprites.size == placements.size
  for index, placed in placements {
    (shown, artwork) = (view.sprites[index], placed.figure.artwork)
    expect shown.corner == vec2(F64(placed.left), F64(placed.top))
    expect shown.is_mirrored == placed.figure.is_mirrored
    expect shown.view
      == View(picture(artwork.sprite, artwork.shapes, Style { scale: placed.scale, softening }))
  }
}

test "each mark is a circle with its center and width, and nothing else changes" (
  parade: Parade,
  paper: Paper,
  background: Rgb,
  color: Rgb,
  softening: Softening,
) {
  layout = parade.marked_layout(color)
  circles = layout.marks.map(mark => Circle {
    center: vec2(F64(mark.center.x), F64(mark.center.y)),
    radius: 0.5 * F64(mark.width),
    color: color.hex(),
    is_crisp: softening is :off,
  })

  plain = BannerView(banner(parade.layout(), paper, background, softening))
  expect BannerView(banner(layout, paper, background, softening)) == BannerView { ..plain, circles }
}
