import ./samples { Doodle, planned }
import ./shapes { shapes_of }

fn drawn(rows: Str, style: Style) -> Text {
  plan = planned(rows)
  picture(plan.sprite, shapes_of(plan), style)
}

test "a picture has the size that was asked for, and leaves clear pixels unpainted" {
  text = drawn("k_", Style { scale: 40, softening: :on })
  expect text.contains("width='80' height='40'") and text.contains("viewBox='0 0 2000 1000'")
  expect text.count("<path") == 1 and text.contains("<path fill='#000000'")
  expect not text.contains("crispEdges")
}

test "with softening off, it names just the sprite's colors and asks for crisp edges" (
  doodle: Doodle,
) {
  sprite = doodle.sprite()
  text = drawn(doodle.rows(), Style { scale: 8, softening: :off })
  inks = sprite.pixels.points().map(pixel => sprite.palette[sprite.pixels.at(pixel)])
  named = text.split('#').list()[1..].map(rest => "#{rest[..6]}")
  expect Set.of(named) == Set.of(inks.filter(ink => not ink.is_clear).map(ink => ink.color.hex()))
  expect text.contains("shape-rendering='crispEdges'")
}
