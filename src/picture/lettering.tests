// Letters keep their shapes.
import /src/plan { Plan }
import /src/samples { planned }
import /src/viewer { View }
import ./checks { viewed }

// A border that ends on a curve cuts it in two, so the outlines may differ by a little rounding.
fn expect_same_outlines(color: Str, first: Plan, second: Plan) {
  [a, b] = [viewed(first), viewed(second)]
  for (view, other) in [(a, b), (b, a)] {
    alone = View { ..other, layers: other.layers.filter(layer => layer.color == color) }
    for curve in view.layers
        .filter(layer => layer.color == color)
        .flat_map(layer => layer.curves()) {
      middle = (curve[0] + (curve[1] + curve[2]) * 3.0 + curve[3]) / 8.0
      expect alone.has_outline_near(curve[0], 2.0) and alone.has_outline_near(middle, 2.0)
    }
  }
}

test "a T and an E keep the shapes that they have without their shadow" {
  colors = ". white clear\nk black\nr red lettering"
  rows = "rrr.rrr. .rkkrkkk .rk.rr.. .rk.rkk. .rk.rrr. ..k..kkk"
  expect_same_outlines(
    "#ff0000",
    planned(rows, colors: colors),
    planned(rows.replace("k", "."), colors: colors),
  )
}
