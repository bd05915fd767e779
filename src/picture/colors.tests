// Each pixel's center keeps its color, and the colors fit together.
import /src/samples { Doodle, Trial, planned }
import /src/style { Style }
import ./checks { expect_centers_kept, expect_fit, viewed }

test "each pixel's center is filled with its own color, and no stroke reaches it" (
  trial: Trial,
  style: Style,
) {
  expect_centers_kept(trial.plan(), style)
}

test "a color that touches itself with no link, between a bold and a faint one, has no hole" {
  doodle = Doodle { width: 7, height: 2, inks: 4, seed: 5 }
  plan = each(
    planned("kkbb kkbb aakk aakk", colors: "k #000\na #303030\nb #505050"),
    planned("kk.. kk.. rrkk rrkk", "link 2,2 none"),
    Trial { doodle, clear_inks: 0, tolerance: 0, rarity: 1 }.plan(),
  )
  expect_centers_kept(plan, Style { scale: 32, softening: :on })
}

test "the shapes fit, with no gap, overlap or stray color" (trial: Trial) {
  expect_fit(trial.plan())
}

// This sees a crack that's too thin for any sample to fall into.
test "every curve inside a frame is drawn exactly the same from its other side" (trial: Trial) {
  view = viewed(Trial { ..trial, clear_inks: 0 }.plan())
  curves = view.layers.flat_map(layer => layer.curves())
  drawn_backward = Set.of(curves.map(curve => "{curve.reversed()}"))
  for curve in curves {
    expect drawn_backward.has("{curve}")
      or curve.all(point => point.x == 0.0 or point.x == view.size.x)
      or curve.all(point => point.y == 0.0 or point.y == view.size.y)
  }
}
