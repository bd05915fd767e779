import ./links { Links }
import ./samples { CrowdedScene, Doodle, Trial, typed, usual_tolerance }

fn junctions_of(sprite: Sprite) -> Grid<Junction> {
  find_junctions(sprite, Boxes(sprite, usual_tolerance), Links(sprite, usual_tolerance).diagonals)
}

fn partner_of_west(rows: Str) -> Heading? {
  junctions_of(typed(rows)).at(Point(1, 1)).partner(:west)
}

test "a box on a clear ground has one closed border" {
  sprite = typed("kkk_ kkk_")
  [border] = trace_all(sprite, junctions_of(sprite)) else panic("expected one border")
  expect border.is_closed
  expect border.runs.map(run => run.length) == [3, 2, 3, 2]
  expect border.run(-1) == border.run(3)
}

test "one border goes around a whole diagonal line" {
  sprite = typed(each("k__ _k_ __k", "__k _k_ k__"))
  expect trace_all(sprite, junctions_of(sprite)).map(border => border.runs.size) == [12]
}

test "where three borders meet, the boldest two carry on, or else the straight ones" {
  expect partner_of_west("rr _b") == :south
  expect partner_of_west("rr ks") == :south
  expect partner_of_west("rr kb") == :east
}

test "lettering changes a junction only among three colors, with no link, box or frame there" (
  scene: CrowdedScene,
) {
  plan = CrowdedScene { ..scene, trial: Trial { ..scene.trial, has_lettering: true } }.plan()
  sprite = plan.sprite
  plain = find_junctions(Sprite(sprite.palette, sprite.pixels), plan.boxes, plan.links.diagonals)
  for point in plain.points().filter(point => plain.at(point) != plan.junctions.at(point)) {
    inks =
      Heading.all.filter_map(heading => sprite.ink_at(Edge { from: point, heading }.left_pixel()))
    expect inks.size == 4 and arms(sprite, point).size == 3
    expect Set.of(inks).count(ink => sprite.lettering.has(ink)) == 1
    expect plan.links.diagonals.at(point) is none and not plan.boxes.have_on_rim(point)
  }
}

test "every edge between two inks is on exactly one border" (doodle: Doodle) {
  sprite = doodle.sprite()
  junctions = junctions_of(sprite)
  var traced = List<Edge>()
  for border in trace_all(sprite, junctions) {
    for index, run in border.runs {
      for step in 0..run.length { traced.extend([run.edge(step), run.edge(step).reversed()]) }
      if border.run(index + 1) is some(next) {
        expect next.from == run.edge(run.length).from
        expect run.heading.turn_to(next.heading) != 0
      }
    }
  }

  expected = junctions.points().flat_map(point => arms(sprite, point))
  expect traced.size == expected.size
  expect Set.of(traced) == Set.of(expected)
}
