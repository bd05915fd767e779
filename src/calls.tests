import ./grid { Diagonal }
import ./samples { Doodle, Trial, box_on_ground, meddled_with, planned, usual_tolerance }

fn summary(rows: Str, overrides: Str = "") -> List<Text> {
  notable_calls(planned(rows, overrides)).map(call => "{call.decision}: {call.reason}")
}

test "lists close calls, and leaves out clear ones" {
  expect summary(".k k.") == ["link 1,1 /: a tie, which favors the darker pair"]
  expect summary("k.. .k.") == [`link 1,1 \: won the vote 7 to 5`]
  expect summary("kkk. kkk. ....") == ["corner 3,2 round: its sides are just too short"]
  expect summary("k... .k.. ..k. ...k") == []
}

test "a tie between equally dark pairs says so" {
  calls = notable_calls(planned("ab ba", colors: "a #a70000\nb #002fc4"))
  expect calls.map(call => "{call.decision}: {call.reason}")
    == ["link 1,1 none: a tie, and neither pair is darker"]
}

test "a right angle that's only rounded by a link across it is a close call" {
  (rows, place) = each(
    ("r.... .kkk. .kkk. .kkk. .....", "1,1"),
    ("...r.... ..r..... .r.kkk.. r..kkk.. ...kkk.. ........ ........", "3,2"),
  )
  expect summary(rows) == ["corner {place} round: a link cuts across it"]
  expect offered(rows, "") == ["corner {place} sharp"]
}

test "so is the inside of a real outline" {
  rows = "......... ..kkkkk.. {".krrrrrk. ".repeat(5)}..kkkkk.. ........."
  expect summary(rows)
    == ["2,2", "7,2", "2,7", "7,7"].map(place => "corner {place} round: a link cuts across it")
}

test "an override takes the place of its close call" {
  expect summary(".k k.", "link 1,1 none") == ["link 1,1 none: your override"]
  expect summary("kkk. kkk. ....", "corner 3,2 sharp") == ["corner 3,2 sharp: your override"]
}

test "any alternative that's offered can be copied into the file, and wins" (doodle: Doodle) {
  rows = doodle.rows()
  for call in notable_calls(planned(rows)) {
    expect not call.alternatives.is_empty()
    for line in call.alternatives { expect summary(rows, line).has("{line}: your override") }
  }
}

fn offered(rows: Str, overrides: Str) -> List<Text> {
  notable_calls(planned(rows, overrides)).flat_map(call => call.alternatives)
}

test "round is offered only for a corner that can be rounded" {
  expect offered("k", "corner 0,0 sharp") == []
  expect offered("rr kb", "corner {each("1,1", "0,1")} sharp") == []
  expect offered("kk.. kk.. ..kk ..kk", "corner 2,2 sharp") == [`link 2,2 \`, "link 2,2 /"]
  expect offered("k_", "corner 0,0 sharp") == ["corner 0,0 round"]
}

test "no link is offered that would leave a round corner with no turn" {
  expect offered(box_on_ground, "link 1,4 \\\ncorner 1,4 round")
    == ["link 1,4 /", "corner 1,4 sharp"]
  expect offered("k. .k", "corner 1,1 round") == ["link 1,1 /", "corner 1,1 sharp"]
}

fn is_accepted(rows: Str, lines: [Text]) -> Bool {
  _ = planned(rows, lines.join("\n")) catch _ { return false }
  true
}

test "a corner is offered just the lines that are accepted in its place" (doodle: Doodle) {
  rows = doodle.rows()
  calls = notable_calls(meddled_with(rows, usual_tolerance, doodle.seed))
  typed = calls.filter(call => call.is_overruled).map(call => call.decision)
  for call in calls {
    if not call.decision.starts_with("corner") { continue }
    others = typed.filter(line => line != call.decision)
    expect call.alternatives == Finish.all
      .map(finish => corner_line(call.spot, finish))
      .filter(line => line != call.decision and is_accepted(rows, others + [line]))
  }
}

test "a link is offered just the lines that are accepted in its place" (trial: Trial) {
  plan = trial.plan()
  for call in notable_calls(plan) {
    if not call.decision.starts_with("link") { continue }
    point = call.spot.grid_point() else panic("a link is at a grid point")
    var accepted = List<Text>()
    for link in link_choices {
      var overrides = plan.overrides
      overrides.links[point] = link
      _ = Plan(plan.sprite, trial.tolerance, overrides) catch _ { continue }
      accepted.push(link_line(point, link))
    }

    expect call.alternatives == accepted.filter(line => line != call.decision)
    expect not call.alternatives.is_empty()
  }
}

test "a right angle with long sides is sharp, or else it's listed and sharp is offered" (
  doodle: Doodle,
  has_overrides: Bool,
) {
  rows = doodle.blocky_rows()
  plan = if has_overrides {
    meddled_with(rows, usual_tolerance, doodle.seed)
  } else {
    planned(rows)
  }

  offers = notable_calls(plan).flat_map(call => call.alternatives)
  for border in plan.borders {
    for index, run in border.runs {
      if run.length >= 3 and border.run(index - 1) is some(before) and before.length >= 3 {
        spot = Spot.at(run.from)
        expect plan.corners.finish(spot) is :sharp or offers.has(corner_line(spot, :sharp))
      }
    }
  }
}

// The first four are equally dark, and none is similar to another.
const matched_colors = ". #a70000\nk #002fc4\nr #0a4f05\ns #4e1773\nb white\n_ yellow clear"

fn darkness(plan: Plan, point: Point, diagonal: Diagonal) -> Int {
  (a, b) = diagonal.pixels(point)
  [a, b].sum(pixel => -plan.sprite.color_at(pixel).brightness())
}

test "the reason that's given for a link is true of the pixels and the votes" (doodle: Doodle) {
  plan = planned(each(doodle.rows(), doodle.blocky_rows()), colors: matched_colors)
  for call in notable_calls(plan) {
    if not call.decision.starts_with("link") { continue }
    crossing = plan.links.crossings.first_where(crossing => Spot.at(crossing.point) == call.spot)
      else panic("a link that's a close call is a crossing")
    link = plan.links.diagonals.at(crossing.point)
    :vote(votes) = crossing.grounds else {
      expect call.reason == "four solid blocks meet" and link is none
      continue
    }

    (ours, theirs) = if link == :rising {
      (votes.rising, votes.falling)
    } else {
      (votes.falling, votes.rising)
    }

    pair = link else :falling
    darker_by = darkness(plan, crossing.point, pair) - darkness(plan, crossing.point, pair.other())
    expect match call.reason {
      "a tie, which favors the darker pair" => ours == theirs and link is not none and darker_by > 0
      "a tie, and neither pair is darker" => ours == theirs and link is none and darker_by == 0
      else =>
        call.reason == "won the vote {ours} to {theirs}" and link is not none and ours > theirs
    }
  }
}
