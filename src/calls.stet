// Describes the decisions that are worth a second look: the close ones, and the overruled ones.
import ./corners { Doubt, Finish }
import ./edges { Spot }
import ./grid { Point }
import ./links { Crossing }
import ./overrides { corner_line, link_choices, link_line }
import ./plan { Plan }

// The decision and its alternatives are written as overrides, ready to be copied.
pub data Call {
  spot: Spot,
  is_overruled: Bool,
  decision: Text,
  reason: Text,
  alternatives: List<Text>,
}

const overruled = "your override"

fn explain(crossing: Crossing) -> Text {
  match crossing.grounds {
    :checkered => "four solid blocks meet"
    :vote(_) if crossing.winner is none => "a tie, and neither pair is darker"
    :vote(votes) if votes.falling == votes.rising => "a tie, which favors the darker pair"
    :vote(votes) =>
      "won the vote {max(votes.falling, votes.rising)} to {min(votes.falling, votes.rising)}"
  }
}

fn link_call(plan: Plan, point: Point, reason: Str) -> Call {
  chosen = plan.links.diagonals.at(point)
  Call {
    spot: Spot.at(point),
    is_overruled: plan.overrides.links.has(point),
    decision: link_line(point, chosen),
    reason,
    alternatives: link_choices
      .filter(link => link != chosen and plan.would_accept_link(point, link))
      .map(link => link_line(point, link)),
  }
}

fn corner_call(plan: Plan, spot: Spot, reason: Str) -> Call {
  chosen = plan.overrides.corners.get(spot) else plan.corners.finish(spot)
  Call {
    spot,
    is_overruled: plan.overrides.corners.has(spot),
    decision: corner_line(spot, chosen),
    reason,
    alternatives: Finish.all
      .filter(finish => finish != chosen and plan.would_accept_corner(spot, finish))
      .map(finish => corner_line(spot, finish)),
  }
}

table explain_corner(doubt: Doubt) -> Str {
  :just_long_enough => "its sides are just long enough"
  :just_too_short   => "its sides are just too short"
  :cut_by_link      => "a link cuts across it"
}

// The calls are in reading order.
pub fn notable_calls(plan: Plan) -> List<Call> {
  var calls = List<Call>()
  for point, _ in plan.overrides.links { calls.push(link_call(plan, point, overruled)) }
  for crossing in plan.links.crossings {
    if crossing.is_close() and not plan.overrides.links.has(crossing.point) {
      calls.push(link_call(plan, crossing.point, explain(crossing)))
    }
  }

  for spot, _ in plan.overrides.corners { calls.push(corner_call(plan, spot, overruled)) }
  for spot, doubt in plan.corners.close_calls {
    if not plan.overrides.corners.has(spot) {
      calls.push(corner_call(plan, spot, explain_corner(doubt)))
    }
  }

  calls.sorted_by(call => (call.spot.y_halves, call.spot.x_halves))
}

// Says how many close calls there are, if there are any.
pub fn describe_close_calls(calls: [Call]) -> Text? {
  count = calls.count(call => not call.is_overruled)
  if count > 0 { count.with_noun("close call", "close calls") } else { none }
}
