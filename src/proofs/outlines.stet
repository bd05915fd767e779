// Why every outline comes back to its start.
part of shapes

spec fn is_border(plan: Plan, edge: Edge) -> Bool { has_arm(plan.sprite, edge.from, edge.heading) }

spec fn ink_along(plan: Plan, edge: Edge) -> InkId? {
  right_ink(plan.sprite, edge.from, edge.heading)
}

// Which way an outline is heading when it comes to the start of an edge.
spec fn arrival(plan: Plan, edge: Edge) -> Heading {
  opaque
  (ink, ahead) = (ink_along(plan, edge), edge.heading)
  is_behind_left = right_ink(plan.sprite, edge.from, ahead.turned(2)) == ink
  if right_ink(plan.sprite, edge.from, ahead.turned(1)) == ink {
    return if is_behind_left { ahead.turned(1) } else { ahead }
  }

  is_linked = plan.junctions.has(edge.from)
    and plan.junctions.at(edge.from) is :split(_)
    and plan.junctions.at(edge.from).partner(ahead) == ahead.turned(-1)
  ahead.turned(if is_behind_left and is_linked { 1 } else { -1 })
}

// Only one edge leads to each, so an outline can't run into another, or into its own middle.
spec fn leads_to(plan: Plan, edge: Edge, next: Edge) -> Bool {
  edge.heading == arrival(plan, next)
    and next.from.x == edge.from.x + edge.heading.dx
    and next.from.y == edge.from.y + edge.heading.dy
}

// Whether these edges make up whole outlines.
spec fn are_whole(plan: Plan, edges: Set<Edge>) -> Bool {
  every edge: Edge, next: Edge {
    if leads_to(plan, edge, next) and edges.has(next) { edges.has(edge) }
  }
}

spec fn is_knot(arcs: Map<Edge, Arc>, arm: Edge, point: Point) -> Bool {
  arcs.has(arm)
    and point.x == arm.from.x * 1000 + arcs[arm][0].x
    and point.y == arm.from.y * 1000 + arcs[arm][0].y
}
