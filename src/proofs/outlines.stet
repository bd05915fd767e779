// Why every outline comes back to its start.
part of shapes

spec fn is_border(plan: Plan, edge: Edge) -> Bool { has_arm(plan.sprite, edge.from, edge.heading) }

spec fn ink_along(plan: Plan, edge: Edge) -> InkId? {
  right_ink(plan.sprite, edge.from, edge.heading)
}

// Which way an outline is heading when it comes to the start of an edge.
spec fn arrival(plan: Plan, edge: Edge) -> Heading {
  opaque
  (ink, ahead) = (ink_along(plan, edge), edge.heading)
  is_behind_left = right_ink(plan.sprite, edge.from, ahead.turned(2)) == ink
  if right_ink(plan.sprite, edge.from, ahead.turned(1)) == ink {
    return if is_behind_left { ahead.turned(1) } else { ahead }
  }

  is_linked = plan.junctions.has(edge.from)
    and plan.junctions.at(edge.from) is :split(_)
    and plan.junctions.at(edge.from).partner(ahead) == ahead.turned(-1)
  ahead.turned(if is_behind_left and is_linked { 1 } else { -1 })
}

// Only one edge leads to each, so an outline can't run into another, or into its own middle.
spec fn leads_to(plan: Plan, edge: Edge, next: Edge) -> Bool {
  edge.heading == arrival(plan, next)
    and next.from.x == edge.from.x + edge.heading.dx
    and next.from.y == edge.from.y + edge.heading.dy
}

// Whether these edges make up whole outlines.
spec fn are_whole(plan: Plan, edges: Set<Edge>) -> Bool {
  every edge: Edge, next: Edge {
    if leads_to(plan, edge, next) and edges.has(next) { edges.has(edge) }
  }
}

spec fn is_knot(arcs: Map<Edge, Arc>, arm: Edge, point: Point) -> Bool {
  arcs.has(arm)
    and point.x == arm.from.x * 1000 + arcs[arm][0].x
    and point.y == arm.from.y * 1000 + arcs[arm][0].y
}

// Whether these edges make up whole outlines, and one more from `start` up to `next`.
spec fn is_partway(plan: Plan, edges: Set<Edge>, start: Edge, next: Edge) -> Bool {
  if not edges.has(start) { return next == start and are_whole(plan, edges) }
  (next == start or not edges.has(next)) and every a: Edge, b: Edge {
    if leads_to(plan, a, b) and (b == next or (edges.has(b) and b != start)) { edges.has(a) }
  }
}

spec fn spans(arcs: Map<Edge, Arc>, curves: [Curve], start: Edge, next: Edge) -> Bool {
  curves.size > 0
    and is_knot(arcs, start, curves[0][0])
    and is_knot(arcs, next, curves[curves.size - 1][3])
}
