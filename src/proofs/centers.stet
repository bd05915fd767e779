// Why each pixel's center is inside just its own ink's shape.
//
// Each curve keeps to the square around a grid point, so an outline winds around a center just as
// the pixels' edges that it follows do. And along a row, those edges lead in and out of an ink in
// turn.
part of shapes

spec fn is_near(control: Point, point: Point) -> Bool {
  (x, y) = ((control.x - 1000 * point.x).abs(), (control.y - 1000 * point.y).abs())
  x <= 500 and y <= 500 and x + y <= 875
}

spec fn is_in_square(curve: Curve, point: Point) -> Bool {
  is_near(curve[0], point)
    and is_near(curve[1], point)
    and is_near(curve[2], point)
    and is_near(curve[3], point)
}

proof fn keep_to_square(curve: Curve, point: Point, pixel: Point) {
  require is_in_square(curve, point)
  claim misses(curve, pixel)
  claim rise(curve, pixel)
    == if point.x <= pixel.x { depth(curve[0], pixel) - depth(curve[3], pixel) } else { 0 }
}

// What `rise` would be for an edge that was drawn straight.
spec fn edge_rise(edge: Edge, x: Int, y: Int) -> Int {
  if edge.from.x > x { return 0 }
  if edge.heading is :north and edge.from.y == y + 1 { return 1 }
  if edge.heading is :south and edge.from.y == y { -1 } else { 0 }
}

// The rise from an arm's knot to its grid point. These cancel out around a closed outline.
spec fn sag(arcs: Map<Edge, Arc>, arm: Edge, pixel: Point) -> Int {
  is_level = arcs.has(arm) and arcs[arm][0].y == -500 and arm.from.y == pixel.y + 1
  if is_level and arm.from.x <= pixel.x { -1 } else { 0 }
}

proof fn extend_outline(
  arcs: Map<Edge, Arc>,
  edge: Edge,
  next: Edge,
  out: Curve,
  back: Curve,
  knot: Point,
  before: [Curve],
  after: [Curve],
) {
  require next.from.x == edge.from.x + edge.heading.dx
    and next.from.y == edge.from.y + edge.heading.dy
  require is_in_square(out, edge.from) and is_in_square(back, next.from) and out[3] == back[3]
  require is_knot(arcs, edge, out[0]) and is_knot(arcs, next, knot)
  require after
    == if knot == back[0] {
      before + [out, reversed(back)]
    } else {
      before + [out, reversed(back)] + [line(back[0], knot)]
    }

  claim if miss_all_centers(before) { miss_all_centers(after) }
  claim every pixel: Point {
    after.sum(curve => rise(curve, pixel)) + sag(arcs, next, pixel)
      == before.sum(curve => rise(curve, pixel))
        + sag(arcs, edge, pixel)
        + edge_rise(edge, pixel.x, pixel.y)
  }

  spec onward = reversed(back)
  spec bridge = line(back[0], knot)
  prove every pixel: Point {
    misses(out, pixel)
      and misses(onward, pixel)
      and misses(bridge, pixel)
      and rise(out, pixel) + rise(onward, pixel) + rise(bridge, pixel) + sag(arcs, next, pixel)
        == sag(arcs, edge, pixel) + edge_rise(edge, pixel.x, pixel.y)
  } by {
    keep_to_square(out, edge.from, pixel)
    keep_to_square(onward, next.from, pixel)
    keep_to_square(bridge, next.from, pixel)
  }
}

// Adds up `edge_rise` for an ink's traced edges, from the grid's left side as far as a pixel.
spec fn tally(plan: Plan, traced: Set<Edge>, ink: InkId, pixel: Point) -> Int {
  decreases pixel.x + 1

  if not plan.sprite.pixels.has(pixel) { return 0 }
  upward = Edge { from: Point { x: pixel.x, y: pixel.y + 1 }, heading: :north }
  downward = Edge { from: pixel, heading: :south }
  tally(plan, traced, ink, Point { x: pixel.x - 1, y: pixel.y })
    + (if traced.has(upward) and ink_along(plan, upward) == ink and is_border(plan, upward) {
      1
    } else {
      0
    })
    - (if traced.has(downward) and ink_along(plan, downward) == ink and is_border(plan, downward) {
      1
    } else {
      0
    })
}

spec fn match_tally(plan: Plan, traced: Set<Edge>, shapes: [Shape]) -> Bool {
  every ink: InkId, pixel: Point {
    if plan.sprite.pixels.has(pixel) {
      tally(plan, traced, ink, pixel)
        == if ink < shapes.size { shapes[ink].winding(pixel) } else { 0 }
    }
  }
}

// Whether the curves from `start` up to `next` rise as the edges that were traced for them do.
spec fn adds_to_tally(
  plan: Plan,
  before: Set<Edge>,
  after: Set<Edge>,
  arcs: Map<Edge, Arc>,
  curves: [Curve],
  start: Edge,
  next: Edge,
) -> Bool {
  every ink: InkId, pixel: Point {
    if plan.sprite.pixels.has(pixel) {
      added =
        curves.sum(curve => rise(curve, pixel)) + sag(arcs, next, pixel) - sag(arcs, start, pixel)
      tally(plan, after, ink, pixel) - tally(plan, before, ink, pixel)
        == if ink_along(plan, start) == ink { added } else { 0 }
    }
  }
}

proof fn trace_nothing(plan: Plan, traced: Set<Edge>) {
  require traced.is_empty()
  claim every ink: InkId, pixel: Point { tally(plan, traced, ink, pixel) == 0 } by {
    tally_nothing(plan, traced, ink, pixel)
  }
}

proof fn tally_nothing(plan: Plan, traced: Set<Edge>, ink: InkId, pixel: Point) {
  require traced.is_empty()
  decreases pixel.x + 1
  claim tally(plan, traced, ink, pixel) == 0

  if pixel.x >= 0 {
    tally_nothing(plan, traced, ink, Point { x: pixel.x - 1, y: pixel.y })
  }
}

proof fn trace_one_more(plan: Plan, before: Set<Edge>, after: Set<Edge>, edge: Edge) {
  require is_border(plan, edge) and not before.has(edge)
  require every other: Edge { after.has(other) == (other == edge or before.has(other)) }
  claim every ink: InkId, pixel: Point {
    if plan.sprite.pixels.has(pixel) {
      tally(plan, after, ink, pixel) - tally(plan, before, ink, pixel)
        == if ink_along(plan, edge) == ink { edge_rise(edge, pixel.x, pixel.y) } else { 0 }
    }
  } by {
    tally_one_more(plan, before, after, edge, ink, pixel)
  }
}

proof fn tally_one_more(
  plan: Plan,
  before: Set<Edge>,
  after: Set<Edge>,
  edge: Edge,
  ink: InkId,
  pixel: Point,
) {
  require is_border(plan, edge) and not before.has(edge) and plan.sprite.pixels.has(pixel)
  require every other: Edge { after.has(other) == (other == edge or before.has(other)) }
  decreases pixel.x
  claim tally(plan, after, ink, pixel) - tally(plan, before, ink, pixel)
    == if ink_along(plan, edge) == ink { edge_rise(edge, pixel.x, pixel.y) } else { 0 }

  if pixel.x > 0 {
    tally_one_more(plan, before, after, edge, ink, Point { x: pixel.x - 1, y: pixel.y })
  }
}

proof fn trace_everything(plan: Plan, traced: Set<Edge>) {
  require every edge: Edge {
    if is_border(plan, edge) and ink_along(plan, edge) is not none { traced.has(edge) }
  }

  claim every ink: InkId, pixel: Point {
    if plan.sprite.pixels.has(pixel) and ink != plan.sprite.surround {
      tally(plan, traced, ink, pixel) == if plan.sprite.pixels.at(pixel) == ink { 1 } else { 0 }
    }
  } by {
    tally_everything(plan, traced, ink, pixel)
  }
}

proof fn tally_everything(plan: Plan, traced: Set<Edge>, ink: InkId, pixel: Point) {
  require every edge: Edge {
    if is_border(plan, edge) and ink_along(plan, edge) is not none { traced.has(edge) }
  }

  require plan.sprite.pixels.has(pixel) and ink != plan.sprite.surround
  decreases pixel.x
  claim tally(plan, traced, ink, pixel) == if plan.sprite.pixels.at(pixel) == ink { 1 } else { 0 }

  if pixel.x > 0 {
    tally_everything(plan, traced, ink, Point { x: pixel.x - 1, y: pixel.y })
  }
}
