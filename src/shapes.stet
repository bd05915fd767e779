// Gathers the arcs into a closed outline for each ink. Two inks that touch use the same arcs, in
// opposite directions, so no gap can open between them.
import ./arcs { Arc, lay_arcs, units_per_pixel }
import ./borders { has_arm, right_ink }
import ./edges { Edge, Heading }
import ./grid { Point }
import ./plan { Plan }
import ./sprite { InkId }

part proofs/outlines

// A cubic Bézier curve, in units from the picture's top left corner.
pub type Curve = [Point; 4]

pub type Outline = List<Curve>

spec fn is_unbroken(curves: [Curve]) -> Bool {
  every index in 1..curves.size { curves[index][0] == curves[index - 1][3] }
}

// Each curve starts where the one before it ends, and the last ends where the first starts.
spec fn is_closed(outline: [Curve]) -> Bool {
  outline.size > 0 and is_unbroken(outline) and outline[outline.size - 1][3] == outline[0][0]
}

// All that one ink covers. The ink is on the right of each outline.
pub data Shape { ink: InkId, outlines: List<Outline> = [] }

fn placed(arm: Edge, arc: Arc) -> Curve {
  origin = Point(arm.from.x * units_per_pixel, arm.from.y * units_per_pixel)
  [a, b, c, d] = arc
  [origin.moved(a.x, a.y), origin.moved(b.x, b.y), origin.moved(c.x, c.y), origin.moved(d.x, d.y)]
}

// The next edge around the ink that's on this one's right.
fn next_around(plan: Plan, edge: Edge) -> Edge {
  proved require is_border(plan, edge)
  claim is_border(plan, result) and ink_along(plan, result) == ink_along(plan, edge)
  claim leads_to(plan, edge, result)

  ink = plan.sprite.ink_at(edge.right_pixel())
  (left, ahead, right) = (edge.then(-1), edge.then(0), edge.then(1))
  is_ahead_left = plan.sprite.ink_at(ahead.left_pixel()) == ink
  if plan.sprite.ink_at(ahead.right_pixel()) == ink {
    return if is_ahead_left { left } else { ahead }
  }

  // An ink that touches itself diagonally comes here twice, and has to cross over both times or
  // neither. So it isn't enough that this border turns left.
  junction = plan.junctions.at(edge.to())
  is_linked = junction is :split(_) and junction.partner(edge.reversed().heading) == left.heading
  if is_ahead_left and is_linked { left } else { right }
}

// Marks the outline's edges as traced.
fn trace_outline(plan: Plan, arcs: Map<Edge, Arc>, start: Edge, edit traced: Set<Edge>) -> Outline {
  proved require is_border(plan, start) and not traced.has(start) and are_whole(plan, traced)
  claim is_closed(result)
  claim are_whole(plan, traced)

  var outline = List<Curve>(), edge = start
  while traced.add(edge) {
    invariant is_border(plan, edge)
    invariant edge == start or not traced.has(edge)
    invariant outline.is_empty() == not traced.has(start)
    invariant every a: Edge, b: Edge {
      if leads_to(plan, a, b)
          and (if b == edge { not outline.is_empty() } else { traced.has(b) and b != start }) {
        traced.has(a)
      }
    }

    invariant is_unbroken(outline)
    invariant if outline.is_empty() {
      edge == start
    } else {
      is_knot(arcs, start, outline[0][0]) and is_knot(arcs, edge, outline[outline.size - 1][3])
    }

    (out, back) = (placed(edge, arcs[edge]), placed(edge.reversed(), arcs[edge.reversed()]))
    if out[3] != back[3] { panic("the two arcs of an edge meet in its gate") }
    outline.extend([out, [back[3], back[2], back[1], back[0]]])
    edge = next_around(plan, edge)

    // Where a link joins two shades, they meet along a straight line across it.
    knot = placed(edge, arcs[edge])[0]
    if knot != back[0] { outline.push([back[0], back[0], knot, knot]) }
  }

  outline
}

pub fn shapes_of(plan: Plan) -> List<Shape> {
  claim every shape in result {
    every outline in shape.outlines { is_closed(outline) }
  }

  arcs = lay_arcs(plan)
  var shapes = List.filled_by(plan.sprite.palette.size, ink => Shape { ink }), traced = Set<Edge>()
  for edge, _ in arcs {
    invariant are_whole(plan, traced)
    invariant every shape in shapes {
      every outline in shape.outlines { is_closed(outline) }
    }

    ink = plan.sprite.ink_at(edge.right_pixel()) else continue
    if not traced.has(edge) {
      shapes[ink].outlines.push(trace_outline(plan, arcs, edge, edit traced))
    }
  }

  // The ink that surrounds the sprite is all that the others leave, so it needs no shape.
  shapes.retain(shape => not shape.outlines.is_empty() and shape.ink != plan.sprite.surround)
  shapes
}
