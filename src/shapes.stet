// Gathers the arcs into a closed outline for each ink. Two inks that touch use the same arcs, in
// opposite directions, so no gap can open between them.
import ./arcs { Arc, lay_arcs, units_per_pixel }
import ./edges { Edge }
import ./grid { Point }
import ./plan { Plan }
import ./sprite { InkId }

// A cubic Bézier curve, in units from the picture's top left corner.
pub type Curve = [Point; 4]

// Each curve starts where the one before it ends, and the last ends where the first starts.
pub type Outline = List<Curve>

// All that one ink covers. The ink is on the right of each outline.
pub data Shape { ink: InkId, outlines: List<Outline> = [] }

fn placed(arm: Edge, arc: Arc) -> Curve {
  origin = Point(arm.from.x * units_per_pixel, arm.from.y * units_per_pixel)
  [a, b, c, d] = arc
  [origin.moved(a.x, a.y), origin.moved(b.x, b.y), origin.moved(c.x, c.y), origin.moved(d.x, d.y)]
}

// The next edge around the ink that's on this one's right.
fn next_around(plan: Plan, edge: Edge) -> Edge {
  ink = plan.sprite.ink_at(edge.right_pixel())
  (left, ahead, right) = (edge.then(-1), edge.then(0), edge.then(1))
  is_ahead_left = plan.sprite.ink_at(ahead.left_pixel()) == ink
  if plan.sprite.ink_at(ahead.right_pixel()) == ink {
    return if is_ahead_left { left } else { ahead }
  }

  // An ink that touches itself diagonally comes here twice, and has to cross over both times or
  // neither. So it isn't enough that this border turns left.
  junction = plan.junctions.at(edge.to())
  is_linked = junction is :split(_) and junction.partner(edge.reversed().heading) == left.heading
  if is_ahead_left and is_linked { left } else { right }
}

// Marks the outline's edges as traced.
fn trace_outline(plan: Plan, arcs: Map<Edge, Arc>, start: Edge, edit traced: Set<Edge>) -> Outline {
  var outline = List<Curve>(), edge = start
  while traced.add(edge) {
    back = placed(edge.reversed(), arcs[edge.reversed()])
    outline.extend([placed(edge, arcs[edge]), [back[3], back[2], back[1], back[0]]])
    edge = next_around(plan, edge)

    // Where a link joins two shades, they meet along a straight line across it.
    knot = placed(edge, arcs[edge])[0]
    if knot != back[0] { outline.push([back[0], back[0], knot, knot]) }
  }

  outline
}

pub fn shapes_of(plan: Plan) -> List<Shape> {
  arcs = lay_arcs(plan)
  var shapes = List.filled_by(plan.sprite.palette.size, ink => Shape { ink }), traced = Set<Edge>()
  for edge, _ in arcs {
    ink = plan.sprite.ink_at(edge.right_pixel()) else continue
    if not traced.has(edge) {
      shapes[ink].outlines.push(trace_outline(plan, arcs, edge, edit traced))
    }
  }

  // The ink that surrounds the sprite is all that the others leave, so it needs no shape.
  shapes.retain(shape => not shape.outlines.is_empty() and shape.ink != plan.sprite.surround)
  shapes
}
