// Gathers the arcs into a closed outline for each ink. Two inks that touch use the same arcs, in
// opposite directions, so no gap can open between them.
import ./arcs { Arc, lay_arcs, units_per_pixel }
import ./borders { has_arm, right_ink }
import ./edges { Edge, Heading }
import ./grid { Point }
import ./plan { Plan }
import ./sprite { InkId }

part proofs/centers, proofs/outlines

// A cubic Bézier curve, in units from the picture's top left corner.
pub type Curve = [Point; 4]

fn reversed(curve: Curve) -> Curve { [curve[3], curve[2], curve[1], curve[0]] }
fn line(from: Point, to: Point) -> Curve { [from, from, to, to] }

pub type Outline = List<Curve>

spec fn is_unbroken(curves: [Curve]) -> Bool {
  every index in 1..curves.size { curves[index][0] == curves[index - 1][3] }
}

// Each curve starts where the one before it ends, and the last ends where the first starts.
spec fn is_closed(outline: [Curve]) -> Bool {
  outline.size > 0 and is_unbroken(outline) and outline[outline.size - 1][3] == outline[0][0]
}

// All that one ink covers. The ink is on the right of each outline.
pub data Shape { ink: InkId, outlines: List<Outline> = [] }

// How far a point is to the right of a pixel's center, and below it.
pub spec fn across(point: Point, pixel: Point) -> Int { point.x - (1000 * pixel.x + 500) }
pub spec fn down(point: Point, pixel: Point) -> Int { point.y - (1000 * pixel.y + 500) }

// Whether a curve's control points, and so all of its points, keep to one quarter around a pixel's
// center, and are at least an eighth of a pixel from it, adding the distances across and down.
pub spec fn misses(curve: Curve, pixel: Point) -> Bool {
  opaque
  (curve.all(point => across(point, pixel) <= 0) or curve.all(point => across(point, pixel) >= 0))
    and (curve.all(point => down(point, pixel) <= 0) or curve.all(point => down(point, pixel) >= 0))
    and curve.all(point => across(point, pixel).abs() + down(point, pixel).abs() >= 125)
}

spec fn miss_all_centers(curves: [Curve]) -> Bool {
  every curve in curves {
    every pixel: Point { misses(curve, pixel) }
  }
}

spec fn Shape.is_well_formed(self) -> Bool {
  every outline in @outlines { is_closed(outline) and miss_all_centers(outline) }
}

spec fn depth(point: Point, pixel: Point) -> Int {
  if down(point, pixel) > 0 { 1 } else { 0 }
}

// For a curve that misses a pixel's center, this is 1 if it goes up past the center on its left,
// and -1 if it goes down there.
spec fn rise(curve: Curve, pixel: Point) -> Int {
  opaque
  is_left = curve.all(point => across(point, pixel) <= 0)
  if is_left { depth(curve[0], pixel) - depth(curve[3], pixel) } else { 0 }
}

// How often a shape's outlines go clockwise around a pixel's center. It's 0 outside the shape.
spec fn Shape.winding(self, pixel: Point) -> Int {
  @outlines.sum(outline => outline.sum(curve => rise(curve, pixel)))
}

fn placed(arm: Edge, arc: Arc) -> Curve {
  claim is_in_square(result, arm.from)

  origin = Point(arm.from.x * units_per_pixel, arm.from.y * units_per_pixel)
  [a, b, c, d] = arc
  [origin.moved(a.x, a.y), origin.moved(b.x, b.y), origin.moved(c.x, c.y), origin.moved(d.x, d.y)]
}

// The next edge around the ink that's on this one's right.
fn next_around(plan: Plan, edge: Edge) -> Edge {
  proved require is_border(plan, edge)
  claim is_border(plan, result) and ink_along(plan, result) == ink_along(plan, edge)
  claim leads_to(plan, edge, result)

  ink = plan.sprite.ink_at(edge.right_pixel())
  (left, ahead, right) = (edge.then(-1), edge.then(0), edge.then(1))
  is_ahead_left = plan.sprite.ink_at(ahead.left_pixel()) == ink
  if plan.sprite.ink_at(ahead.right_pixel()) == ink {
    return if is_ahead_left { left } else { ahead }
  }

  // An ink that touches itself diagonally comes here twice, and has to cross over both times or
  // neither. So it isn't enough that this border turns left.
  junction = plan.junctions.at(edge.to())
  is_linked = junction is :split(_) and junction.partner(edge.reversed().heading) == left.heading
  if is_ahead_left and is_linked { left } else { right }
}

// Marks the outline's edges as traced.
fn trace_outline(plan: Plan, arcs: Map<Edge, Arc>, start: Edge, edit traced: Set<Edge>) -> Outline {
  proved require is_border(plan, start) and not traced.has(start) and are_whole(plan, traced)
  claim is_closed(result) and miss_all_centers(result)
  claim are_whole(plan, traced) and traced.has(start) and traced.has_all(old traced)
  claim adds_to_tally(plan, old traced, traced, arcs, result, start, start)

  var outline = List<Curve>(), edge = start
  spec var so_far = traced
  while traced.add(edge) {
    invariant identical(so_far, traced) and traced.has_all(old traced)
    invariant is_border(plan, edge) and ink_along(plan, edge) == ink_along(plan, start)
    invariant is_partway(plan, traced, start, edge)

    // The curves so far lead from the start's knot to this edge's.
    invariant is_unbroken(outline) and miss_all_centers(outline)
    invariant if traced.has(start) { spans(arcs, outline, start, edge) } else { outline.is_empty() }
    invariant adds_to_tally(plan, old traced, traced, arcs, outline, start, edge)

    spec last = edge
    spec before = outline
    (out, back) = (placed(edge, arcs[edge]), placed(edge.reversed(), arcs[edge.reversed()]))
    if out[3] != back[3] { panic("the two arcs of an edge meet in its gate") }
    outline.extend([out, reversed(back)])
    edge = next_around(plan, edge)

    // Where a link joins two shades, they meet along a straight line across it.
    knot = placed(edge, arcs[edge])[0]
    if knot != back[0] { outline.push(line(back[0], knot)) }
    proof extend_outline(arcs, last, edge, out, back, knot, before, outline)
    proof trace_one_more(plan, so_far, traced, last)
    spec so_far = traced
  }

  outline
}

pub fn shapes_of(plan: Plan) -> List<Shape> {
  claim every shape in result { shape.is_well_formed() }

  // Each pixel's center is inside the shape of its own ink, and no other.
  claim every pixel: Point {
    if plan.sprite.pixels.has(pixel) {
      ink = plan.sprite.pixels.at(pixel)
      (ink == plan.sprite.surround or result.any(shape => shape.ink == ink))
        and every shape in result {
          shape.winding(pixel) == if shape.ink == ink { 1 } else { 0 }
        }
    }
  }

  arcs = lay_arcs(plan)
  var shapes = List.filled_by(plan.sprite.palette.size, ink => Shape { ink }), traced = Set<Edge>()
  proof trace_nothing(plan, traced)
  for edge, _ in arcs {
    invariant are_whole(plan, traced) and match_tally(plan, traced, shapes)
    invariant every index, shape in shapes { shape.ink == index and shape.is_well_formed() }
    invariant every arm, _ in arcs {
      _rest.has(arm) or traced.has(arm) or ink_along(plan, arm) is none
    }

    ink = plan.sprite.ink_at(edge.right_pixel()) else continue
    if not traced.has(edge) {
      shapes[ink].outlines.push(trace_outline(plan, arcs, edge, edit traced))
    }
  }

  proof trace_everything(plan, traced)

  // The ink that surrounds the sprite is all that the others leave, so it needs no shape.
  shapes.retain(shape => not shape.outlines.is_empty() and shape.ink != plan.sprite.surround)
  shapes
}
