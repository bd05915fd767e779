// Tells the corners that were meant from those that come of drawing on a grid.
import ./borders { Border, Junction, arms, ink_of, is_border }
import ./boxes { Boxes }
import ./edges { Edge, Heading, Spot }
import ./grid { Grid, Point }
import ./links { is_outline }
import ./overrides { Overrides }
import ./sprite { Sprite, Tolerance }

pub type Finish = sharp | round

// Why a corner is a close call.
pub type Doubt = just_long_enough | just_too_short | cut_by_link

// These are in order, from the sharpest.
table Verdict  | finish: Finish | doubt: Doubt? {
  surely_sharp | :sharp         | none
  barely_sharp | :sharp         | :just_long_enough
  barely_round | :round         | :just_too_short
  cut_round    | :round         | :cut_by_link
  surely_round | :round         | none
}

// A right angle, by the lengths of its sides.
table right_angle(shorter: Int, longer: Int) -> Verdict {
  1 | _ => :surely_round
  2 | 2 => :surely_round
  2 | 3 => :barely_round
  2 | _ => :barely_sharp
  _ | _ => :surely_sharp
}

// A point that's one pixel wide, by the number of edges in the staircase that leads up to it.
table pointed(stairs: Int) -> Verdict {
  0..=3 => :surely_round
  4     => :barely_sharp
  else  => :surely_sharp
}

// Judges the turn at the start of a run. It may be a right angle, or the point of a wedge such as a
// cat's ear, where a straight side meets a staircase.
fn judge_turn(border: Border, index: Int, length_before: Int) -> Verdict {
  length = border.runs[index].length
  if length_before >= 3 and border.is_tip(index) { return pointed(border.stairs_from(index, 1)) }
  if length >= 3 and border.is_tip(index - 1) { return pointed(border.stairs_from(index - 1, -1)) }

  right_angle(min(length_before, length), max(length_before, length))
}

// Whether a run and the one before it make a right angle with both sides at least 3.
spec fn starts_long_angle(border: Border, index: Int) -> Bool {
  opaque
  before = if index > 0 { index - 1 } else { border.runs.size - 1 }
  (index > 0 or border.is_closed)
    and border.runs[before].length >= 3
    and border.runs[index].length >= 3
}

// Whether a border has such an angle at a spot.
spec fn has_long_angle(border: Border, spot: Spot) -> Bool {
  opaque
  any index in 0..border.runs.size {
    from = border.runs[index].from
    starts_long_angle(border, index) and spot.x_halves == 2 * from.x and spot.y_halves == 2 * from.y
  }
}

// Judges the start of a run, where the border may be cut by a link.
fn judge_start(border: Border, index: Int, is_cut: Bool) -> Verdict {
  require 0 <= index < border.runs.size
  claim if starts_long_angle(border, index) { result is not :surely_round }

  before = border.run(index - 1) else return :surely_round
  if not is_cut { return judge_turn(border, index, before.length) }

  // An outline that cuts the corner was meant to be round, so its inside is too. But with long
  // sides, it may be a box that something touches.
  if min(before.length, border.runs[index].length) >= 3 { :cut_round } else { :surely_round }
}

// Judges the middle of a run, which is a corner if two staircases meet there, as at a heart's
// point.
fn judge_middle(border: Border, index: Int) -> Verdict {
  if not border.is_tip(index) { return :surely_round }
  pointed(min(border.stairs_from(index, -1), border.stairs_from(index, 1)))
}

// Any spot that isn't sharp is round.
pub data Corners { sharp: Set<Spot> = Set(), close_calls: Map<Spot, Doubt> = Map() }

pub fn Corners.finish(self, spot: Spot) -> Finish {
  if @sharp.has(spot) { :sharp } else { :round }
}

// Whether each long angle in a border is sharp, or else is a close call or has an override.
pub spec fn Corners.account_for(self, border: Border, overrides: Overrides) -> Bool {
  every spot: Spot {
    if has_long_angle(border, spot) {
      @sharp.has(spot) or @close_calls.has(spot) or overrides.corners.has(spot)
    }
  }
}

// Any spot that has no verdict is surely round.
type Verdicts { by_spot: Map<Spot, Verdict> = Map() }

spec fn Verdicts.is_notable(self, spot: Spot) -> Bool {
  opaque
  @by_spot.get(spot) is some(verdict) and verdict is not :surely_round
}

// Whether a border's long angles are all sharp or close calls.
spec fn Verdicts.cover(self, border: Border) -> Bool {
  every spot: Spot {
    if has_long_angle(border, spot) { @is_notable(spot) }
  }
}

// One spot has one call, so of two corners there, the one that's more surely sharp decides.
fn Verdicts.record(edit self, spot: Spot, verdict: Verdict) {
  claim every other: Spot {
    if (old self).is_notable(other) { @is_notable(other) }
  }

  claim verdict is :surely_round or @is_notable(spot)

  standing: Verdict = @by_spot.get(spot) else :surely_round
  if Int(verdict) < Int(standing) { @by_spot[spot] = verdict }
}

fn Verdicts.record_along(edit self, border: Border, is_cut: fn(Point) -> Bool) {
  claim every spot: Spot {
    if (old self).is_notable(spot) { @is_notable(spot) }
  }

  claim @cover(border)

  for index, run in border.runs {
    @record(run.edge(0).middle(), judge_middle(border, index))
    @record(Spot.at(run.from), judge_start(border, index, is_cut(run.from)))
  }
}

fn Verdicts.corners(self) -> Corners {
  claim every spot: Spot {
    if @is_notable(spot) { result.sharp.has(spot) or result.close_calls.has(spot) }
  }

  var corners = Corners {}
  for spot, verdict in @by_spot {
    if verdict.finish is :sharp { _ = corners.sharp.add(spot) }
    if verdict.doubt is some(doubt) { corners.close_calls[spot] = doubt }
  }

  corners
}

pub fn is_frame_corner(sprite: Sprite, point: Point) -> Bool {
  sprite.has_frame()
    and (point.x == 0 or point.x == sprite.width())
    and (point.y == 0 or point.y == sprite.height())
}

// Whether four borders meet at a point, and none carries on through it.
pub fn is_crossroads(sprite: Sprite, point: Point, junction: Junction) -> Bool {
  junction is :ends and not arms(sprite, point).is_empty()
}

// The only places where a corner override needn't win. It's worked out apart from `lacks_turn`, so
// that a slip there can't excuse itself.
pub spec fn is_excused(sprite: Sprite, junctions: Grid<Junction>, spot: Spot) -> Bool {
  opaque
  (x, y) = (spot.x_halves.floor_div(2), spot.y_halves.floor_div(2))
  (upper_left, upper_right) = (ink_of(sprite, x - 1, y - 1), ink_of(sprite, x, y - 1))
  (lower_left, lower_right) = (ink_of(sprite, x - 1, y), ink_of(sprite, x, y))
  match (spot.x_halves.floor_mod(2), spot.y_halves.floor_mod(2)) {
    // A grid point between two inks, which a level or an upright line parts.
    (0, 0) => upper_left != lower_right
      and ((upper_left == upper_right and lower_left == lower_right)
        or (upper_left == lower_left and upper_right == lower_right))

    // The middle of a level or an upright side, unless its border turns the same way at both ends.
    (1, 0) => upper_right != lower_right
      and not Heading.all.any(
        way => joins(junctions, x, y, :east, way) and joins(junctions, x + 1, y, :west, way)
      )
    (0, 1) => lower_left != lower_right
      and not Heading.all.any(
        way => joins(junctions, x, y, :south, way) and joins(junctions, x, y + 1, :north, way)
      )
    else => false
  }
}

// Whether one arm of the grid point at x,y carries on into another.
spec fn joins(junctions: Grid<Junction>, x: Int, y: Int, arm: Heading, other: Heading) -> Bool {
  0 <= x < junctions.width
    and 0 <= y < junctions.rows.size
    and junctions.rows[y][x].partner(arm) == other
}

// Whether a border passes a spot with no turn to keep or round. It does so at a grid point where it
// runs straight between two inks, and at the middle of any side but the end of a one-pixel point.
fn lacks_turn(sprite: Sprite, junctions: Grid<Junction>, spot: Spot) -> Bool {
  claim result == is_excused(sprite, junctions, spot)

  if spot.grid_point() is some(point) {
    return arms(sprite, point) is [a, b] and a.heading == b.heading.turned(2)
  }

  spot.edge() is some(edge) and is_border(sprite, edge) and not is_u_turn(junctions, edge)
}

// Whether a border leaves both ends of an edge in the same direction.
fn is_u_turn(junctions: Grid<Junction>, edge: Edge) -> Bool {
  junctions.at(edge.from).partner(edge.heading) is some(heading)
    and junctions.at(edge.to()).partner(edge.heading.turned(2)) == heading
}

// Whether exactly three of the four pixels around a point are in one lettering ink, as they are
// under the bar of a T.
fn is_inside_letter(sprite: Sprite, point: Point) -> Bool {
  around = [point.moved(-1, -1), point.moved(0, -1), point.moved(-1, 0), point]
  around.any(
    pixel => sprite.ink_at(pixel) is some(ink)
      and sprite.lettering.has(ink)
      and around.count(other => sprite.ink_at(other) == ink) == 3
  )
}

// Whether a box keeps the corner at a point. A link that passes through it or that the artist has
// asked for has to show, so the turns there are judged like any others.
fn is_box_corner(boxes: Boxes, overrides: Overrides, point: Point, junction: Junction) -> Bool {
  junction is :through(_, _)
    and boxes.keep_square(point, has_turn: not junction.runs_straight())
    and not overrides.asks_for_link(point)
}

fn suggest(
  sprite: Sprite,
  tolerance: Tolerance,
  boxes: Boxes,
  junctions: Grid<Junction>,
  borders: [Border],
  overrides: Overrides,
) -> Corners {
  claim every border in borders { result.account_for(border, overrides) }

  var verdicts = Verdicts {}
  for point in junctions.points() {
    junction = junctions.at(point)
    if junction is :ends and arms(sprite, point).is_empty() { continue }  // No border is here.

    is_square = is_crossroads(sprite, point, junction)
      or is_frame_corner(sprite, point)
      or is_box_corner(boxes, overrides, point, junction)
      or is_inside_letter(sprite, point)
    if is_square { verdicts.record(Spot.at(point), :surely_sharp) }
  }

  for done, border in borders {
    invariant every earlier in borders[..done] { verdicts.cover(earlier) }

    verdicts.record_along(
      border,
      is_cut: point => junctions.at(point) is :split(link)
        and is_outline(sprite, tolerance, point, link),
    )
  }

  verdicts.corners()
}

pub fn Corners.new(
  sprite: Sprite,
  tolerance: Tolerance,
  boxes: Boxes,
  junctions: Grid<Junction>,
  borders: [Border],
  overrides: Overrides,
) -> Corners {
  // An override always wins, but never makes a corner in a straight border.
  claim every spot, chosen in overrides.corners {
    result.finish(spot) == if is_excused(sprite, junctions, spot) { :round } else { chosen }
  }

  claim every border in borders { result.account_for(border, overrides) }

  var corners = suggest(sprite, tolerance, boxes, junctions, borders, overrides)
  for spot, chosen in overrides.corners {
    invariant every border in borders { corners.account_for(border, overrides) }

    if chosen is :sharp and not lacks_turn(sprite, junctions, spot) {
      _ = corners.sharp.add(spot)
    } else {
      _ = corners.sharp.swap_remove(spot)
    }
  }

  corners
}
