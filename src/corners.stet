// Tells the corners that were meant from those that come of drawing on a grid.
import ./borders { Border, Junction, arms }
import ./boxes { striped_box_rims }
import ./edges { Spot }
import ./grid { Grid, Point }
import ./links { is_background }
import ./overrides { Overrides }
import ./sprite { Sprite, Tolerance }

pub type Finish = sharp | round

// These are in order, from the sharpest.
table Verdict  | finish: Finish | is_close: Bool {
  surely_sharp | :sharp         | false
  barely_sharp | :sharp         | true
  barely_round | :round         | true
  surely_round | :round         | false
}

// A right angle, by the lengths of its sides.
table right_angle(shorter: Int, longer: Int) -> Verdict {
  1 | _ => :surely_round
  2 | 2 => :surely_round
  2 | 3 => :barely_round
  2 | _ => :barely_sharp
  _ | _ => :surely_sharp
}

// A point that's one pixel wide, by the number of edges in the staircase that leads up to it.
table pointed(stairs: Int) -> Verdict {
  0..=3 => :surely_round
  4     => :barely_sharp
  else  => :surely_sharp
}

// Judges the turn at the start of a run. It may be a right angle, or the point of a wedge such as a
// cat's ear, where a straight side meets a staircase.
fn judge_turn(border: Border, index: Int, length_before: Int) -> Verdict {
  length = border.runs[index].length
  if length_before >= 3 and border.is_tip(index) { return pointed(border.stairs_from(index, 1)) }
  if length >= 3 and border.is_tip(index - 1) { return pointed(border.stairs_from(index - 1, -1)) }

  right_angle(min(length_before, length), max(length_before, length))
}

// Judges the middle of a run, which is a corner if two staircases meet there, as at a heart's
// point.
fn judge_middle(border: Border, index: Int) -> Verdict {
  if not border.is_tip(index) { return :surely_round }
  pointed(min(border.stairs_from(index, -1), border.stairs_from(index, 1)))
}

// Any spot that isn't sharp is round.
pub data Corners {
  sharp: Set<Spot> = Set(),
  close_calls: Set<Spot> = Set(),
  box_rims: Set<Point> = Set(),  // the grid points on the sides of striped boxes
}

pub fn Corners.finish(self, spot: Spot) -> Finish {
  if @sharp.has(spot) { :sharp } else { :round }
}

// Whether a run and the one before it make a right angle with both sides at least 3.
spec fn starts_long_angle(border: Border, index: Int) -> Bool {
  before = if index > 0 { index - 1 } else { border.runs.size - 1 }
  (index > 0 or border.is_closed)
    and border.runs[before].length >= 3
    and border.runs[index].length >= 3
}

// Whether each such angle in a border is sharp, or else is a close call or has an override.
pub spec fn Corners.account_for(self, border: Border, overrides: Overrides) -> Bool {
  every index in 0..border.runs.size {
    spot = Spot.at(border.runs[index].from)
    if starts_long_angle(border, index) {
      @finish(spot) is :sharp or @close_calls.has(spot) or overrides.corners.has(spot)
    }
  }
}

// Any spot that has no verdict is surely round.
type Verdicts { by_spot: Map<Spot, Verdict> = Map() }

// One spot has one call, so of two corners there, the one that's more surely sharp decides.
fn Verdicts.record(edit self, spot: Spot, verdict: Verdict) {
  standing: Verdict = @by_spot.get(spot) else :surely_round
  if Int(verdict) < Int(standing) { @by_spot[spot] = verdict }
}

fn Verdicts.corners(self) -> Corners {
  var corners = Corners {}
  for spot, verdict in @by_spot {
    if verdict.finish is :sharp { _ = corners.sharp.add(spot) }
    if verdict.is_close { _ = corners.close_calls.add(spot) }
  }

  corners
}

pub fn is_frame_corner(sprite: Sprite, point: Point) -> Bool {
  sprite.has_frame()
    and (point.x == 0 or point.x == sprite.width())
    and (point.y == 0 or point.y == sprite.height())
}

// Whether four borders meet at a point, and none carries on through it.
pub fn is_crossroads(sprite: Sprite, point: Point, junction: Junction) -> Bool {
  junction is :ends and not arms(sprite, point).is_empty()
}

fn suggest(
  sprite: Sprite,
  tolerance: Tolerance,
  junctions: Grid<Junction>,
  borders: [Border],
  overrides: Overrides,
) -> Corners {
  box_rims = striped_box_rims(sprite)
  var verdicts = Verdicts {}
  for point in junctions.points() {
    if is_crossroads(sprite, point, junctions.at(point)) {
      verdicts.record(Spot.at(point), :surely_sharp)
    }
  }

  for border in borders {
    for index, run in border.runs {
      verdicts.record(run.edge(0).middle(), judge_middle(border, index))

      before = border.run(index - 1) else continue
      var verdict = judge_turn(border, index, before.length)

      // A stripe's end is square, unless the artist has asked for a link there, which has to show.
      is_square = box_rims.has(run.from) and overrides.links.get(run.from) is not some(some(_))
      if is_square or is_frame_corner(sprite, run.from) {
        verdict = :surely_sharp
      } else if junctions.at(run.from) is :split(link)
          and not is_background(sprite, tolerance, run.from, link) {
        // An outline that cuts the corner was meant to be round, so its inside is too.
        verdict = :surely_round
      }

      verdicts.record(Spot.at(run.from), verdict)
    }
  }

  Corners { ..verdicts.corners(), box_rims }
}

pub fn Corners.new(
  sprite: Sprite,
  tolerance: Tolerance,
  junctions: Grid<Junction>,
  borders: [Border],
  overrides: Overrides,
) -> Corners {
  // An override always wins.
  claim every spot, chosen in overrides.corners { result.finish(spot) == chosen }
  claim every border in borders { result.account_for(border, overrides) }

  var corners = suggest(sprite, tolerance, junctions, borders, overrides)
  for spot, chosen in overrides.corners {
    match chosen {
      :sharp => _ = corners.sharp.add(spot)
      :round => _ = corners.sharp.swap_remove(spot)
    }
  }

  corners
}
