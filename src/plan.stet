// Everything that's decided about a sprite before any curve is drawn.
import ./borders { Border, Junction, arms, find_junctions, is_border, junction_at, trace_all }
import ./boxes { Boxes }
import ./corners { Corners, Finish, is_crossroads, is_frame_corner, is_excused }
import ./edges { Spot }
import ./grid { Diagonal, Grid, Point }
import ./links { Links }
import ./overrides { Overrides, corner_line, link_line }
import ./sprite { Sprite, Tolerance }

pub type Plan {
  pub readonly sprite: Sprite,
  pub readonly overrides: Overrides,
  pub readonly links: Links,
  pub readonly boxes: Boxes,
  pub readonly junctions: Grid<Junction>,
  pub readonly borders: List<Border>,
  pub readonly corners: Corners,
}
  // The borders join up as the links say, at every grid point.
  claim @junctions.width == @sprite.width() + 1 and @junctions.height() == @sprite.height() + 1
  claim every point: Point {
    if @junctions.has(point) {
      @links.diagonals.has(point)
        and @junctions.at(point).fits(@sprite, point)
        and @junctions.at(point).obeys(@sprite, point, @links.diagonals.at(point))
    }
  }

  // A border ends only where it meets others, so no one-pixel point is excused for want of a turn.
  claim every point: Point {
    if @junctions.has(point) { @junctions.at(point).joins_lone_pair(@sprite, point) }
  }

  // A letter's border carries on past a third color, unless a link or a box comes first.
  claim every point: Point {
    if @junctions.has(point)
        and @links.diagonals.at(point) is none
        and not @boxes.have_on_rim(point) {
      @junctions.at(point).follows_lettering(@sprite, point)
    }
  }

  // Every override is carried out, but none makes a corner in a straight border.
  claim every point, chosen in @overrides.links {
    @links.diagonals.has(point) and @links.diagonals.at(point) == chosen
  }
  claim every spot, chosen in @overrides.corners {
    @corners.finish(spot) == if is_excused(@sprite, @junctions, spot) { :round } else { chosen }
  }
  claim every spot, chosen in @overrides.corners {
    if chosen is :round { turns_if_borders_meet(@sprite, @junctions, spot) }
  }

  // A right angle with both sides at least 3 is never rounded without an override or a close call.
  claim every border in @borders { @corners.account_for(border, @overrides) }

// If three or more borders meet at a spot, a level one carries on into an upright one.
spec fn turns_if_borders_meet(sprite: Sprite, junctions: Grid<Junction>, spot: Spot) -> Bool {
  point = Point(spot.x_halves / 2, spot.y_halves / 2)
  if spot != Spot.at(point) or arms(sprite, point).size < 3 { return true }
  junctions.has(point)
    and (junctions.at(point).partner(:east) is some(:north | :south)
      or junctions.at(point).partner(:west) is some(:north | :south))
}

// An override that couldn't show in the picture. It's refused, since it mustn't silently lose.
pub data Unworkable { override: Text, reason: Text }

fn is_between_pixels(sprite: Sprite, point: Point) -> Bool {
  0 < point.x < sprite.width() and 0 < point.y < sprite.height()
}

fn link_obstacle(sprite: Sprite, point: Point) -> Text? {
  if not is_between_pixels(sprite, point) { return "that isn't a point between four pixels" }

  if arms(sprite, point).size < 3 {
    "no borders meet there, so a link changes nothing"
  } else {
    none
  }
}

fn rounding_obstacle(sprite: Sprite, point: Point, junction: Junction) -> Text? {
  if is_frame_corner(sprite, point) { return "with no clear color, the frame has to be square" }
  if is_crossroads(sprite, point, junction) {
    return "four corners meet there, so link two of them first"
  }

  if arms(sprite, point).size >= 3 and junction.runs_straight() {
    advice = if is_between_pixels(sprite, point) { ", so link two pixels there first" } else { "" }
    return "a border runs straight through there{advice}"
  }

  none
}

fn has_border_at(sprite: Sprite, spot: Spot) -> Bool {
  if spot.grid_point() is some(point) { return not arms(sprite, point).is_empty() }
  spot.edge() is some(edge) and is_border(sprite, edge)
}

fn corner_obstacle(sprite: Sprite, junctions: Grid<Junction>, spot: Spot, finish: Finish) -> Text? {
  claim if result is none and finish is :round { turns_if_borders_meet(sprite, junctions, spot) }

  if not has_border_at(sprite, spot) { return "no border passes there" }

  point = try spot.grid_point()
  if finish is :round { rounding_obstacle(sprite, point, junctions.at(point)) } else { none }
}

pub fn Plan.new(take sprite: Sprite, tolerance: Tolerance, take overrides: Overrides) -> Plan {
  claim if succeeds { result.overrides == old overrides }

  links = Links(sprite, tolerance, overrides)
  for point, link in overrides.links {
    if link_obstacle(sprite, point) is some(reason) {
      fail Unworkable { override: link_line(point, link), reason }
    }
  }

  boxes = Boxes(sprite, tolerance)
  junctions = find_junctions(sprite, boxes, links.diagonals)
  for spot, finish in overrides.corners {
    if corner_obstacle(sprite, junctions, spot, finish) is some(reason) {
      fail Unworkable { override: corner_line(spot, finish), reason }
    }
  }

  borders = trace_all(sprite, junctions)
  corners = Corners(sprite, tolerance, boxes, junctions, borders, overrides)
  Plan { sprite, overrides, links, boxes, junctions, borders, corners }
}

pub fn Plan.would_accept_corner(self, spot: Spot, finish: Finish) -> Bool {
  corner_obstacle(@sprite, @junctions, spot, finish) is none
}

// A link also decides which borders turn, so it has to leave a turn for a round corner there.
pub fn Plan.would_accept_link(self, point: Point, link: Diagonal?) -> Bool {
  link_obstacle(@sprite, point) is none
    and (@overrides.corners.get(Spot.at(point)) is not some(:round)
      or rounding_obstacle(@sprite, point, junction_at(@sprite, @boxes, point, link)) is none)
}
