// Decides which diagonal neighbors belong together.
import ./grid { Diagonal, Grid, Point }
import ./overrides { Overrides }
import ./sprite { Sprite, Tolerance }
import ./votes { Likeness, Votes }

const close_margin = 5

// Why a crossing was settled as it was.
pub type Grounds = vote(Votes) | checkered

// A grid point where both diagonals wanted a link, and how that's settled unless it's overruled.
pub data Crossing { point: Point, winner: Diagonal?, grounds: Grounds }

pub fn Crossing.is_close(self) -> Bool {
  :vote(votes) = @grounds else return true
  margin = (votes.falling - votes.rising).abs()
  margin <= max(close_margin, min(votes.falling, votes.rising))
}

// Each grid point has room for just one diagonal, which is why links can't cross.
pub data Links { diagonals: Grid<Diagonal?>, crossings: List<Crossing> }

// Whether the two pixels on a diagonal are each the corner of a solid 2 by 2 block. Among graded
// shades, it matters which pixel a block is compared with, and only that corner favors no side.
fn has_solid_ends(likeness: Likeness, point: Point, diagonal: Diagonal) -> Bool {
  (a, b) = diagonal.pixels(point)
  [(a, b), (b, a)].all(((corner, opposite)) => {
    (dx, dy) = (corner.x - opposite.x, corner.y - opposite.y)
    [corner.moved(dx, 0), corner.moved(0, dy), corner.moved(dx, dy)].all(
      pixel => likeness.joins(corner, pixel)
    )
  })
}

// Whether four solid blocks meet at a grid point, as on a racing flag.
fn is_checkered(likeness: Likeness, point: Point) -> Bool {
  Diagonal.all.all(diagonal => has_solid_ends(likeness, point, diagonal))
}

fn brightness(sprite: Sprite, point: Point, diagonal: Diagonal) -> Int {
  (a, b) = diagonal.pixels(point)
  sprite.color_at(a).brightness() + sprite.color_at(b).brightness()
}

fn settle(likeness: Likeness, point: Point) -> Crossing {
  if is_checkered(likeness, point) { return Crossing { point, winner: none, grounds: :checkered } }

  // A tie goes to the darker pair, since outlines are usually dark.
  votes = likeness.votes(point)
  falling = (votes.falling, -brightness(likeness.sprite, point, :falling))
  rising = (votes.rising, -brightness(likeness.sprite, point, :rising))
  winner: Diagonal? = if falling > rising {
    :falling
  } else if rising > falling {
    :rising
  } else {
    none
  }

  Crossing { point, winner, grounds: :vote(votes) }
}

fn wants_link(likeness: Likeness, point: Point, diagonal: Diagonal) -> Bool {
  (a, b) = diagonal.pixels(point)
  likeness.joins(a, b)
}

// Where all four pixels are shades of one color, only equal ones count as similar, so that a line
// of subtle shading holds together too.
fn likeness_at(sprite: Sprite, tolerance: Tolerance, point: Point) -> Likeness {
  loose = Likeness { sprite, tolerance }
  (a, d) = Diagonal.falling.pixels(point)
  (b, c) = Diagonal.rising.pixels(point)
  is_one_color = loose.joins(a, d)
    and loose.joins(b, c)
    and [a, d].any(pixel => loose.joins(pixel, b) or loose.joins(pixel, c))
  Likeness { sprite, tolerance: if is_one_color { 0 } else { tolerance } }
}

// A link is part of an outline, unless it's open ground that passes between two unlike shapes.
pub fn is_outline(sprite: Sprite, tolerance: Tolerance, point: Point, link: Diagonal) -> Bool {
  likeness = likeness_at(sprite, tolerance, point)
  is_open_ground = has_solid_ends(likeness, point, link)
    and wants_link(likeness, point, link)
    and not wants_link(likeness, point, link.other())
  not is_open_ground
}

fn suggest(sprite: Sprite, tolerance: Tolerance) -> Links {
  var crossings = List<Crossing>()
  diagonals = Grid.filled_by<Diagonal?>(sprite.width() + 1, sprite.height() + 1, point => {
    likeness = likeness_at(sprite, tolerance, point)
    match (wants_link(likeness, point, :falling), wants_link(likeness, point, :rising)) {
      (false, false) => none
      (true, false) => :falling
      (false, true) => :rising
      (true, true) if likeness.joins(point, point.moved(-1, 0)) => none  // It's a flat area.
      (true, true) => {
        crossing = settle(likeness, point)
        crossings.push(crossing)
        crossing.winner
      }
    }
  })

  Links { diagonals, crossings }
}

pub fn Links.new(
  sprite: Sprite,
  tolerance: Tolerance,
  overrides: Overrides = Overrides {},
) -> Links {
  // An override always wins.
  claim every point, chosen in overrides.links {
    if result.diagonals.has(point) { result.diagonals.at(point) == chosen }
  }

  Links { diagonals: suggested, crossings } = suggest(sprite, tolerance)
  diagonals = Grid.filled_by<Diagonal?>(suggested.width, suggested.height(), point => {
    if overrides.links.has(point) { overrides.links[point] } else { suggested.at(point) }
  })

  Links { diagonals, crossings }
}

// Whether a link anywhere in the grid joins two pixels, of which `left` is the left one.
spec fn Links.joins(self, left: Point, right: Point) -> Bool {
  any point: Point {
    @diagonals.has(point)
      and @diagonals.at(point) is some(link)
      and link.pixels(point) == (left, right)
  }
}

// In any square of four pixels, at most one of the two diagonal pairs is linked.
pub proof fn links_never_cross(links: Links, x: Size, y: Size) {
  claim not (links.joins(Point(x, y), Point(x + 1, y + 1))
    and links.joins(Point(x, y + 1), Point(x + 1, y)))
}
