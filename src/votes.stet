// Weighs two diagonals that cross, by the three heuristics of Kopf and Lischinski's "Depixelizing
// Pixel Art" (2011).
import ./grid { Diagonal, Point }
import ./sprite { Sprite, Tolerance }

const curve_reach = 32  // How many links a curve is followed for, in each direction.
const window = 8        // The side of the square in which a feature's thinness is judged.
const loose_end_votes = 5

// The sprite, seen as a graph in which every pair of similar neighbors is linked.
pub data Likeness { sprite: read Sprite, tolerance: Tolerance }

pub fn Likeness.joins(self, first: Point, second: Point) -> Bool {
  @sprite.are_similar(first, second, @tolerance)
}

fn Likeness.link_count(self, pixel: Point) -> Int {
  pixel.neighbors().count(neighbor => @joins(pixel, neighbor))
}

// Counts the links that carry on in single file beyond the one from `start` to `end`, going no
// further than `stop`. Also returns the pixel that they reach.
fn Likeness.curve_beyond(self, start: Point, end: Point, stop: Point) -> (Int, Point) {
  var previous = start, current = end, length = 0
  while length < curve_reach and current != stop and @link_count(current) == 2 {
    neighbors = current.neighbors()
    next = neighbors.find_where(neighbor => neighbor != previous and @joins(current, neighbor))
      else panic("a pixel with two links has one that leads on")
    previous = replace(edit current, neighbors[next])
    length += 1
  }

  (length, current)
}

// On a closed curve, the way back stops where the way ahead did, so that no link counts twice.
fn Likeness.curve_length(self, a: Point, b: Point) -> Int {
  (ahead, reached) = @curve_beyond(a, b, stop: a)
  (behind, _) = @curve_beyond(b, a, stop: reached)
  behind + 1 + ahead
}

// Counts the pixels that `start` is connected to within the window around a grid point.
fn Likeness.patch_size(self, point: Point, start: Point) -> Int {
  corner = point.moved(-window / 2, -window / 2)
  var seen = [[false; window]; window], waiting: List<Point> = [start], size = 0
  seen[start.y - corner.y][start.x - corner.x] = true
  while waiting.pop() is some(pixel) {
    size += 1
    for neighbor in pixel.neighbors() {
      (x, y) = (neighbor.x - corner.x, neighbor.y - corner.y)
      if 0 <= x < window and 0 <= y < window and not seen[y][x] and @joins(pixel, neighbor) {
        seen[y][x] = true
        waiting.push(neighbor)
      }
    }
  }

  size
}

type Evidence { curve_length: Int, patch_size: Int, has_loose_end: Bool }

fn Likeness.evidence(self, point: Point, diagonal: Diagonal) -> Evidence {
  (a, b) = diagonal.pixels(point)
  Evidence {
    curve_length: @curve_length(a, b),
    patch_size: @patch_size(point, a),
    has_loose_end: @link_count(a) == 1 or @link_count(b) == 1,
  }
}

// A diagonal earns votes for being on the longer curve, for being in the thinner feature, and for
// being a pixel's only link.
fn Evidence.votes_against(self, rival: Evidence) -> Int {
  max(@curve_length - rival.curve_length, 0)
    + max(rival.patch_size - @patch_size, 0)
    + if @has_loose_end { loose_end_votes } else { 0 }
}

pub data Votes { falling: Int, rising: Int }

pub fn Likeness.votes(self, point: Point) -> Votes {
  falling = @evidence(point, :falling)
  rising = @evidence(point, :rising)
  Votes { falling: falling.votes_against(rising), rising: rising.votes_against(falling) }
}
