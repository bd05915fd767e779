// Finds a place for each ring's number in the diagram. All is measured in the diagram's dots.
import ./grid { Point }

// From a ring's center to where its number's badge touches it from outside, the best first.
const offsets = [(16, -16), (-16, -16), (16, 16), (-16, 16), (0, -23), (23, 0), (-23, 0), (0, 23)]

const ample_room = 32  // A badge that's this far from a mark's center plainly isn't part of it.
const tile = 56        // This is at least an offset plus ample_room.

// The centers of the rings and badges, filed by the tile that they're in.
type Marks { by_tile: Map<Point, List<Point>> = Map() }

fn tile_of(place: Point) -> Point { Point(place.x.floor_div(tile), place.y.floor_div(tile)) }

fn Marks.add(edit self, place: Point) { @by_tile.get_or_insert(tile_of(place), []).push(place) }

// The other marks that a ring's badge might come near.
fn Marks.around(self, ring: Point) -> List<Point> {
  var near = List<Point>()
  for dy in -1..=1 {
    for dx in -1..=1 {
      if @by_tile.get(tile_of(ring).moved(dx, dy)) is some(marks) { near.extend(marks) }
    }
  }

  near.retain(mark => mark != ring)
  near
}

// The square of the distance to the nearest mark, or of ample_room if that's less.
fn room_at(place: Point, marks: [Point]) -> Int {
  var room = ample_room * ample_room
  for mark in marks {
    (dx, dy) = (mark.x - place.x, mark.y - place.y)
    room = min(room, dx * dx + dy * dy)
  }

  room
}

// Each number goes on the side of its ring that's furthest from the other rings and numbers.
pub fn label_places(rings: [Point]) -> List<Point> {
  var marks = Marks {}, labels = List<Point>()
  for ring in rings { marks.add(ring) }
  for ring in rings {
    near = marks.around(ring)
    label = offsets.map(((dx, dy)) => ring.moved(dx, dy)).min_by(place => -room_at(place, near))
      else panic("there are offsets to choose from")
    marks.add(label)
    labels.push(label)
  }

  labels
}
