// Finds a place for each ring's number in the diagram. All is measured in the diagram's dots.
import ./grid { Point }

// From a ring's center to where its number's badge touches it from outside, the best first.
const offsets = [(16, -16), (-16, -16), (16, 16), (-16, 16), (0, -23), (23, 0), (-23, 0), (0, 23)]

const ample_room = 32  // A badge that's this far from another circle's center plainly stands apart.
const tile = 56        // This is at least an offset plus ample_room.

// The centers of the rings and badges, filed by the tile that they're in.
type RingsAndBadges { by_tile: Map<Point, List<Point>> = Map() }

fn tile_of(place: Point) -> Point { Point(place.x.floor_div(tile), place.y.floor_div(tile)) }

fn RingsAndBadges.add(edit self, place: Point) {
  @by_tile.get_or_insert(tile_of(place), []).push(place)
}

// The other circles that a ring's badge might come near.
fn RingsAndBadges.around(self, ring: Point) -> List<Point> {
  var near = List<Point>()
  for dy in -1..=1 {
    for dx in -1..=1 {
      if @by_tile.get(tile_of(ring).moved(dx, dy)) is some(circles) { near.extend(circles) }
    }
  }

  near.retain(circle => circle != ring)
  near
}

// The square of the distance to the nearest circle, or of ample_room if that's less.
fn room_at(place: Point, circles: [Point]) -> Int {
  var room = ample_room * ample_room
  for circle in circles {
    (dx, dy) = (circle.x - place.x, circle.y - place.y)
    room = min(room, dx * dx + dy * dy)
  }

  room
}

// Each number goes on the side of its ring that's furthest from the other rings and numbers.
pub fn label_places(rings: [Point]) -> List<Point> {
  var circles = RingsAndBadges {}, labels = List<Point>()
  for ring in rings { circles.add(ring) }
  for ring in rings {
    near = circles.around(ring)
    label = offsets.map(((dx, dy)) => ring.moved(dx, dy)).min_by(place => -room_at(place, near))
      else panic("there are offsets to choose from")
    circles.add(label)
    labels.push(label)
  }

  labels
}
