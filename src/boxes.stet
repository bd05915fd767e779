// Finds the striped boxes, such as flags, that stand on an open background.
import ./grid { Point }
import ./sprite { InkId, Sprite }

const shortest_side = 3
const margin = 2  // How many pixels of background a box needs all around it.

// `first` is the top left pixel.
type Rectangle { first: Point, width: Int, height: Int }

// The ring of pixels that's `distance` outside a rectangle, where 1 is the ring that touches it.
fn Rectangle.pixels_outside(self, distance: Int) -> List<Point> {
  Rectangle {
    first: @first.moved(-distance, -distance),
    width: @width + 2 * distance - 1,
    height: @height + 2 * distance - 1,
  }.rim()
}

// The grid points on a rectangle's sides.
fn Rectangle.rim(self) -> List<Point> {
  var points = List<Point>()
  for x in 0..=@width {
    points.extend([@first.moved(x, 0), @first.moved(x, @height)])
  }

  for y in 1..@height { points.extend([@first.moved(0, y), @first.moved(@width, y)]) }
  points
}

// Whether each pixel has the ink of the one that its stripe starts with.
fn Rectangle.has_stripes(self, sprite: Sprite, start_of_stripe: fn(Point) -> Point) -> Bool {
  for y in 0..@height {
    for x in 0..@width {
      pixel = @first.moved(x, y)
      if sprite.ink_at(pixel) != sprite.ink_at(start_of_stripe(pixel)) { return false }
    }
  }

  true
}

// Counts the pixels from `first` that aren't background, and have it on their outer side. The step
// is 1,0 for a top side and 0,1 for a left one.
fn side_length(sprite: Sprite, ground: InkId?, first: Point, dx: Int, dy: Int) -> Int {
  var length = 0, pixel = first
  while sprite.pixels.has(pixel)
      and sprite.ink_at(pixel) != ground
      and sprite.ink_at(pixel.moved(-dy, -dx)) == ground {
    length += 1
    pixel = pixel.moved(dx, dy)
  }

  length
}

// The striped box whose top left pixel this is.
fn box_at(sprite: Sprite, first: Point) -> Rectangle? {
  ground = sprite.ink_at(first.moved(-1, -1))
  if sprite.ink_at(first.moved(-1, 0)) != ground { return none }

  width = side_length(sprite, ground, first, 1, 0)
  if width < shortest_side { return none }
  height = side_length(sprite, ground, first, 0, 1)
  if height < shortest_side { return none }

  box = Rectangle { first, width, height }
  for distance in 1..=margin {
    if box.pixels_outside(distance).any(pixel => sprite.ink_at(pixel) != ground) { return none }
  }

  is_striped = box.has_stripes(sprite, pixel => Point(first.x, pixel.y))
    or box.has_stripes(sprite, pixel => Point(pixel.x, first.y))
  if is_striped { box } else { none }
}

// The grid points on the sides of every striped box. One of a single color counts too.
pub fn striped_box_rims(sprite: Sprite) -> Set<Point> {
  var rims = Set<Point>()
  for pixel in sprite.pixels.points() {
    if box_at(sprite, pixel) is some(box) { rims.extend(box.rim()) }
  }

  rims
}
