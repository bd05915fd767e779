// Finds the boxes that are drawn just as they were typed. A striped one, such as a flag, stands on
// an open background. A solid one has one ink, and nothing similar touches it.
import ./edges { Edge, Heading, Spot }
import ./grid { Point }
import ./sprite { InkId, Sprite, Tolerance }

const shortest_side = 3
const margin = 2  // How many pixels of background a striped box needs all around it.

// `first` is the top left pixel.
type Rectangle { first: Point, width: Int, height: Int }

// The ring of pixels that's `distance` outside a rectangle, where 1 is the ring that touches it.
fn Rectangle.pixels_outside(self, distance: Int) -> List<Point> {
  Rectangle {
    first: @first.moved(-distance, -distance),
    width: @width + 2 * distance - 1,
    height: @height + 2 * distance - 1,
  }.rim()
}

// The grid points on a rectangle's sides.
fn Rectangle.rim(self) -> List<Point> {
  var points = List<Point>()
  for x in 0..=@width {
    points.extend([@first.moved(x, 0), @first.moved(x, @height)])
  }

  for y in 1..@height { points.extend([@first.moved(0, y), @first.moved(@width, y)]) }
  points
}

// Whether each pixel has the ink of the one that its stripe starts with.
fn Rectangle.has_stripes(self, sprite: Sprite, start_of_stripe: fn(Point) -> Point) -> Bool {
  for y in 0..@height {
    for x in 0..@width {
      pixel = @first.moved(x, y)
      if sprite.ink_at(pixel) != sprite.ink_at(start_of_stripe(pixel)) { return false }
    }
  }

  true
}

// Counts the pixels from `first` that aren't background, and have it on their outer side. The step
// is 1,0 for a top side and 0,1 for a left one.
fn side_length(sprite: Sprite, ground: InkId?, first: Point, dx: Int, dy: Int) -> Int {
  var length = 0, pixel = first
  while sprite.pixels.has(pixel)
      and sprite.ink_at(pixel) != ground
      and sprite.ink_at(pixel.moved(-dy, -dx)) == ground {
    length += 1
    pixel = pixel.moved(dx, dy)
  }

  length
}

// The striped box whose top left pixel this is.
fn striped_box_at(sprite: Sprite, first: Point) -> Rectangle? {
  ground = sprite.ink_at(first.moved(-1, -1))
  if sprite.ink_at(first.moved(-1, 0)) != ground { return none }

  width = side_length(sprite, ground, first, 1, 0)
  if width < shortest_side { return none }
  height = side_length(sprite, ground, first, 0, 1)
  if height < shortest_side { return none }

  box = Rectangle { first, width, height }
  for distance in 1..=margin {
    if box.pixels_outside(distance).any(pixel => sprite.ink_at(pixel) != ground) { return none }
  }

  is_striped = box.has_stripes(sprite, pixel => Point(first.x, pixel.y))
    or box.has_stripes(sprite, pixel => Point(pixel.x, first.y))
  if is_striped { box } else { none }
}

// Counts the pixels in a line from `first` that have its ink.
fn streak(sprite: Sprite, first: Point, dx: Int, dy: Int) -> Int {
  var length = 0, pixel = first
  while sprite.pixels.has(pixel) and sprite.ink_at(pixel) == sprite.ink_at(first) {
    length += 1
    pixel = pixel.moved(dx, dy)
  }

  length
}

// The solid box whose top left pixel this is.
fn solid_box_at(sprite: Sprite, tolerance: Tolerance, first: Point) -> Rectangle? {
  ink = sprite.ink_at(first)
  if [first.moved(-1, 0), first.moved(0, -1)].any(pixel => sprite.ink_at(pixel) == ink) {
    return none
  }

  box = Rectangle { first, width: streak(sprite, first, 1, 0), height: streak(sprite, first, 0, 1) }
  is_solid = min(box.width, box.height) >= shortest_side
    and not box.pixels_outside(1).any(pixel => sprite.are_similar(first, pixel, tolerance))
    and box.has_stripes(sprite, _ => first)
  if is_solid { box } else { none }
}

// Where a sprite's boxes are. One of a single color may be both striped and solid.
pub data Boxes {
  striped_rims: Set<Point> = Set(),  // the grid points on the sides and corners of striped boxes
  solid_corners: Set<Point> = Set(),
  solid_sides: Set<Spot> = Set(),  // every spot on a solid box's rim, apart from its corners
}

pub fn Boxes.have_on_rim(self, point: Point) -> Bool {
  @striped_rims.has(point) or @solid_corners.has(point) or @solid_sides.has(Spot.at(point))
}

fn Boxes.add_solid(edit self, box: Rectangle) {
  var point = box.first
  for heading in Heading.all {
    _ = @solid_corners.add(point)
    length = if heading.dy == 0 { box.width } else { box.height }
    for step in 0..length {
      edge = Edge { from: point, heading }
      if step > 0 { _ = @solid_sides.add(Spot.at(point)) }
      _ = @solid_sides.add(edge.middle())
      point = edge.to()
    }
  }
}

pub fn Boxes.new(sprite: Sprite, tolerance: Tolerance) -> Boxes {
  var boxes = Boxes {}
  for pixel in sprite.pixels.points() {
    if striped_box_at(sprite, pixel) is some(box) { boxes.striped_rims.extend(box.rim()) }
    if solid_box_at(sprite, tolerance, pixel) is some(box) { boxes.add_solid(box) }
  }

  boxes
}
