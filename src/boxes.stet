// Finds the boxes that are drawn just as they were typed. A striped one, such as a flag, stands on
// an open background. A solid one has one ink, and nothing similar touches it.
//
// The later stages don't look at the boxes themselves, and only ask the questions at the end.
import ./edges { Edge, Heading, Spot }
import ./grid { Point }
import ./sprite { InkId, Sprite, Tolerance }

const shortest_side = 3
const margin = 2  // How many pixels of background a striped box needs all around it.

// `first` is the top left pixel.
type Rectangle { first: Point, width: Int, height: Int }

// The edges around a rectangle, clockwise from its top left corner.
fn Rectangle.rim(self) -> List<Edge> {
  var edges = List<Edge>(), from = @first
  edges.reserve(2 * (@width + @height))
  for heading in Heading.all {
    for _ in 0..if heading.dy == 0 { @width } else { @height } {
      edge = Edge { from, heading }
      edges.push(edge)
      from = edge.to()
    }
  }

  edges
}

fn Rectangle.has_corner(self, point: Point) -> Bool {
  (point.x == @first.x or point.x == @first.x + @width)
    and (point.y == @first.y or point.y == @first.y + @height)
}

// Tests the ring of pixels that's `distance` outside a rectangle, where 1 is the ring that touches
// it.
fn Rectangle.any_outside(self, distance: Int, is_found: fn(Point) -> Bool) -> Bool {
  ring = Rectangle {
    first: @first.moved(-distance, -distance),
    width: @width + 2 * distance - 1,
    height: @height + 2 * distance - 1,
  }

  ring.rim().any(edge => is_found(edge.from))
}

fn Rectangle.all_pixels(self, passes: fn(Point) -> Bool) -> Bool {
  for y in 0..@height {
    for x in 0..@width {
      if not passes(@first.moved(x, y)) { return false }
    }
  }

  true
}

// Whether each pixel has the ink of the one that its stripe starts with, across or down.
fn Rectangle.has_stripes(self, sprite: Sprite) -> Bool {
  @all_pixels(pixel => sprite.ink_at(pixel) == sprite.ink_at(Point(@first.x, pixel.y)))
    or @all_pixels(pixel => sprite.ink_at(pixel) == sprite.ink_at(Point(pixel.x, @first.y)))
}

// Counts the pixels from `first` that aren't background, and have it on their outer side. The step
// is 1,0 for a top side and 0,1 for a left one.
fn side_length(sprite: Sprite, ground: InkId?, first: Point, dx: Int, dy: Int) -> Int {
  var length = 0, pixel = first
  while sprite.pixels.has(pixel)
      and sprite.ink_at(pixel) != ground
      and sprite.ink_at(pixel.moved(-dy, -dx)) == ground {
    length += 1
    pixel = pixel.moved(dx, dy)
  }

  length
}

// The striped box whose top left pixel this is.
fn striped_box_at(sprite: Sprite, first: Point) -> Rectangle? {
  ground = sprite.ink_at(first.moved(-1, -1))
  if sprite.ink_at(first.moved(-1, 0)) != ground { return none }

  width = side_length(sprite, ground, first, 1, 0)
  if width < shortest_side { return none }
  height = side_length(sprite, ground, first, 0, 1)
  if height < shortest_side { return none }

  box = Rectangle { first, width, height }
  for distance in 1..=margin {
    if box.any_outside(distance, pixel => sprite.ink_at(pixel) != ground) { return none }
  }

  if box.has_stripes(sprite) { box } else { none }
}

// Counts the pixels in a line from `first` that have its ink.
fn streak(sprite: Sprite, first: Point, dx: Int, dy: Int) -> Int {
  var length = 0, pixel = first
  while sprite.pixels.has(pixel) and sprite.ink_at(pixel) == sprite.ink_at(first) {
    length += 1
    pixel = pixel.moved(dx, dy)
  }

  length
}

// The solid box whose top left pixel this is.
fn solid_box_at(sprite: Sprite, tolerance: Tolerance, first: Point) -> Rectangle? {
  ink = sprite.ink_at(first)
  if [first.moved(-1, 0), first.moved(0, -1)].any(pixel => sprite.ink_at(pixel) == ink) {
    return none
  }

  box = Rectangle { first, width: streak(sprite, first, 1, 0), height: streak(sprite, first, 0, 1) }
  is_solid = min(box.width, box.height) >= shortest_side
    and not box.any_outside(1, pixel => sprite.are_similar(first, pixel, tolerance))
    and box.all_pixels(pixel => sprite.ink_at(pixel) == ink)
  if is_solid { box } else { none }
}

// What a spot is to the boxes whose rims pass through it. Boxes may touch, and a thick stripe may
// be a solid box too, so it can be several of these.
type Rim { is_striped: Bool = false, is_solid_corner: Bool = false, is_solid_side: Bool = false }

// Where a sprite's boxes are. A striped box is known only by its grid points, and a solid one by
// the middles of its edges too.
pub type Boxes { rims: Map<Spot, Rim> = Map() }

fn Boxes.add_striped(edit self, box: Rectangle) {
  for edge in box.rim() {
    @rims.get_or_insert(Spot.at(edge.from), Rim {}).is_striped = true
  }
}

fn Boxes.add_solid(edit self, box: Rectangle) {
  for edge in box.rim() {
    edit start = @rims.get_or_insert(Spot.at(edge.from), Rim {})
    if box.has_corner(edge.from) {
      start.is_solid_corner = true
    } else {
      start.is_solid_side = true
    }

    @rims.get_or_insert(edge.middle(), Rim {}).is_solid_side = true
  }
}

pub fn Boxes.new(sprite: Sprite, tolerance: Tolerance) -> Boxes {
  var boxes = Boxes {}
  for pixel in sprite.pixels.points() {
    if striped_box_at(sprite, pixel) is some(box) { boxes.add_striped(box) }
    if solid_box_at(sprite, tolerance, pixel) is some(box) { boxes.add_solid(box) }
  }

  boxes
}

fn Boxes.rim_at(self, spot: Spot) -> Rim { @rims.get(spot) else Rim {} }

pub fn Boxes.have_on_rim(self, point: Point) -> Bool { @rims.has(Spot.at(point)) }
pub fn Boxes.have_on_striped_rim(self, point: Point) -> Bool { @rim_at(Spot.at(point)).is_striped }

// A solid box's sides are kept straight, whatever meets them.
pub fn Boxes.keep_straight(self, spot: Spot) -> Bool { @rim_at(spot).is_solid_side }

// A solid box's corner is kept square, even if the border that carries on there is straight. On a
// striped box's rim, so is every turn, which squares the ends of its stripes too.
pub fn Boxes.keep_square(self, point: Point, has_turn: Bool) -> Bool {
  rim = @rim_at(Spot.at(point))
  rim.is_solid_corner or (rim.is_striped and has_turn)
}
