// The sides of pixels, as steps from one grid point to the next.
import ./grid { Point }

// These are in clockwise order.
pub table Heading | dx: Int | dy: Int {
  east            | 1       | 0
  south           | 0       | 1
  west            | -1      | 0
  north           | 0       | -1
}

pub fn Heading.turned(self, quarters_clockwise: Int) -> Heading {
  Heading.all[(Int(self) + quarters_clockwise).floor_mod(4)]
}

// Returns 1 for a right turn, -1 for a left turn, and otherwise 0.
pub fn Heading.turn_to(self, next: Heading) -> Int { @dx * next.dy - @dy * next.dx }

pub data Edge { from: Point, heading: Heading }

pub fn Edge.to(self) -> Point { @from.moved(@heading.dx, @heading.dy) }
pub fn Edge.reversed(self) -> Edge { @then(2) }

// The edge that starts where this one ends, after a turn.
pub fn Edge.then(self, quarters_clockwise: Int) -> Edge {
  Edge { from: @to(), heading: @heading.turned(quarters_clockwise) }
}

pub fn Edge.right_pixel(self) -> Point {
  match @heading {
    :east => @from
    :south => @from.moved(-1, 0)
    :west => @from.moved(-1, -1)
    :north => @from.moved(0, -1)
  }
}

pub fn Edge.left_pixel(self) -> Point { @reversed().right_pixel() }

// A place where a border can have a corner, which is a grid point or the middle of an edge.
pub data Spot { x_halves: Int, y_halves: Int }

pub fn Spot.at(point: Point) -> Spot { Spot { x_halves: 2 * point.x, y_halves: 2 * point.y } }

pub fn Edge.middle(self) -> Spot {
  Spot { x_halves: 2 * @from.x + @heading.dx, y_halves: 2 * @from.y + @heading.dy }
}

// The grid point that a spot is on, if it's on one.
pub fn Spot.grid_point(self) -> Point? {
  if @x_halves % 2 == 0 and @y_halves % 2 == 0 { Point(@x_halves / 2, @y_halves / 2) } else { none }
}

// The edge that a spot is the middle of, heading east or south. A pixel's center is on no edge.
pub fn Spot.edge(self) -> Edge? {
  from = Point(@x_halves.floor_div(2), @y_halves.floor_div(2))
  match (@x_halves.floor_mod(2), @y_halves.floor_mod(2)) {
    (1, 0) => Edge { from, heading: :east }
    (0, 1) => Edge { from, heading: :south }
    else => none
  }
}

// How a spot is typed, as in 3,4 or 3.5,4.
pub fn Spot.label(self) -> Text { "{F64(@x_halves) / 2.0},{F64(@y_halves) / 2.0}" }

test "a spot is a grid point, the middle of an edge, or neither" {
  (point, heading) = (Point(each(-1, 0, 3), each(-2, 0, 1)), each(Heading.east, Heading.south))
  (corner, edge) = (Spot.at(point), Edge { from: point, heading })
  expect corner.grid_point() == point and corner.edge() is none
  expect edge.middle().edge() == edge and edge.middle().grid_point() is none

  center = Spot { x_halves: corner.x_halves + 1, y_halves: corner.y_halves + 1 }
  expect center.grid_point() is none and center.edge() is none
}
