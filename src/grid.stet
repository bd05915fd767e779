// Positions, and a rectangle of values. x runs to the right and y runs down, both from 0.
//
// A Point names either a pixel or a grid point, where four pixels meet. The grid point (x, y) is
// the top left corner of the pixel (x, y).

pub data Point { x: Int, y: Int }

pub fn Point.new(x: Int, y: Int) -> Point { Point { x, y } }
pub fn Point.moved(self, dx: Int, dy: Int) -> Point { Point(@x + dx, @y + dy) }

pub fn Point.neighbors(self) -> [Point; 8] {
  [
    @moved(-1, -1),
    @moved(0, -1),
    @moved(1, -1),
    @moved(-1, 0),
    @moved(1, 0),
    @moved(-1, 1),
    @moved(0, 1),
    @moved(1, 1),
  ]
}

// One of the two ways to pair pixels across a grid point: falling is \ and rising is /.
pub type Diagonal = falling | rising

pub fn Diagonal.other(self) -> Diagonal {
  if self is :falling { :rising } else { :falling }
}

pub fn Diagonal.pixels(self, point: Point) -> (Point, Point) {
  match self {
    :falling => (point.moved(-1, -1), point)
    :rising => (point.moved(-1, 0), point.moved(0, -1))
  }
}

pub type Grid<T> { pub readonly width: Size, pub readonly rows: List<List<T>> }
  claim every row in @rows { row.size == @width }

pub fn Grid.filled_by<T>(width: Size, height: Size, value_at: fn(Point) -> T) -> Grid<T> {
  Grid {
    width,
    rows: List.filled_by(height, y => List.filled_by(width, x => value_at(Point(x, y)))),
  }
}

pub fn Grid.height(self) -> Size { @rows.size }
pub fn Grid.has(self, point: Point) -> Bool { 0 <= point.x < @width and 0 <= point.y < @height() }

pub fn Grid.at(self, point: Point) -> read T {
  require @has(point)

  @rows[point.y][point.x]
}

// Lists the points in reading order.
pub fn Grid.points(self) -> List<Point> {
  claim every point: Point {
    if @has(point) { result.get(point.y * @width + point.x) == point }
  }

  List.filled_by(@width * @height(), index => Point(index % @width, index / @width))
}
