// Reads an SVG back and paints it as a viewer would, for tests of what's really in the picture.
//
// It works from the text alone, and shares no geometry with the code that it checks. It panics at
// any markup that it doesn't know, since that might change what a real viewer shows.
import vectors { Vec2, vec2 }
import ./grid { Grid, Point }

// A place in the picture, in the units of its viewBox.
pub type Position = Vec2<F64>

pub type Bezier = [Position; 4]

const chords_per_curve = 16  // With a power of two, the sums below are exact.

fn position_on(curve: Bezier, step: Int) -> Position {
  t = F64(step) / F64(chords_per_curve)
  (a, b, c) = (curve[0].mix(curve[1], t), curve[1].mix(curve[2], t), curve[2].mix(curve[3], t))
  a.mix(b, t).mix(b.mix(c, t), t)
}

fn chords(curve: Bezier) -> List<(Position, Position)> {
  ends = List.filled_by(chords_per_curve + 1, step => position_on(curve, step))
  List.filled_by(chords_per_curve, step => (ends[step], ends[step + 1]))
}

// Whether a curve's control points reach the rectangle from `low` to `high`.
fn may_enter(curve: Bezier, low: Position, high: Position) -> Bool {
  curve.any(point => point.y >= low.y)
    and curve.any(point => point.y <= high.y)
    and curve.any(point => point.x >= low.x)
    and curve.any(point => point.x <= high.x)
}

// One <path>.
pub data Layer { color: Text, outlines: List<List<Bezier>> }

pub fn Layer.curves(self) -> List<Bezier> { @outlines.flat_map(outline => outline) }

pub data View {
  dots: Position,
  size: Position,
  stroke_width: F64,
  is_crisp: Bool,
  layers: List<Layer>,
}

fn number(text: Str) -> F64 { text.to_float() else panic("expected a number") }

fn positions(text: Str) -> List<Position> {
  text.words().map(number).chunks(2).map(pair => vec2(pair[0], pair[1]))
}

fn read_outline(subpath: Str) -> List<Bezier> {
  steps = (subpath.strip_suffix("Z") else panic("expected a Z")).split('C').map(positions)
  [start] = steps[0] else panic("a move has one point")
  var curves = List<Bezier>(), pen = start
  for step in steps[1..] {
    [a, b, end] = step else panic("a curve has three points")
    curves.push([pen, a, b, end])
    pen = end
  }

  // Z draws a straight line back to the start, however far that is.
  if pen != start { curves.push([pen, pen, start, start]) }
  curves
}

// Returns the values of a tag's attributes, if the rest of it is exactly `form`.
fn values_in(tag: Str, form: Str) -> List<Text>? {
  pieces = tag.words().list().join(" ").split('\'').map(piece => copy piece)
  if pieces.chunks(2).map(pair => pair[0]).join("?") != form { return none }
  pieces[1..].chunks(2).map(pair => pair[0])
}

fn read_layer(tag: Str) -> Layer {
  some([fill, stroke, path]) =
    values_in(tag, "path fill=? stroke=? d=?/>") else panic("unknown tag")
  if stroke != fill { panic("a shape is stroked in another color") }
  subpaths = (path.strip_prefix("M") else panic("expected a move")).split('M')
  Layer { color: fill, outlines: subpaths.map(read_outline) }
}

pub fn View.new(svg: Str) -> View {
  tags = svg.split('<').list()
  if tags[0] != "" or tags.last_items(2).map(tag => tag.trim()) != ["/g>", "/svg>"] {
    panic("expected one group in an <svg>")
  }

  some(["http://www.w3.org/2000/svg", width, height, view_box]) =
    values_in(tags[1], "svg xmlns=? width=? height=? viewBox=?>") else panic("unknown <svg>")
  [size] = positions(view_box.trim_prefix("0 0 ")) else panic("unknown viewBox")

  // Only a round join is sure to stay within half the stroke's width of its outline.
  is_crisp = values_in(tags[2], "g stroke-width=? shape-rendering=?>") is some(["0", "crispEdges"])
  stroke_width = match values_in(tags[2], "g stroke-width=? stroke-linejoin=?>") {
    some([thickness, "round"]) => number(thickness)
    else => if is_crisp { 0.0 } else { panic("unknown <g>") }
  }

  View {
    dots: vec2(number(width), number(height)),
    size,
    stroke_width,
    is_crisp,
    layers: tags[3..tags.size - 2].map(read_layer),
  }
}

// A sprite on a banner. Its top left corner is in the banner's dots.
pub data PlacedSprite { corner: Position, is_mirrored: Bool, view: View }

// Reads what follows the name in an inner <svg>, as if that were a file of its own.
fn read_placed_sprite(markup: Str) -> PlacedSprite {
  (tag, some(inside)) = markup.cut('>') else panic("expected a whole tag")
  some([x, y, width, height, view_box, "hidden"]) = values_in(
    "{tag}>",
    "x=? y=? width=? height=? viewBox=? overflow=?>",
  ) else panic("unknown <svg>")
  flip = "<g transform='translate({view_box.words().list()[2]} 0) scale(-1 1)'>"
  flipped = inside.trim().strip_prefix(flip)
  content: Text = if flipped is some(rest) { rest.replace("</g></g>", "</g>") } else { inside }
  size = "width='{width}' height='{height}' viewBox='{view_box}'"
  PlacedSprite {
    corner: vec2(number(x), number(y)),
    is_mirrored: flipped is not none,
    view: View("<svg xmlns='http://www.w3.org/2000/svg' {size}>{content}"),
  }
}

pub data Circle { center: Position, radius: F64, color: Text, is_crisp: Bool }

fn read_circle(tag: Str) -> Circle {
  some([x, y, radius, color, rendering]) =
    values_in(tag, "circle cx=? cy=? r=? fill=? shape-rendering=?/>") else panic("unknown tag")
  center = vec2(number(x), number(y))
  Circle { center, radius: number(radius), color, is_crisp: rendering == "crispEdges" }
}

pub data BannerView {
  printed_size: Text,
  dots: Position,
  background: Text,
  circles: List<Circle>,
  sprites: List<PlacedSprite>,
}

pub fn BannerView.new(svg: Str) -> BannerView {
  parts =
    (svg.trim().strip_suffix("</svg>") else panic("expected an end")).split_text("<svg").list()
  ["", head, ..] = parts else panic("expected an <svg>")
  tags = head.split('<').list()
  [root, rectangle, ..] = tags else panic("expected a background")
  some(["http://www.w3.org/2000/svg", width, height, view_box, "none"]) = values_in(
    root,
    "xmlns=? width=? height=? viewBox=? preserveAspectRatio=?>",
  ) else panic("unknown <svg>")
  some([across, down, background, "crispEdges"]) = values_in(
    rectangle,
    "rect width=? height=? fill=? shape-rendering=?/>",
  ) else panic("unknown <rect>")
  if view_box != "0 0 {across} {down}" { panic("the background doesn't fill the banner") }

  BannerView {
    printed_size: "{width} {height}",
    dots: vec2(number(across), number(down)),
    background,
    circles: tags[2..].map(read_circle),
    sprites: parts[2..].map(read_placed_sprite),
  }
}

// What fills a place. It's muddled if shapes overlap there, or an outline is twisted.
pub type Fill = bare | color(Text) | muddled

// Even rows and columns of places to look at.
pub data Lattice { first: Position, spacing: F64, columns: Size, rows: Size }

// The middle of each dot, in a picture that's `scale` times as large as its sprite.
pub fn Lattice.over(width: Size, height: Size, scale: Size) -> Lattice {
  spacing = 1000.0 / F64(scale)
  first = vec2(spacing, spacing) / 2.0
  Lattice { first, spacing, columns: width * scale, rows: height * scale }
}

pub fn Lattice.position(self, sample: Point) -> Position {
  @first + vec2(F64(sample.x), F64(sample.y)) * @spacing
}

// Counts how often a layer's outlines go clockwise around each sample.
fn Layer.windings(self, lattice: Lattice) -> List<List<Int>> {
  var rows = List.filled(lattice.rows, List.filled(lattice.columns + 1, 0))
  last = lattice.position(Point(lattice.columns, lattice.rows))
  for curve in @curves() {
    if not may_enter(curve, vec2(-F64.infinity(), lattice.first.y), last) { continue }
    for (from, to) in chords(curve) {
      // Working from the top rounds alike for both sides, so a sample on a border gets just one.
      (upper, lower, change) = if to.y < from.y { (to, from, 1) } else { (from, to, -1) }
      (a, b) =
        ((upper - lattice.first) / lattice.spacing, (lower - lattice.first) / lattice.spacing)
      top = a.y.ceil().to_int_clamped(0, lattice.rows)
      for y in top..b.y.ceil().to_int_clamped(0, lattice.rows) {
        x = a.mix(b, (F64(y) - a.y) / (b.y - a.y)).x
        rows[y][x.ceil().to_int_clamped(0, lattice.columns)] += change
      }
    }
  }

  for edit row in rows {
    for x in 1..row.size { row[x] += row[x - 1] }
  }

  rows
}

pub fn View.fills(self, lattice: Lattice) -> Grid<Fill> {
  windings = @layers.map(layer => layer.windings(lattice))
  Grid.filled_by(lattice.columns, lattice.rows, sample => {
    var fill = Fill.bare
    for index, layer in @layers {
      match windings[index][sample.y][sample.x] {
        0 => {}
        1 if fill is :bare => fill = :color(layer.color)
        else => fill = :muddled
      }
    }

    fill
  })
}

fn comes_near(curve: Bezier, place: Position, radius: F64) -> Bool {
  reach = vec2(radius, radius)
  may_enter(curve, place - reach, place + reach) and chords(curve).any(((a, b)) => {
    along = if a == b { 0.0 } else { (place - a).dot(b - a) / (b - a).length_squared() }
    (a.mix(b, along.clamp(0.0, 1.0)) - place).length() <= radius
  })
}

// Whether any outline comes within `radius` of a place.
pub fn View.has_outline_near(self, place: Position, radius: F64) -> Bool {
  @layers.any(
    layer => layer.outlines.any(outline => outline.any(curve => comes_near(curve, place, radius)))
  )
}

// A place where an outline changes direction at once, and by how many degrees to the right.
pub data Kink { place: Position, degrees: F64 }

fn first_tangent(curve: [Position]) -> Position {
  (curve.first_where(point => point != curve[0]) else curve[0]) - curve[0]
}

pub fn View.kinks(self, color: Str) -> List<Kink> {
  var kinks = List<Kink>()
  for outline in @layers.filter(layer => layer.color == color).flat_map(layer => layer.outlines) {
    for index, curve in outline {
      into = -first_tangent(curve.reversed())
      out = first_tangent(outline[(index + 1) % outline.size])

      // This allows for each control point being rounded to a whole unit.
      if into.dot(out) <= 0.0 or into.cross(out).abs() > 1.5 * (into.length() + out.length()) {
        kinks.push(Kink {
          place: curve[3],
          degrees: into.cross(out).atan2(into.dot(out)).to_degrees(),
        })
      }
    }
  }

  kinks
}

test "the viewer tells a fill from a hole, an overlap and an outline that runs backward" {
  square = "C0 0 9 0 9 0C9 0 9 9 9 9C9 9 0 9 0 9Z"
  view = View("""
    <svg xmlns='http://www.w3.org/2000/svg' width='24' height='18' viewBox='0 0 12 9'>
    <g stroke-width='2' stroke-linejoin='round'>
    <path fill='red' stroke='red' d='M0 0{square}M2 1C2 1 2 8 2 8C2 8 6 1 6 1Z'/>
    <path fill='blue' stroke='blue' d='M6 1C6 1 9 1 9 1C9 1 6 9 6 9ZM10 0C10 9 14 9 14 0Z'/>
    </g>
    </svg>
    """)
  fills = view.fills(Lattice { first: vec2(0.5, 4.0), spacing: 2.0, columns: 8, rows: 1 })
  red = Fill.color("red")
  expect fills.rows == [[red, :bare, red, :muddled, red, :muddled, :muddled, :bare]]
  expect view.kinks("red")[0] == Kink { place: vec2(9.0, 0.0), degrees: 90.0 }
  expect view.has_outline_near(vec2(-1.0, 4.0), 1.1)
  expect not view.has_outline_near(vec2(-1.0, 4.0), 0.9)
}
