// Draws the enlargement as an SVG.
import markup
import ./arcs { clearance, units_per_pixel }
import ./banner { Length, Paper }
import ./grid { Point }
import ./layout { Layout, Placement }
import ./marks { Mark }
import ./shapes { Curve, Shape, across, down, misses }
import ./sprite { Rgb, Sprite }
import ./style { Scale, Softening, Style }

fn path_data(shape: Shape) -> Text {
  var path = ""
  for outline in shape.outlines {
    path.add("M{outline[0][0].x} {outline[0][0].y}")
    for curve in outline {
      [_, a, b, end] = curve
      path.add("C{a.x} {a.y} {b.x} {b.y} {end.x} {end.y}")
    }

    path.add("Z")
  }

  path
}

// Returns a path for each ink that isn't clear, in the shapes' own units.
//
// Where two softened shapes meet, a viewer lets a hairline of the background through. So each is
// also stroked in its own color, about one dot wide.
pub fn painted(sprite: Sprite, shapes: [Shape], style: Style) -> Html {
  var paths = List<Html>()
  for shape in shapes {
    ink = sprite.palette[shape.ink]
    if ink.is_clear { continue }
    color = ink.color.hex()
    paths.push("<path fill='{color}' stroke='{color}' d='{path_data(shape)}'/>\n")
  }

  match style.softening {
    :on => "<g stroke-width='{stroke_width(style.scale)}' stroke-linejoin='round'>\n{paths}</g>"
    :off => "<g stroke-width='0' shape-rendering='crispEdges'>\n{paths}</g>"
  }
}

// Half of a stroke lies outside its shape, and that has to stop short of any pixel's center.
const widest_stroke = clearance / 2

fn stroke_width(scale: Scale) -> Int { min(units_per_pixel.ceil_div(scale), widest_stroke) }

// Every point of a curve is a weighted average of its control points. This shows that any such
// average is more than half a stroke from a center, across or down. To keep the numbers whole, all
// are multiplied by the total weight.
pub proof fn strokes_miss_centers(curve: Curve, weights: [Size; 4], pixel: Point, scale: Scale) {
  require misses(curve, pixel) and weights.sum() > 0

  spec x = weighted_sum(curve, weights, point => across(point, pixel))
  spec y = weighted_sum(curve, weights, point => down(point, pixel))
  claim 2 * max(x.abs(), y.abs()) > stroke_width(scale) * weights.sum()

  weighted_distance(across(curve[0], pixel), down(curve[0], pixel), weights[0])
  weighted_distance(across(curve[1], pixel), down(curve[1], pixel), weights[1])
  weighted_distance(across(curve[2], pixel), down(curve[2], pixel), weights[2])
  weighted_distance(across(curve[3], pixel), down(curve[3], pixel), weights[3])
  prove x.abs() + y.abs() >= 125 * weights.sum()
}

spec fn weighted_sum(curve: Curve, weights: [Size; 4], measure: fn(Point) -> Int) -> Int {
  weights[0] * measure(curve[0])
    + weights[1] * measure(curve[1])
    + weights[2] * measure(curve[2])
    + weights[3] * measure(curve[3])
}

proof fn weighted_distance(x: Int, y: Int, weight: Size) {
  require x.abs() + y.abs() >= 125
  claim (weight * x).abs() + (weight * y).abs() >= 125 * weight
  claim weight == 0 or ((weight * x).sign() == x.sign() and (weight * y).sign() == y.sign())
}

pub fn picture(sprite: Sprite, shapes: [Shape], style: Style) -> Text {
  (width, height) = (sprite.width(), sprite.height())
  document: Html = """
    <svg xmlns='http://www.w3.org/2000/svg' width='{width * style.scale}' height='{height * style.scale}'
      viewBox='0 0 {width * units_per_pixel} {height * units_per_pixel}'>
    {painted(sprite, shapes, style)}
    </svg>
    """
  "{document.xml()}\n"
}

// A sprite on a banner is an <svg> of its own, which crops it to its grid.
fn placed_picture(placed: Placement, softening: Softening) -> Html {
  artwork = placed.figure.artwork
  (width, height) =
    (artwork.sprite.width() * units_per_pixel, artwork.sprite.height() * units_per_pixel)
  var paths = painted(artwork.sprite, artwork.shapes, Style { scale: placed.scale, softening })
  if placed.figure.is_mirrored {
    paths = "<g transform='translate({width} 0) scale(-1 1)'>{paths}</g>"
  }

  """
    <svg x='{placed.left}' y='{placed.top}' width='{placed.width()}' height='{placed.height()}'
      viewBox='0 0 {width} {height}' overflow='hidden'>
    {paths}
    </svg>
    """
}

// It starts its own line, so a banner with no marks has no line for them.
fn circle(mark: Mark, softening: Softening) -> Html {
  rendering = if softening is :off { "crispEdges" } else { "auto" }
  """

    <circle cx='{mark.center.x}' cy='{mark.center.y}' r='{F64(mark.width) / 2.0}'
      fill='{mark.color.hex()}' shape-rendering='{rendering}'/>
    """
}

fn printed(length: Length, paper: Paper) -> Text {
  "{length.text().without_trailing_zeros()}{paper.unit.word}"
}

// The viewBox is in dots. Those were rounded, so it's stretched to leave no paper unpainted.
pub fn banner(layout: Layout, paper: Paper, background: Rgb, softening: Softening) -> Text {
  (width, height) = (layout.sheet.width, layout.sheet.height)
  circles = layout.marks.map(mark => circle(mark, softening))
  pictures = layout.rows.flat_map(row => row.map(placed => placed_picture(placed, softening)))
  document: Html = """
    <svg xmlns='http://www.w3.org/2000/svg'
      width='{printed(paper.width, paper)}' height='{printed(paper.height, paper)}'
      viewBox='0 0 {width} {height}' preserveAspectRatio='none'>
    <rect width='{width}' height='{height}' fill='{background.hex()}' shape-rendering='crispEdges'/>{circles}
    {pictures}
    </svg>
    """
  "{document.xml()}\n"
}
