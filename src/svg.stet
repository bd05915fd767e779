// Draws the enlargement as an SVG.
import markup
import ./arcs { clearance, units_per_pixel }
import ./shapes { Shape }
import ./sprite { Sprite }
import ./style { Style }

fn path_data(shape: Shape) -> Text {
  var path = ""
  for outline in shape.outlines {
    path.add("M{outline[0][0].x} {outline[0][0].y}")
    for curve in outline {
      [_, a, b, end] = curve
      path.add("C{a.x} {a.y} {b.x} {b.y} {end.x} {end.y}")
    }

    path.add("Z")
  }

  path
}

// Returns a path for each ink that isn't clear, in the shapes' own units.
//
// Where two softened shapes meet, a viewer lets a hairline of the background through. So each is
// also stroked in its own color, about one dot wide.
pub fn painted(sprite: Sprite, shapes: [Shape], style: Style) -> Html {
  var paths = List<Html>()
  for shape in shapes {
    ink = sprite.palette[shape.ink]
    if ink.is_clear { continue }
    color = ink.color.hex()
    paths.push("<path fill='{color}' stroke='{color}' d='{path_data(shape)}'/>\n")
  }

  match style.softening {
    :on => {
      width = min(units_per_pixel.ceil_div(style.scale), widest_stroke)
      "<g stroke-width='{width}' stroke-linejoin='round'>\n{paths}</g>"
    }
    :off => "<g stroke-width='0' shape-rendering='crispEdges'>\n{paths}</g>"
  }
}

// Half of a stroke lies outside its shape, and that has to stop short of any pixel's center.
const widest_stroke = clearance / 2

pub fn picture(sprite: Sprite, shapes: [Shape], style: Style) -> Text {
  (width, height) = (sprite.width(), sprite.height())
  document: Html = """
    <svg xmlns='http://www.w3.org/2000/svg' width='{width * style.scale}' height='{height * style.scale}'
      viewBox='0 0 {width * units_per_pixel} {height * units_per_pixel}'>
    {painted(sprite, shapes, style)}
    </svg>
    """
  "{document.xml()}\n"
}
