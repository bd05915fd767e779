// Draws the close calls as an SVG: the typed pixels with their links, the enlargement beside them,
// and a key and a numbered list below.
import markup
import ./arcs { units_per_pixel }
import ./calls { Call }
import ./grid { Point }
import ./labels { label_places }
import ./plan { Plan }
import ./shapes { Shape }
import ./sprite { Sprite }
import ./style { Style }
import ./svg

const cell = 32
const margin = 44
const panel_top = 76
const line_height = 26
const list_width = 760
const key_height = 2 * line_height + 12

table marker_color(is_overruled: Bool) -> Str {
  false => "#d9480f"
  true  => "#7048e8"
}

fn typed_pixels(sprite: Sprite) -> Html {
  squares = sprite.pixels.points().map(pixel => {
    (x, y) = (pixel.x * cell, pixel.y * cell)
    color = sprite.color_at(pixel).hex()
    square: Html = "<rect x='{x}' y='{y}' width='{cell}' height='{cell}' fill='{color}'/>\n"
    square
  })

  "<g stroke='#888' stroke-opacity='0.25'>\n{squares}</g>"
}

// Numbers the grid lines, which is how an override names its place.
fn rulers(sprite: Sprite) -> Html {
  var labels = List<Html>()
  for x in 0..=sprite.width() { labels.push("<text x='{x * cell}' y='-14'>{x}</text>") }
  for y in 0..=sprite.height() { labels.push("<text x='-20' y='{y * cell + 4}'>{y}</text>") }
  "<g font-size='11' fill='#666' text-anchor='middle'>{labels}</g>"
}

fn center(pixel: Point) -> Text { "{pixel.x * cell + cell / 2} {pixel.y * cell + cell / 2}" }

fn link_path(from: Str, to: Str, color: Str, is_bold: Bool) -> Html {
  (width, opacity) = if is_bold { (3, 0.9) } else { (1, 0.35) }
  "<path d='M{from}L{to}' stroke='{color}' stroke-width='{width}' opacity='{opacity}'/>\n"
}

// Every link is drawn faintly, and those that won a crossing or were asked for are drawn boldly.
fn link_lines(plan: Plan) -> Html {
  bold = Set.of(plan.links.crossings.map(crossing => crossing.point) + plan.overrides.links.keys())
  var lines = List<Html>()
  for point in plan.links.diagonals.points() {
    link = plan.links.diagonals.at(point) else continue
    (a, b) = link.pixels(point)
    if not (plan.sprite.pixels.has(a) and plan.sprite.pixels.has(b)) { continue }
    color = if plan.sprite.color_at(a).is_dark() { "#fff" } else { "#000" }
    lines.push(link_path(center(a), center(b), color, bold.has(point)))
  }

  "<g id='links' stroke-linecap='round'>\n{lines}</g>"
}

fn badge(number: Int, call: Call, x: Int, y: Int) -> Html {
  """
    <circle cx='{x}' cy='{y}' r='9' fill='{marker_color(call.is_overruled)}' stroke='#fff'/>
    <text x='{x}' y='{y + 4}' font-size='10' font-weight='bold' fill='#fff'
      text-anchor='middle'>{number}</text>
    """
}

// Where a call's marker goes in either panel.
fn place_of(call: Call) -> Point {
  Point(call.spot.x_halves * cell / 2, call.spot.y_halves * cell / 2)
}

// A ring leaves the decision inside it in view.
fn ring(call: Call, x: Int, y: Int) -> Html {
  """
    <circle cx='{x}' cy='{y}' r='13' fill='none' stroke='#fff' stroke-width='4'/>
    <circle cx='{x}' cy='{y}' r='13' fill='none' stroke='{marker_color(call.is_overruled)}'
      stroke-width='2'/>
    """
}

fn typed_panel(plan: Plan, calls: [Call]) -> Html {
  var badges = List<Html>()
  for index, call in calls {
    // A link and a corner can share a place, and then the second badge moves aside.
    shift = if index > 0 and calls[index - 1].spot == call.spot { 16 } else { 0 }
    place = place_of(call)
    badges.push(badge(index + 1, call, place.x + shift, place.y))
  }

  """
    <text y='-42' font-weight='bold'>Pixels and links</text>
    {rulers(plan.sprite)}
    {typed_pixels(plan.sprite)}
    {link_lines(plan)}
    {badges}
    """
}

fn smooth_panel(sprite: Sprite, shapes: [Shape], calls: [Call]) -> Html {
  ground: Text = if sprite.surround is some(ink) { sprite.palette[ink].color.hex() } else { "none" }
  picture = svg.painted(sprite, shapes, Style { scale: cell, softening: :on })
  centers = calls.map(place_of)
  var rings = List<Html>(), numbers = List<Html>()
  for index, label in label_places(centers) {
    rings.push(ring(calls[index], centers[index].x, centers[index].y))
    numbers.push(badge(index + 1, calls[index], label.x, label.y))
  }

  """
    <text y='-42' font-weight='bold'>Enlargement</text>
    <rect width='{sprite.width() * cell}' height='{sprite.height() * cell}' fill='{ground}'
      stroke='#ddd'/>
    <g transform='scale({F64(cell) / F64(units_per_pixel)})'>{picture}</g>
    <g id='rings'>{rings}</g>
    <g id='ring-numbers'>{numbers}</g>
    """
}

fn key() -> Html {
  """
    <g id='key' fill='#666' stroke-linecap='round'>
    {link_path("2 2", "16 -12", "#000", is_bold: false)}
    <text x='28'>A faint link joins similar pixels, with no rival.</text>
    {link_path("2 {line_height + 2}", "16 {line_height - 12}", "#000", is_bold: true)}
    <text x='28' y='{line_height}'>A bold link won a crossing, or you asked for it.</text>
    <circle cx='469' cy='-5' r='9' fill='{marker_color(false)}'/>
    <text x='488'>Orange marks a close call.</text>
    <circle cx='469' cy='{line_height - 5}' r='9' fill='{marker_color(true)}'/>
    <text x='488' y='{line_height}'>Purple marks an override of yours.</text>
    </g>
    """
}

fn call_list(calls: [Call]) -> Html {
  if calls.is_empty() {
    return "<text font-weight='bold'>There were no close calls.</text>"
  }

  var lines = List<Html>()
  for index, call in calls {
    y = (index + 1) * line_height
    lines.push("""
      {badge(index + 1, call, 9, y - 5)}
      <text x='28' y='{y}' font-family='monospace'>{call.decision}</text>
      <text x='210' y='{y}' fill='#666'>{call.reason}</text>
      """)
    for column, line in call.alternatives {
      lines.push("<text x='{460 + 150 * column}' y='{y}' font-family='monospace'>{line}</text>\n")
    }
  }

  """
    <g font-weight='bold'>
    <text x='28'>Call</text>
    <text x='210'>Why</text>
    <text x='460'>To overrule it, type under “overrides:”</text>
    </g>
    {lines}
    """
}

pub fn picture(plan: Plan, shapes: [Shape], calls: [Call]) -> Text {
  panel_width = max(plan.sprite.width(), 4) * cell  // This leaves room for the heading.
  key_top = panel_top + plan.sprite.height() * cell + margin + 8  // This clears a ring's number.
  list_top = key_top + key_height
  width = max(2 * panel_width + margin, list_width) + 2 * margin
  height = list_top + (calls.size + 1) * line_height
  document: Html = """
    <svg xmlns='http://www.w3.org/2000/svg' width='{width}' height='{height}'
      viewBox='0 0 {width} {height}' font-family='sans-serif' font-size='13'>
    <rect width='{width}' height='{height}' fill='#fff'/>
    <g transform='translate({margin} {panel_top})'>{typed_panel(plan, calls)}</g>
    <g transform='translate({panel_width + 2 * margin} {panel_top})'>
    {smooth_panel(plan.sprite, shapes, calls)}
    </g>
    <g transform='translate({margin} {key_top})'>{key()}</g>
    <g transform='translate({margin} {list_top})'>{call_list(calls)}</g>
    </svg>
    """
  "{document.xml()}\n"
}
