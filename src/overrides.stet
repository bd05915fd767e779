// The calls that the artist has made herself.
import ./corners { Finish }
import ./edges { Spot }
import ./grid { Diagonal, Point }

// A link of none means that neither diagonal is linked.
pub data Overrides { links: Map<Point, Diagonal?> = Map(), corners: Map<Spot, Finish> = Map() }

pub fn Overrides.asks_for_link(self, point: Point) -> Bool { @links.get(point) is some(some(_)) }

pub const link_choices: [Diagonal?; 3] = [:falling, :rising, none]

pub fn link_word(link: Diagonal?) -> Str {
  match link {
    some(:falling) => `\`
    some(:rising) => "/"
    none => "none"
  }
}

// These give an override as it's typed.
pub fn link_line(point: Point, link: Diagonal?) -> Text {
  "link {Spot.at(point).label()} {link_word(link)}"
}

pub fn corner_line(spot: Spot, finish: Finish) -> Text { "corner {spot.label()} {finish.name}" }
