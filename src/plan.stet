// Everything that's decided about a sprite before any curve is drawn.
import ./borders { Border, Junction, find_junctions, trace_all }
import ./corners { Corners }
import ./grid { Grid }
import ./links { Links }
import ./sprite { Sprite, Tolerance }

pub type Plan {
  pub readonly sprite: Sprite,
  pub readonly links: Links,
  pub readonly junctions: Grid<Junction>,
  pub readonly borders: List<Border>,
  pub readonly corners: Corners,
}

pub fn Plan.new(take sprite: Sprite, tolerance: Tolerance) -> Plan {
  links = Links(sprite, tolerance)
  junctions = find_junctions(sprite, links.diagonals)
  borders = trace_all(sprite, junctions)
  corners = Corners(sprite, junctions, borders)
  Plan { sprite, links, junctions, borders, corners }
}
