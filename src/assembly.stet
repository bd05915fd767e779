// Assembles a banner from the text of its sprites' files.
import ./banner { Banner, Dpi }
import ./banner_file
import ./calls { describe_close_calls, notable_calls }
import ./failure { mistake_in }
import ./layout { Artwork, Figure, Layout, Sheet }
import ./lines { Mistake }
import ./plan { Plan }
import ./shapes { shapes_of }
import ./sprite { Tolerance }
import ./sprite_file
import ./style { Softening }

// A sprite's file, and the line of the banner that first lists it.
pub data Listed { path: Path, source: Text, line: Int }

// The files that a banner lists. Each is here once, however many names lead to it.
pub data Cast { files: List<Listed> = [], by_name: Map<Text, Size> = Map() }

fn Listed.plan(self, banner_path: Str, tolerance: Tolerance) -> Plan {
  if banner_file.is_banner(@source) {
    message = "{@path.display()} is a banner, and a row can only list sprites"
    fail mistake_in(banner_path, Mistake { line: @line, message })
  }

  sprite_file.read_plan(@source, tolerance) catch mistake {
    fail mistake_in(@path.display(), mistake)
  }
}

// Returns an artwork for each file, and a note for each that has close calls.
pub fn Cast.prepare(
  self,
  banner_path: Str,
  tolerance: Tolerance,
) -> (List<Frozen<Artwork>>, List<Text>) {
  claim if succeeds and @files.size > 0 { sprite_file.parse returned _ }

  var artworks = List<Frozen<Artwork>>(), notes = List<Text>()
  for index, file in @files {
    invariant index == 0 or sprite_file.parse returned _

    plan = file.plan(banner_path, tolerance)
    artworks.push(Frozen.of(Artwork { sprite: plan.sprite, shapes: shapes_of(plan) }))
    if describe_close_calls(notable_calls(plan)) is some(close_calls) {
      notes.push("{file.path.display()} has {close_calls}")
    }
  }

  (artworks, notes)
}

// Places the sprites, and then any marks. There's an artwork for each of the cast's files.
pub fn Cast.lay_out(
  self,
  banner: Banner,
  artworks: [Frozen<Artwork>],
  dpi: Dpi,
  softening: Softening,
) -> Layout {
  // With softening off, the marks bring in no new color.
  claim if succeeds and banner.grommets is not none and softening is :off {
    every mark in result.marks {
      mark.color == banner.background or result.has_solid_ink(mark.color)
    }
  }

  figures = banner.rows.map(row => row.map(entry => Figure {
    artwork: artworks[@by_name[entry.name]],
    zoom: entry.zoom,
    is_mirrored: entry.is_mirrored,
  }))

  var layout = Layout(Sheet(banner.paper, dpi), banner.gap, figures) catch _ {
    fail Mistake { line: none, message: "it doesn't fit, even at one dot to a pixel" }
  }

  if banner.grommets is some(grommets) {
    unit = banner.paper.unit
    (inset, width) = (unit.to_dots(grommets.inset, dpi), unit.to_dots(grommets.width, dpi))
    layout.mark_corners(inset, width, grommets.color, banner.background, softening) catch problem {
      fail Mistake { line: none, message: "the grommets' marks {problem.reason}" }
    }
  }

  layout
}
