// The command line, and the reading of files. outputs.stet saves them, and gives the order in which
// its guards have to be called here.
import cli
import io
import system
import ./banner { Banner, Dpi }
import ./banner_file
import ./calls { Call, notable_calls }
import ./diagram
import ./failure { Failure, bad_command, mistake_in }
import ./layout { Artwork, Figure, Layout, Sheet }
import ./lines { Mistake }
import ./outputs { Format, Outputs, format_named_by, is_same_file, output_streams, save }
import ./plan { Plan }
import ./ppm
import ./shapes { shapes_of }
import ./sprite { Tolerance }
import ./sprite_file
import ./style { Scale, Softening, Style }
import ./svg

// Enlarges typed pixel art into a smooth picture.
data Options {
  sprite: cli.File,  // a text file with a palette and a grid of letters, or a banner's file
  out: cli.File?,  // save the picture here, and don't print it
  diagram: cli.File?,  // save an SVG diagram of the close calls here
  format: Format?,  // the kind of picture, if the name after --out doesn't say
  scale: Scale?,  // make a sprite this many times as large, and not 32
  dpi: Dpi?,  // give a banner this many dots to an inch, and not 100
  softening: Softening = :on,  // whether colors mix along the edges
  tolerance: Tolerance = 15,  // how far apart similar colors may be
}

Options is cli.Cli {
  sprite as "SPRITE",
  out as "-o --out",
  diagram as "-d --diagram",
  format as "--format",
  scale as "-s --scale",
  dpi as "--dpi",
  softening as "--softening"
}

const default_scale = 32
const default_dpi = 100

// The sprite or banner is never overwritten: a file is saved only once it's been found to be
// another one.
claim before io.save_or_print(out, _) {
  if out is some(path) {
    any cli.read<Options>(_, _, _, _, _) returned options {
      io.is_same_file(path, options.sprite.path()) returned false
    }
  }
}

// Nor is any other file that was read, such as a banner's sprite.
claim before io.save_or_print(out, _) {
  if out is some(path) {
    every io.read_text(input, _) returned _ { io.is_same_file(path, input) returned false }
  }
}

// A file with anything in it is replaced only if it has a picture's name.
claim before io.save_or_print(out, _) {
  if out is some(path) {
    path.display().lower_ascii().ends_with(".svg")
      or path.display().lower_ascii().ends_with(".ppm")
      or output_streams.has(path.display())
      or any io.stat(checked) returned found {
        identical(checked, path) and (found?.kind != :file or found?.size == 0)
      }
  }
}

claim never uses files except [io.read_text, io.is_same_file, io.stat, io.save_or_print]

// Nothing is drawn until the overrides that were read have all been accepted.
claim before io.save_or_print(_, _) {
  any sprite_file.parse(_) returned file {
    any Plan.new(_, _, _) returned plan { plan.overrides == file.overrides }
  }
}

// On a banner, that goes for every sprite.
claim before io.save_or_print(_, _) {
  every sprite_file.parse(_) returned file {
    any Plan.new(_, _, _) returned plan { plan.overrides == file.overrides }
  }
}

fn read_source(path: Path) -> Text {
  io.read_text(path) catch e { fail bad_command("{e}") }
}

fn read_plan(source: Str, tolerance: Tolerance) -> Plan {
  file = sprite_file.parse(source)
  Plan(file.sprite, tolerance, file.overrides) catch e {
    fail Mistake { line: none, message: "can't carry out '{e.override}': {e.reason}" }
  }
}

fn Options.outputs(self) -> Outputs { Outputs { picture: @out?.path(), diagram: @diagram?.path() } }

fn Options.chosen_format(self) -> Format {
  if @format is some(format) { return format }
  out = @out else return :svg
  format_named_by(out.path())
    else fail bad_command("end the name after --out with .svg or .ppm, or add --format")
}

// Says how many close calls there are, if there are any.
fn describe_close_calls(calls: [Call]) -> Text? {
  count = calls.count(call => not call.is_overruled)
  if count > 0 { count.with_noun("close call", "close calls") } else { none }
}

fn draw_sprite(options: Options, source: Str) {
  if options.dpi is not none {
    fail bad_command("--dpi is for a banner. For a sprite, use --scale")
  }

  outputs = options.outputs()
  outputs.refuse_overwriting(options.sprite.path(), "the sprite")
  outputs.refuse_one_file_for_both()
  format = options.chosen_format()

  plan = read_plan(source, options.tolerance) catch mistake {
    fail Failure { trouble: :bad_file, message: mistake.describe() }
  }

  outputs.refuse_replacing_non_pictures()

  shapes = shapes_of(plan)
  style = Style { scale: options.scale else default_scale, softening: options.softening }
  match format {
    :svg => save(outputs.picture, add => add(svg.picture(plan.sprite, shapes, style)))
    :ppm => save(outputs.picture, add => ppm.write(plan.sprite, shapes, style, add))
  }

  calls = notable_calls(plan)
  if outputs.diagram is not none {
    // Two names for a new file can only be told to be the same once it exists.
    outputs.refuse_one_file_for_both()
    save(outputs.diagram, add => add(diagram.picture(plan, shapes, calls)))
  } else if describe_close_calls(calls) is some(close_calls) {
    io.print_error("smooth-sprites: {close_calls}, which --diagram FILE shows")
  }
}

// Finds a sprite's name from the banner's folder. It may lead out of that, as ../cat.txt does.
fn sprite_path(banner_path: Str, name: Str) -> Text {
  (folder, file) = banner_path.cut_last('/')
  if file is none or name.starts_with("/") { name } else { "{folder}/{name}" }
}

// A sprite's file, and the line of the banner that first lists it.
type Listed { path: Path, source: Text, line: Int }

// The files that a banner lists. Each is here once, however many names lead to it.
type Cast { files: List<Listed> = [], by_name: Map<Text, Size> = Map() }

fn read_cast(banner: Banner, banner_path: Str, outputs: Outputs) -> Cast {
  claim if succeeds and banner.rows.any(row => row.size > 0) { result.files.size > 0 }

  var cast = Cast {}
  for index, entry in banner.rows.flat_map(row => row) {
    invariant cast.files.size > 0 or (index == 0 and cast.by_name.is_empty())

    if cast.by_name.has(entry.name) { continue }
    path = system.any_path(sprite_path(banner_path, entry.name))
    outputs.refuse_overwriting(path, "the sprite {path.display()}")
    source = read_source(path)
    known = cast.files.find_where(file => file.source == source and is_same_file(file.path, path))
    cast.by_name[entry.name] = known else cast.files.size
    if known is none { cast.files.push(Listed { path, source, line: entry.line }) }
  }

  cast
}

fn Listed.plan(self, banner_path: Str, tolerance: Tolerance) -> Plan {
  if banner_file.is_banner(@source) {
    message = "{@path.display()} is a banner, and a row can only list sprites"
    fail mistake_in(banner_path, Mistake { line: @line, message })
  }

  read_plan(@source, tolerance) catch mistake { fail mistake_in(@path.display(), mistake) }
}

// Returns an artwork for each file, and a note for each that has close calls.
fn Cast.prepare(
  self,
  banner_path: Str,
  tolerance: Tolerance,
) -> (List<Frozen<Artwork>>, List<Text>) {
  claim if succeeds and @files.size > 0 { sprite_file.parse returned _ }

  var artworks = List<Frozen<Artwork>>(), notes = List<Text>()
  for index, file in @files {
    invariant index == 0 or sprite_file.parse returned _

    plan = file.plan(banner_path, tolerance)
    artworks.push(Frozen.of(Artwork { sprite: plan.sprite, shapes: shapes_of(plan) }))
    if describe_close_calls(notable_calls(plan)) is some(close_calls) {
      notes.push("{file.path.display()} has {close_calls}")
    }
  }

  (artworks, notes)
}

// There's an artwork for each of the cast's files.
fn Cast.lay_out(self, banner: Banner, artworks: [Frozen<Artwork>], dpi: Dpi) -> Layout {
  figures = banner.rows.map(row => row.map(entry => Figure {
    artwork: artworks[@by_name[entry.name]],
    zoom: entry.zoom,
    is_mirrored: entry.is_mirrored,
  }))

  Layout(Sheet(banner.paper, dpi), banner.gap, figures)
}

fn add_marks(edit layout: Layout, banner: Banner, dpi: Dpi, softening: Softening) {
  // With softening off, the marks bring in no new color.
  claim if succeeds and banner.grommets is not none and softening is :off {
    every mark in layout.marks {
      mark.color == banner.background or layout.has_solid_ink(mark.color)
    }
  }

  grommets = banner.grommets else return
  unit = banner.paper.unit
  (inset, width) = (unit.to_dots(grommets.inset, dpi), unit.to_dots(grommets.width, dpi))
  layout.mark_corners(inset, width, grommets.color, banner.background, softening)
}

fn draw_banner(options: Options, source: Str) {
  if options.scale is not none {
    fail bad_command("--scale is for a sprite. For a banner, use --dpi")
  }

  if options.diagram is not none {
    fail bad_command("--diagram is for a sprite, and not a banner")
  }

  (name, outputs) = (options.sprite.text(), options.outputs())
  outputs.refuse_overwriting(options.sprite.path(), "the banner")
  banner = banner_file.parse(source) catch mistake { fail mistake_in(name, mistake) }
  cast = read_cast(banner, name, outputs)
  format = options.chosen_format()

  (artworks, notes) = cast.prepare(name, options.tolerance)
  dpi = options.dpi else default_dpi
  var layout = cast.lay_out(banner, artworks, dpi) catch _ {
    message = "it doesn't fit, even at one dot to a pixel"
    fail mistake_in(name, Mistake { line: none, message })
  }

  add_marks(edit layout, banner, dpi, options.softening) catch problem {
    fail mistake_in(name, Mistake { line: none, message: "the grommets' marks {problem.reason}" })
  }

  outputs.refuse_replacing_non_pictures()
  match format {
    :svg => save(
      outputs.picture,
      add => add(svg.banner(layout, banner.paper, banner.background, options.softening)),
    )
    :ppm => save(
      outputs.picture,
      add => ppm.write_banner(layout, banner.background, options.softening, add),
    )
  }

  for note in notes { io.print_error("smooth-sprites: {note}") }
}

fn run(options: Options) {
  source = read_source(options.sprite.path())
  if banner_file.is_banner(source) {
    draw_banner(options, source)
  } else {
    draw_sprite(options, source)
  }
}

fn main() -> u8 {
  options = cli.read<Options>("smooth-sprites") catch e { return cli.report(e) }
  run(options) catch failure {
    message = system.unquoted_line(failure.message)
    return io.report(failure.trouble.exit_code, "smooth-sprites: {message}")
  }

  0
}
