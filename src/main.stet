// The command line, and all reading and writing of files.
import cli
import io
import system
import ./banner { Banner, Dpi }
import ./banner_file
import ./calls { Call, notable_calls }
import ./diagram
import ./layout { Artwork, Figure, Layout, Sheet }
import ./lines { Mistake }
import ./marks { BadMarks }
import ./plan { Plan }
import ./ppm
import ./shapes { shapes_of }
import ./sprite { Tolerance }
import ./sprite_file
import ./style { Scale, Softening, Style }
import ./svg

type Format = svg | ppm

// The format that a file's name ends in.
fn format_named_by(path: Path) -> Format? {
  name = path.display().lower_ascii()
  if name.ends_with(".svg") { :svg } else if name.ends_with(".ppm") { :ppm } else { none }
}

// Enlarges typed pixel art into a smooth picture.
data Options {
  sprite: cli.File,  // a text file with a palette and a grid of letters, or a banner's file
  out: cli.File?,  // save the picture here, and don't print it
  diagram: cli.File?,  // save an SVG diagram of the close calls here
  format: Format?,  // the kind of picture, if the name after --out doesn't say
  scale: Scale?,  // make a sprite this many times as large, and not 32
  dpi: Dpi?,  // give a banner this many dots to an inch, and not 100
  softening: Softening = :on,  // whether colors mix along the edges
  tolerance: Tolerance = 15,  // how far apart similar colors may be
}

Options is cli.Cli {
  sprite as "SPRITE",
  out as "-o --out",
  diagram as "-d --diagram",
  format as "--format",
  scale as "-s --scale",
  dpi as "--dpi",
  softening as "--softening"
}

const default_scale = 32
const default_dpi = 100

// The sprite or banner is never overwritten: a file is saved only once it's been found to be
// another one.
claim before io.save_or_print(out, _) {
  if out is some(path) {
    any cli.read<Options>(_, _, _, _, _) returned options {
      io.is_same_file(path, options.sprite.path()) returned false
    }
  }
}

// Nor is any other file that was read, such as a banner's sprite.
claim before io.save_or_print(out, _) {
  if out is some(path) {
    every io.read_text(input, _) returned _ { io.is_same_file(path, input) returned false }
  }
}

// These are only added to, even if the shell has sent them to a file.
const output_streams: List<Text> = [
  "/dev/stdout", "/dev/stderr", "/dev/fd/1", "/dev/fd/2", "/proc/self/fd/1", "/proc/self/fd/2",
]

// A file with anything in it is replaced only if it has a picture's name.
claim before io.save_or_print(out, _) {
  if out is some(path) {
    path.display().lower_ascii().ends_with(".svg")
      or path.display().lower_ascii().ends_with(".ppm")
      or output_streams.has(path.display())
      or any io.stat(checked) returned found {
        identical(checked, path) and (found?.kind != :file or found?.size == 0)
      }
  }
}

claim never uses files except [io.read_text, io.is_same_file, io.stat, io.save_or_print]

// Nothing is drawn until the overrides that were read have all been accepted.
claim before io.save_or_print(_, _) {
  any sprite_file.parse(_) returned file {
    any Plan.new(_, _, _) returned plan { plan.overrides == file.overrides }
  }
}

// On a banner, that goes for every sprite.
claim before io.save_or_print(_, _) {
  every sprite_file.parse(_) returned file {
    any Plan.new(_, _, _) returned plan { plan.overrides == file.overrides }
  }
}

// Why a run stopped.
table Trouble | exit_code: u8 {
  bad_file    | 1
  bad_command | 2
  not_saved   | 3
}

type Failure { trouble: Trouble, message: Text }

fn bad_command(message: Str) -> Failure { Failure { trouble: :bad_command, message } }

// With a banner there are several files, so a mistake has to say which it's in.
fn mistake_in(name: Str, mistake: Mistake) -> Failure {
  Failure { trouble: :bad_file, message: "{name}: {mistake.describe()}" }
}

fn read_source(path: Path) -> Text {
  io.read_text(path) catch e { fail bad_command("{e}") }
}

fn read_plan(source: Str, tolerance: Tolerance) -> Plan {
  file = sprite_file.parse(source)
  Plan(file.sprite, tolerance, file.overrides) catch e {
    fail Mistake { line: none, message: "can't carry out '{e.override}': {e.reason}" }
  }
}

fn is_same_file(first: Path, second: Path) -> Bool {
  io.is_same_file(first, second) catch e { fail bad_command("{e}") }
}

fn refuse_same_file(first: Path?, second: Path?, complaint: Str) {
  (some(a), some(b)) = (first, second) else return
  if is_same_file(a, b) { fail bad_command(complaint) }
}

// Refuses to replace a file that has something in it, unless it's named as a picture.
fn refuse_other_work(out: Path?) {
  path = out else return
  if format_named_by(path) is not none or output_streams.has(path.display()) { return }

  found = io.stat(path) catch e { fail bad_command("{e}") }
  if found is some(file) and file.kind is :file and file.size != 0 {
    fail bad_command("won't overwrite {path.display()}, since its name doesn't end in .svg or .ppm")
  }
}

// Prints if there's no path.
fn save(path: Path?, fill: fn(fn([u8]) fails io.Error) fails io.Error) {
  io.save_or_print(path, fill) catch e { fail Failure { trouble: :not_saved, message: "{e}" } }
}

fn Options.chosen_format(self) -> Format {
  if @format is some(format) { return format }
  out = @out else return :svg
  format_named_by(out.path())
    else fail bad_command("end the name after --out with .svg or .ppm, or add --format")
}

// Says how many close calls there are, if there are any.
fn describe_close_calls(calls: [Call]) -> Text? {
  count = calls.count(call => not call.is_overruled)
  if count > 0 { count.with_noun("close call", "close calls") } else { none }
}

const outputs_clash = "--out and --diagram are the same file"

fn draw_sprite(options: Options, source: Str) {
  if options.dpi is not none {
    fail bad_command("--dpi is for a banner. For a sprite, use --scale")
  }

  out = options.out?.path()
  diagram_path = options.diagram?.path()
  refuse_same_file(out, options.sprite.path(), "--out would overwrite the sprite")
  refuse_same_file(diagram_path, options.sprite.path(), "--diagram would overwrite the sprite")
  refuse_same_file(diagram_path, out, outputs_clash)
  format = options.chosen_format()

  plan = read_plan(source, options.tolerance) catch mistake {
    fail Failure { trouble: :bad_file, message: mistake.describe() }
  }

  refuse_other_work(out)
  refuse_other_work(diagram_path)

  shapes = shapes_of(plan)
  style = Style { scale: options.scale else default_scale, softening: options.softening }
  match format {
    :svg => save(out, add => add(svg.picture(plan.sprite, shapes, style)))
    :ppm => save(out, add => ppm.write(plan.sprite, shapes, style, add))
  }

  calls = notable_calls(plan)
  if diagram_path is not none {
    // Two names for a new file can only be told to be the same once it exists.
    refuse_same_file(diagram_path, out, outputs_clash)
    save(diagram_path, add => add(diagram.picture(plan, shapes, calls)))
  } else if describe_close_calls(calls) is some(close_calls) {
    io.print_error("smooth-sprites: {close_calls}, which --diagram FILE shows")
  }
}

// Finds a sprite's name from the banner's folder. It may lead out of that, as ../cat.txt does.
fn sprite_path(banner_path: Str, name: Str) -> Text {
  (folder, file) = banner_path.cut_last('/')
  if file is none or name.starts_with("/") { name } else { "{folder}/{name}" }
}

// A sprite's file, and the line of the banner that first lists it.
type Listed { path: Path, source: Text, line: Int }

// The files that a banner lists. Each is here once, however many names lead to it.
type Cast { files: List<Listed> = [], by_name: Map<Text, Size> = Map() }

fn read_cast(banner: Banner, banner_path: Str, out: Path?) -> Cast {
  claim if succeeds and banner.rows.any(row => row.size > 0) { result.files.size > 0 }

  var cast = Cast {}
  for index, entry in banner.rows.flat_map(row => row) {
    invariant cast.files.size > 0 or (index == 0 and cast.by_name.is_empty())

    if cast.by_name.has(entry.name) { continue }
    path = system.any_path(sprite_path(banner_path, entry.name))
    refuse_same_file(out, path, "--out would overwrite the sprite {path.display()}")
    source = read_source(path)
    known = cast.files.find_where(file => file.source == source and is_same_file(file.path, path))
    cast.by_name[entry.name] = known else cast.files.size
    if known is none { cast.files.push(Listed { path, source, line: entry.line }) }
  }

  cast
}

fn Listed.plan(self, banner_path: Str, tolerance: Tolerance) -> Plan {
  if banner_file.is_banner(@source) {
    message = "{@path.display()} is a banner, and a row can only list sprites"
    fail mistake_in(banner_path, Mistake { line: @line, message })
  }

  read_plan(@source, tolerance) catch mistake { fail mistake_in(@path.display(), mistake) }
}

// Returns an artwork for each file, and a note for each that has close calls.
fn Cast.prepare(
  self,
  banner_path: Str,
  tolerance: Tolerance,
) -> (List<Frozen<Artwork>>, List<Text>) {
  claim if succeeds and @files.size > 0 { sprite_file.parse returned _ }

  var artworks = List<Frozen<Artwork>>(), notes = List<Text>()
  for index, file in @files {
    invariant index == 0 or sprite_file.parse returned _

    plan = file.plan(banner_path, tolerance)
    artworks.push(Frozen.of(Artwork { sprite: plan.sprite, shapes: shapes_of(plan) }))
    if describe_close_calls(notable_calls(plan)) is some(close_calls) {
      notes.push("{file.path.display()} has {close_calls}")
    }
  }

  (artworks, notes)
}

// There's an artwork for each of the cast's files.
fn Cast.lay_out(self, banner: Banner, artworks: [Frozen<Artwork>], dpi: Dpi) -> Layout {
  figures = banner.rows.map(row => row.map(entry => Figure {
    artwork: artworks[@by_name[entry.name]],
    zoom: entry.zoom,
    is_mirrored: entry.is_mirrored,
  }))

  Layout(Sheet(banner.paper, dpi), banner.gap, figures)
}

fn add_marks(edit layout: Layout, banner: Banner, dpi: Dpi, softening: Softening) {
  // With softening off, the marks bring in no new color.
  claim if succeeds and banner.grommets is not none and softening is :off {
    every mark in layout.marks {
      mark.color == banner.background or layout.has_solid_ink(mark.color)
    }
  }

  grommets = banner.grommets else return
  unit = banner.paper.unit
  (inset, width) = (unit.to_dots(grommets.inset, dpi), unit.to_dots(grommets.width, dpi))
  layout.mark_corners(inset, width, grommets.color)

  is_new_color = grommets.color != banner.background and not layout.has_solid_ink(grommets.color)
  if softening is :off and is_new_color { fail BadMarks.new_color }
}

fn draw_banner(options: Options, source: Str) {
  if options.scale is not none {
    fail bad_command("--scale is for a sprite. For a banner, use --dpi")
  }

  if options.diagram is not none {
    fail bad_command("--diagram is for a sprite, and not a banner")
  }

  (name, out) = (options.sprite.text(), options.out?.path())
  refuse_same_file(out, options.sprite.path(), "--out would overwrite the banner")
  banner = banner_file.parse(source) catch mistake { fail mistake_in(name, mistake) }
  cast = read_cast(banner, name, out)
  format = options.chosen_format()

  (artworks, notes) = cast.prepare(name, options.tolerance)
  dpi = options.dpi else default_dpi
  var layout = cast.lay_out(banner, artworks, dpi) catch _ {
    message = "it doesn't fit, even at one dot to a pixel"
    fail mistake_in(name, Mistake { line: none, message })
  }

  add_marks(edit layout, banner, dpi, options.softening) catch problem {
    fail mistake_in(name, Mistake { line: none, message: "the grommets' marks {problem.reason}" })
  }

  refuse_other_work(out)
  match format {
    :svg =>
      save(out, add => add(svg.banner(layout, banner.paper, banner.background, options.softening)))
    :ppm => save(out, add => ppm.write_banner(layout, banner.background, options.softening, add))
  }

  for note in notes { io.print_error("smooth-sprites: {note}") }
}

fn run(options: Options) {
  source = read_source(options.sprite.path())
  if banner_file.is_banner(source) {
    draw_banner(options, source)
  } else {
    draw_sprite(options, source)
  }
}

fn main() -> u8 {
  options = cli.read<Options>("smooth-sprites") catch e { return cli.report(e) }
  run(options) catch failure {
    message = system.unquoted_line(failure.message)
    return io.report(failure.trouble.exit_code, "smooth-sprites: {message}")
  }

  0
}
