// The command line, and the reading of files. outputs.stet saves them, and gives the order in which
// its guards have to be called here.
import cli
import io
import system
import ./assembly { Cast, Listed }
import ./banner { Banner, Dpi }
import ./banner_file
import ./calls { describe_close_calls, notable_calls }
import ./diagram
import ./failure { Failure, bad_command, mistake_in }
import ./outputs { Format, Outputs, format_named_by, is_same_file, output_streams, save }
import ./plan { Plan }
import ./ppm
import ./shapes { shapes_of }
import ./sprite { Tolerance }
import ./sprite_file
import ./style { Scale, Softening, Style }
import ./svg

// Enlarges typed pixel art into a smooth picture.
data Options {
  sprite: cli.File,  // a text file with a palette and a grid of letters, or a banner's file
  out: cli.File?,  // save the picture here, and don't print it
  diagram: cli.File?,  // save an SVG diagram of the close calls here
  format: Format?,  // the kind of picture, if the name after --out doesn't say
  scale: Scale?,  // make a sprite this many times as large, and not 32
  dpi: Dpi?,  // give a banner this many dots to an inch, and not 100
  softening: Softening = :on,  // whether colors mix along the edges
  tolerance: Tolerance = 15,  // how far apart similar colors may be
}

Options is cli.Cli {
  sprite as "SPRITE",
  out as "-o --out",
  diagram as "-d --diagram",
  format as "--format",
  scale as "-s --scale",
  dpi as "--dpi",
  softening as "--softening"
}

const default_scale = 32
const default_dpi = 100

// The sprite or banner is never overwritten: a file is saved only once it's been found to be
// another one.
claim before io.save_or_print(out, _) {
  if out is some(path) {
    any cli.read<Options>(_, _, _, _, _) returned options {
      io.is_same_file(path, options.sprite.path()) returned false
    }
  }
}

// Nor is any other file that was read, such as a banner's sprite.
claim before io.save_or_print(out, _) {
  if out is some(path) {
    every io.read_text(input, _) returned _ { io.is_same_file(path, input) returned false }
  }
}

// A file with anything in it is replaced only if it has a picture's name.
claim before io.save_or_print(out, _) {
  if out is some(path) {
    path.display().lower_ascii().ends_with(".svg")
      or path.display().lower_ascii().ends_with(".ppm")
      or output_streams.has(path.display())
      or any io.stat(checked) returned found {
        identical(checked, path) and (found?.kind != :file or found?.size == 0)
      }
  }
}

claim never uses files except [io.read_text, io.is_same_file, io.stat, io.save_or_print]

// Nothing is drawn until the overrides that were read have all been accepted.
claim before io.save_or_print(_, _) {
  any sprite_file.parse(_) returned file {
    any Plan.new(_, _, _) returned plan { plan.overrides == file.overrides }
  }
}

// On a banner, that goes for every sprite.
claim before io.save_or_print(_, _) {
  every sprite_file.parse(_) returned file {
    any Plan.new(_, _, _) returned plan { plan.overrides == file.overrides }
  }
}

fn read_source(path: Path) -> Text {
  io.read_text(path) catch e { fail bad_command("{e}") }
}

fn Options.outputs(self) -> Outputs { Outputs { picture: @out?.path(), diagram: @diagram?.path() } }

fn Options.chosen_format(self) -> Format {
  if @format is some(format) { return format }
  out = @out else return :svg
  format_named_by(out.path())
    else fail bad_command("end the name after --out with .svg or .ppm, or add --format")
}

fn draw_sprite(options: Options, source: Str) {
  if options.dpi is not none {
    fail bad_command("--dpi is for a banner. For a sprite, use --scale")
  }

  outputs = options.outputs()
  outputs.refuse_overwriting(options.sprite.path(), "the sprite")
  outputs.refuse_one_file_for_both()
  format = options.chosen_format()

  plan = sprite_file.read_plan(source, options.tolerance) catch mistake {
    fail Failure { trouble: :bad_file, message: mistake.describe() }
  }

  outputs.refuse_replacing_non_pictures()

  shapes = shapes_of(plan)
  style = Style { scale: options.scale else default_scale, softening: options.softening }
  save(outputs.picture, add => match format {
    :svg => add(svg.picture(plan.sprite, shapes, style))
    :ppm => ppm.write(plan.sprite, shapes, style, add)
  })

  calls = notable_calls(plan)
  if outputs.diagram is not none {
    // Two names for a new file can only be told to be the same once it exists.
    outputs.refuse_one_file_for_both()
    save(outputs.diagram, add => add(diagram.picture(plan, shapes, calls)))
  } else if describe_close_calls(calls) is some(close_calls) {
    io.print_error("smooth-sprites: {close_calls}, which --diagram FILE shows")
  }
}

// Finds a sprite's name from the banner's folder. It may lead out of that, as ../cat.txt does.
fn sprite_path(banner_path: Str, name: Str) -> Text {
  (folder, file) = banner_path.cut_last('/')
  if file is none or name.starts_with("/") { name } else { "{folder}/{name}" }
}

fn read_cast(banner: Banner, banner_path: Str, outputs: Outputs) -> Cast {
  claim if succeeds and banner.rows.any(row => row.size > 0) { result.files.size > 0 }

  var cast = Cast {}
  for index, entry in banner.rows.flat_map(row => row) {
    invariant cast.files.size > 0 or (index == 0 and cast.by_name.is_empty())

    if cast.by_name.has(entry.name) { continue }
    path = system.any_path(sprite_path(banner_path, entry.name))
    outputs.refuse_overwriting(path, "the sprite {path.display()}")
    source = read_source(path)
    known = cast.files.find_where(file => file.source == source and is_same_file(file.path, path))
    cast.by_name[entry.name] = known else cast.files.size
    if known is none { cast.files.push(Listed { path, source, line: entry.line }) }
  }

  cast
}

fn draw_banner(options: Options, source: Str) {
  if options.scale is not none {
    fail bad_command("--scale is for a sprite. For a banner, use --dpi")
  }

  if options.diagram is not none {
    fail bad_command("--diagram is for a sprite, and not a banner")
  }

  (name, outputs) = (options.sprite.text(), options.outputs())
  outputs.refuse_overwriting(options.sprite.path(), "the banner")
  banner = banner_file.parse(source) catch mistake { fail mistake_in(name, mistake) }
  cast = read_cast(banner, name, outputs)
  format = options.chosen_format()

  (artworks, notes) = cast.prepare(name, options.tolerance)
  (dpi, softening) = (options.dpi else default_dpi, options.softening)
  layout = cast.lay_out(banner, artworks, dpi, softening) catch mistake {
    fail mistake_in(name, mistake)
  }

  outputs.refuse_replacing_non_pictures()
  save(outputs.picture, add => match format {
    :svg => add(svg.banner(layout, banner.paper, banner.background, softening))
    :ppm => ppm.write_banner(layout, banner.background, softening, add)
  })

  for note in notes { io.print_error("smooth-sprites: {note}") }
}

fn run(options: Options) {
  source = read_source(options.sprite.path())
  if banner_file.is_banner(source) {
    draw_banner(options, source)
  } else {
    draw_sprite(options, source)
  }
}

fn main() -> u8 {
  options = cli.read<Options>("smooth-sprites") catch e { return cli.report(e) }
  run(options) catch failure {
    message = system.unquoted_line(failure.message)
    return io.report(failure.trouble.exit_code, "smooth-sprites: {message}")
  }

  0
}
