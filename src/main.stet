// The command line, and all reading and writing of files.
import cli
import io
import system
import ./calls { notable_calls }
import ./diagram
import ./plan { Plan }
import ./ppm
import ./shapes { shapes_of }
import ./sprite { Tolerance }
import ./sprite_file
import ./style { Scale, Softening, Style }
import ./svg

type Format = svg | ppm

// Enlarges typed pixel art into a smooth picture.
data Options {
  sprite: cli.File,            // a text file with a palette and a grid of letters
  out: cli.File?,              // save the picture here, and don't print it
  diagram: cli.File?,          // save an SVG diagram of the close calls here
  format: Format?,             // the kind of picture, if the name after --out doesn't say
  scale: Scale = 32,           // make the picture this many times as large
  softening: Softening = :on,  // whether colors mix along the edges
  tolerance: Tolerance = 15,   // how far apart similar colors may be
}

Options is cli.Cli {
  sprite as "SPRITE",
  out as "-o --out",
  diagram as "-d --diagram",
  format as "--format",
  scale as "-s --scale",
  softening as "--softening"
}

// The sprite is never overwritten: a file is saved only once it's been found to be another one.
claim before io.save_or_print(out, _) {
  if out is some(path) {
    any cli.read<Options>(_, _, _, _, _) returned options {
      io.is_same_file(path, options.sprite.path()) returned false
    }
  }
}

claim never uses files except [io.read_text, io.is_same_file, io.save_or_print]

// Nothing is drawn until the overrides that were read have all been accepted.
claim before io.save_or_print(_, _) {
  any sprite_file.parse(_) returned file {
    any Plan.new(_, _, _) returned plan { plan.overrides == file.overrides }
  }
}

// Why a run stopped.
table Trouble | exit_code: u8 {
  bad_sprite  | 1
  bad_command | 2
  not_saved   | 3
}

type Failure { trouble: Trouble, message: Text }

fn read_plan(path: Path, tolerance: Tolerance) -> Plan {
  source = io.read_text(path) catch e { fail Failure { trouble: :bad_command, message: "{e}" } }
  file = sprite_file.parse(source) catch mistake {
    fail Failure { trouble: :bad_sprite, message: mistake.describe() }
  }

  Plan(file.sprite, tolerance, file.overrides) catch e {
    fail Failure { trouble: :bad_sprite, message: "can't carry out '{e.override}': {e.reason}" }
  }
}

fn refuse_same_file(first: Path?, second: Path?, complaint: Str) {
  (some(a), some(b)) = (first, second) else return
  is_same = io.is_same_file(a, b) catch e { fail Failure { trouble: :bad_command, message: "{e}" } }
  if is_same { fail Failure { trouble: :bad_command, message: complaint } }
}

// Prints if there's no path.
fn save(path: Path?, fill: fn(fn([u8]) fails io.Error) fails io.Error) {
  io.save_or_print(path, fill) catch e { fail Failure { trouble: :not_saved, message: "{e}" } }
}

fn Options.chosen_format(self) -> Format {
  if @format is some(format) { return format }
  out = @out else return :svg
  Format.from_name(out.text().cut_last('.').1?.lower_ascii() else "") else fail Failure {
    trouble: :bad_command,
    message: "end the name after --out with .svg or .ppm, or add --format",
  }
}

const outputs_clash = "--out and --diagram are the same file"

fn run(options: Options) {
  out = options.out?.path()
  diagram_path = options.diagram?.path()
  refuse_same_file(out, options.sprite.path(), "--out would overwrite the sprite")
  refuse_same_file(diagram_path, options.sprite.path(), "--diagram would overwrite the sprite")
  refuse_same_file(diagram_path, out, outputs_clash)
  format = options.chosen_format()

  plan = read_plan(options.sprite.path(), options.tolerance)
  shapes = shapes_of(plan)
  style = Style { scale: options.scale, softening: options.softening }
  match format {
    :svg => save(out, add => add(svg.picture(plan.sprite, shapes, style)))
    :ppm => save(out, add => ppm.write(plan.sprite, shapes, style, add))
  }

  calls = notable_calls(plan)
  close_count = calls.count(call => not call.is_overruled)
  if diagram_path is not none {
    // Two names for a new file can only be told to be the same once it exists.
    refuse_same_file(diagram_path, out, outputs_clash)
    save(diagram_path, add => add(diagram.picture(plan, shapes, calls)))
  } else if close_count > 0 {
    io.print_error(
      "smooth-sprites: {close_count.with_noun("close call", "close calls")}, which --diagram FILE shows"
    )
  }
}

fn main() -> u8 {
  options = cli.read<Options>("smooth-sprites") catch e { return cli.report(e) }
  run(options) catch failure {
    message = system.unquoted_line(failure.message)
    return io.report(failure.trouble.exit_code, "smooth-sprites: {message}")
  }

  0
}
