// The command line, and all reading and writing of files.
import cli
import io
import system
import ./sprite_file

// Enlarges typed pixel art into a smooth picture.
data Options {
  sprite: cli.File,  // a text file with a palette and a grid of letters
}

Options is cli.Cli { sprite as "SPRITE" }

// Why a run stopped.
table Trouble | exit_code: u8 {
  bad_sprite  | 1
  bad_command | 2
}

type Failure { trouble: Trouble, message: Text }

fn run(options: Options) {
  source = io.read_text(options.sprite.path()) catch e {
    fail Failure { trouble: :bad_command, message: "{e}" }
  }

  sprite = sprite_file.parse(source) catch mistake {
    fail Failure { trouble: :bad_sprite, message: mistake.describe() }
  }

  Console.print("{sprite.width()} by {sprite.height()} pixels")
}

fn main() -> u8 {
  options = cli.read<Options>("smooth-sprites") catch e { return cli.report(e) }
  run(options) catch failure {
    message = system.unquoted_line(failure.message)
    return io.report(failure.trouble.exit_code, "smooth-sprites: {message}")
  }

  0
}
