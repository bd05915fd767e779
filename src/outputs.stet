// The files that a run saves, and the guards against overwriting the artist's work.
//
// She's told only the first thing that's wrong, so the order of the guards matters:
// 1. `refuse_overwriting` comes for each input before it's looked at for mistakes, and before the
//    format is chosen. Otherwise she might be told to add --format, to save over her own sprite.
// 2. `refuse_one_file_for_both` follows it.
// 3. `refuse_replacing_non_pictures` comes when nothing else is wrong, but before either output is
//    saved, so that a refusal leaves both as they were.
import io
import ./failure { Failure, bad_command }

pub type Format = svg | ppm

// The format that a file's name ends in.
pub fn format_named_by(path: Path) -> Format? {
  name = path.display().lower_ascii()
  if name.ends_with(".svg") { :svg } else if name.ends_with(".ppm") { :ppm } else { none }
}

// These are only added to, even if the shell has sent them to a file.
pub const output_streams: List<Text> = [
  "/dev/stdout", "/dev/stderr", "/dev/fd/1", "/dev/fd/2", "/proc/self/fd/1", "/proc/self/fd/2",
]

// The files after --out and --diagram.
pub data Outputs { picture: Path?, diagram: Path? }

pub fn is_same_file(first: Path, second: Path) -> Bool {
  io.is_same_file(first, second) catch e { fail bad_command("{e}") }
}

fn refuse_same_file(first: Path?, second: Path?, complaint: Str) {
  (some(a), some(b)) = (first, second) else return
  if is_same_file(a, b) { fail bad_command(complaint) }
}

// `called` is how the complaint names the input, as in "the sprite".
pub fn Outputs.refuse_overwriting(self, input: Path, called: Str) {
  refuse_same_file(@picture, input, "--out would overwrite {called}")
  refuse_same_file(@diagram, input, "--diagram would overwrite {called}")
}

pub fn Outputs.refuse_one_file_for_both(self) {
  refuse_same_file(@diagram, @picture, "--out and --diagram are the same file")
}

// A file that has something in it may be replaced only if it's named as a picture.
pub fn Outputs.refuse_replacing_non_pictures(self) {
  refuse_replacing_non_picture(@picture)
  refuse_replacing_non_picture(@diagram)
}

fn refuse_replacing_non_picture(output: Path?) {
  path = output else return
  if format_named_by(path) is not none or output_streams.has(path.display()) { return }

  found = io.stat(path) catch e { fail bad_command("{e}") }
  if found is some(file) and file.kind is :file and file.size != 0 {
    fail bad_command("won't overwrite {path.display()}, since its name doesn't end in .svg or .ppm")
  }
}

// Prints if there's no path.
pub fn save(path: Path?, fill: fn(fn([u8]) fails io.Error) fails io.Error) {
  io.save_or_print(path, fill) catch e { fail Failure { trouble: :not_saved, message: "{e}" } }
}
