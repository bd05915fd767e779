// What a sprite's file and a banner's have in common: headings, comments, colors and mistakes.
import colors
import ./sprite { Rgb }

// Something wrong in a file. It has no line if it's about the file as a whole.
pub data Mistake { line: Int?, message: Text }

pub fn Mistake.describe(self) -> Text {
  if @line is some(number) { "line {number}: {@message}" } else { @message }
}

pub data Line { number: Int, text: Str }

pub fn Line.mistake(self, message: Str) -> Mistake { Mistake { line: @number, message } }

// Leaves out comments and blank lines.
pub fn content_lines(source: Str) -> List<Line> {
  var lines = List<Line>()
  for index, typed in source.trim_prefix("\u{feff}").lines() {
    text = typed.cut_text("//").0.trim()
    if not text.is_empty() { lines.push(Line { number: index + 1, text }) }
  }

  lines
}

// Returns the lines under each of the headings, in the order that they're given here. `expected` is
// the complaint about a line that's under none.
pub fn sections(source: Str, headings: [Str], expected: Str) -> List<List<Line>> {
  var under = List.filled(headings.size, List<Line>()), seen = List<Int>()
  for line in content_lines(source) {
    if headings.find(line.text) is some(heading) {
      if seen.has(heading) { fail line.mistake("there's already a '{line.text}' heading") }
      seen.push(heading)
    } else {
      under[seen.last() else fail line.mistake(expected)].push(line)
    }
  }

  under
}

pub type BadColor = unknown | see_through

// Reads a solid color, written as in CSS.
pub fn read_color(words: [Str]) -> Rgb {
  color = colors.parse(words.join(" ")) else fail BadColor.unknown
  if color.alpha() != 255 { fail BadColor.see_through }
  Rgb { red: color.red(), green: color.green(), blue: color.blue() }
}
