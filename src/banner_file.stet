// Reads the text that a banner is typed as. README.md describes the format.
import ./banner { Banner, Entry, Grommets, Hundredths, Length, Paper, Unit, Zoom }
import ./lines { Line, Mistake, content_lines, read_color, sections }
import ./sprite { Rgb }
import ./sprite_file

const first_heading = "banner:"

pub fn is_banner(source: Str) -> Bool {
  for line in content_lines(source) {
    if line.text == first_heading { return true }
    if sprite_file.headings.has(line.text) { return false }
  }

  false
}

type Setting = size | margin | background | gap | grommets

const digits_and_point = ascii_set("0123456789.")

fn read_length(line: Line, word: Str) -> Length {
  problem = line.mistake("expected a length from 0 to 2000, with two decimals at most")
  decimals = word.cut('.').1 else ""
  if word.skip(0, digits_and_point) < word.size or decimals.size > 2 { fail problem }
  Length.of(Hundredths.read(word) else fail problem) else fail problem
}

fn read_solid_color(line: Line, words: [Str]) -> Rgb {
  read_color(words) catch _ {
    fail line.mistake("expected a solid color, such as '#d82800' or 'navy'")
  }
}

// Only the size is required.
type Settings {
  size: (Length, Length, Unit)? = none,
  margin: Length = 0,
  background: Rgb = Rgb { red: 255, green: 255, blue: 255 },
  gap: Size = 1,
  grommets: Grommets? = none,
  given: Set<Setting> = Set(),
}

// Adds a line such as `size 200 60 cm`.
fn Settings.add(edit self, line: Line) {
  words = line.text.words().list()
  setting = Setting.from_name(words[0]) else fail line.mistake(
    "expected size, margin, background, gap, grommets or the heading 'rows:'"
  )
  if not @given.add(setting) {
    noun = if setting is :grommets { "grommets line" } else { setting.name }
    fail line.mistake("there's already a {noun}")
  }

  values = words[1..]
  match setting {
    :size => {
      usage = line.mistake("expected a width, a height and cm or in, as in 'size 200 60 cm'")
      [width, height, word] = values else fail usage
      unit = Unit.all.first_where(unit => unit.word == word) else fail usage
      @size = (read_length(line, width), read_length(line, height), unit)
    }
    :margin => {
      [length] = values else fail line.mistake("expected one length, as in 'margin 5'")
      @margin = read_length(line, length)
    }
    :background => @background = read_solid_color(line, values)
    :gap => {
      usage = line.mistake("expected a whole number of pixels, as in 'gap 2'")
      [pixels] = values else fail usage
      @gap = pixels.parse_size_clamped() else fail usage
    }
    :grommets => {
      usage = line.mistake("expected two lengths and a color, as in 'grommets 2.5 1 white'")
      [inset, width, _, ..] = values else fail usage
      @grommets = Grommets {
        inset: read_length(line, inset),
        width: read_length(line, width),
        color: read_solid_color(line, values[2..]),
      }
    }
  }
}

fn read_zoom(word: Str) -> Zoom? {
  Zoom.of(try (try word.strip_prefix("x")).parse_size_clamped())
}

// Reads an entry such as `cat.txt x2 mirrored`.
fn read_entry(line: Line, text: Str) -> Entry {
  words = text.words().list()
  name = words.first() else fail line.mistake("expected a sprite's file on each side of a comma")
  var zoom: Zoom? = none, is_mirrored = false
  for word in words[1..] {
    if word == "mirrored" {
      if is_mirrored { fail line.mistake("{name} is already mirrored") }
      is_mirrored = true
    } else {
      times = read_zoom(word)
        else fail line.mistake("expected a comma, 'mirrored' or a size such as 'x2', not '{word}'")
      if zoom is not none { fail line.mistake("{name} already has a size") }
      zoom = times
    }
  }

  Entry { line: line.number, name, zoom: zoom else 1, is_mirrored }
}

pub fn parse(source: Str) -> Banner {
  claim if succeeds {
    result.rows.size > 0 and every row in result.rows { row.size > 0 }
  }

  expected = "expected the heading '{first_heading}'"
  if content_lines(source).first() is some(line) and line.text != first_heading {
    fail line.mistake(expected)
  }

  under = sections(source, [first_heading, "rows:"], expected)
  var settings = Settings {}, rows = List<List<Entry>>()
  for line in under[0] { settings.add(line) }
  for line in under[1] {
    rows.push(line.text.split(',').map(text => read_entry(line, text)))
  }

  (width, height, unit) = settings.size
    else fail Mistake { line: none, message: "there's no size, such as 'size 200 60 cm'" }
  if rows.is_empty() {
    fail Mistake { line: none, message: "there are no rows under 'rows:'" }
  }

  paper = Paper { width, height, margin: settings.margin, unit }
  Banner {
    paper,
    background: settings.background,
    gap: settings.gap,
    grommets: settings.grommets,
    rows,
  }
}
