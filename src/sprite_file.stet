// Reads the text that a sprite is typed as. README.md describes the format.
import ./corners { Finish }
import ./edges { Spot }
import ./grid { Grid, Point }
import ./lines { Line, Mistake, read_color, sections }
import ./overrides { Overrides, link_choices, link_word }
import ./plan { Plan }
import ./sprite { Ink, InkId, Sprite, Tolerance }

// Letters with the same ink share its id, so that no border is drawn between them.
type Palette {
  inks: List<Ink> = [],
  letters: Map<Char, InkId> = Map(),
  lettering: Set<InkId> = Set(),
}

// Adds a line such as `r #d82800`, `. white clear` or `k black lettering`.
fn Palette.add(edit self, line: Line) {
  words = line.text.words().list()
  [letter] = words[0].char_list()
    else fail line.mistake("expected one letter and its color, as in 'r #d82800'")
  if letter == '/' {
    fail line.mistake("'/' can't be a letter, since '//' starts a comment")
  }

  if @letters.has(letter) { fail line.mistake("'{letter}' is already in the palette") }

  (is_clear, is_lettering) = (words.last() == "clear", words.last() == "lettering")
  end = if is_clear or is_lettering { words.size - 1 } else { words.size }
  color = read_color(words[1..end]) catch problem {
    fail line.mistake(match problem {
      :unknown => "expected a color, such as '#d82800', 'gold' or 'white clear'"
      :see_through => "a color has to be solid. For a see-through one, write 'white clear'"
    })
  }

  ink = Ink { color, is_clear }
  id = @inks.find(ink) else @inks.size
  @letters[letter] = id
  _ = @inks.push_unique(ink)
  if is_lettering { _ = @lettering.add(id) }
}

fn Palette.read_row(self, line: Line) -> List<InkId> {
  var row = List<InkId>()
  for letter in line.text.chars {
    row.push(@letters.get(letter) else fail line.mistake("'{letter}' isn't in the palette"))
  }

  row
}

fn read_sprite(palette_lines: [Line], pixel_lines: [Line]) -> Sprite {
  var palette = Palette {}, rows = List<List<InkId>>()
  for line in palette_lines { palette.add(line) }
  for line in pixel_lines {
    row = palette.read_row(line)
    if rows.first() is some(first) and first.size != row.size {
      fail line.mistake("this row is {row.size} wide, but the first is {first.size} wide")
    }

    rows.push(row)
  }

  top = rows.first() else fail Mistake { line: none, message: "there are no rows under 'pixels:'" }
  pixels = Grid.filled_by(top.size, rows.size, pixel => rows[pixel.y][pixel.x])
  Sprite(palette.inks, pixels, palette.lettering)
}

// Reads a number such as 3 or 3.5, from 0 to `limit`, as a count of halves.
fn read_halves(text: Str, limit: Size) -> Int? {
  whole = try Size.of(try text.trim_suffix(".5").parse_digits(10))
  halves = 2 * whole + if text.ends_with(".5") { 1 } else { 0 }
  if halves <= 2 * limit { halves } else { none }
}

fn read_spot(text: Str, sprite: Sprite) -> Spot? {
  (x, y) = text.cut(',')
  Spot {
    x_halves: try read_halves(x, sprite.width()),
    y_halves: try read_halves(try y, sprite.height()),
  }
}

fn add_override(edit overrides: Overrides, line: Line, sprite: Sprite) {
  usage = `expected an override such as 'link 3,4 /' or 'corner 3,4 sharp'`
  [kind, place, choice] = line.text.words().list() else fail line.mistake(usage)
  spot = read_spot(place, sprite)
    else fail line.mistake("expected a place from 0,0 to {sprite.width()},{sprite.height()}")
  repeated = line.mistake("there's already an override for the {kind} at {spot.label()}")
  match kind {
    "link" => {
      point = spot.grid_point() else fail line.mistake("a link's place has to be whole numbers")
      if overrides.links.has(point) { fail repeated }
      index = link_choices.find_where(link => link_word(link) == choice)
        else fail line.mistake(`a link can be \, / or none`)
      overrides.links[point] = link_choices[index]
    }
    "corner" => {
      if overrides.corners.has(spot) { fail repeated }
      overrides.corners[spot] =
        Finish.from_name(choice) else fail line.mistake("a corner can be sharp or round")
    }
    else => fail line.mistake(usage)
  }
}

pub data SpriteFile { sprite: Sprite, overrides: Overrides }

pub const headings: [Str; 3] = ["palette:", "pixels:", "overrides:"]

pub fn parse(source: Str) -> SpriteFile {
  under = sections(source, headings, "expected the heading 'palette:' or 'pixels:'")
  sprite = read_sprite(palette_lines: under[0], pixel_lines: under[1])
  var overrides = Overrides {}
  for line in under[2] { add_override(edit overrides, line, sprite) }
  SpriteFile { sprite, overrides }
}

// An override that can't be carried out is a mistake in the file too.
pub fn read_plan(source: Str, tolerance: Tolerance) -> Plan {
  file = parse(source)
  Plan(file.sprite, tolerance, file.overrides) catch e {
    fail Mistake { line: none, message: "can't carry out '{e.override}': {e.reason}" }
  }
}
