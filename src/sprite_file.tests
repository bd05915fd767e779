import ./sprite { Rgb }

const flag = """
  // A tiny flag.
  palette:
    . white clear
    # #102030  // The pole.
    é rgb(255 0 0)

  pixels:
    #éé
    #..
  """

const overruled = "{flag}\noverrides:\nlink 1,1 \\\nlink 2,1 none\ncorner 2.5,2 sharp"

fn complaint(source: Str) -> Text {
  _ = parse(source) catch mistake { return mistake.describe() }
  "accepted"
}

test "reads a palette and its pixels" {
  sprite = parse(each(copy flag, flag.replace("\n", "\r\n"), "\u{feff}{flag}")).sprite
  expect sprite.pixels.rows == [[1, 2, 2], [1, 0, 0]]
  expect sprite.palette == [
    Ink { color: Rgb { red: 255, green: 255, blue: 255 }, is_clear: true },
    Ink { color: Rgb { red: 16, green: 32, blue: 48 } },
    Ink { color: Rgb { red: 255, green: 0, blue: 0 } },
  ]
}

test "two letters for one color are one ink, unless only one is clear" {
  expect parse("palette:\na red\nb #f00\nc red clear\npixels:\nabc").sprite.pixels.rows
    == [[0, 0, 1]]
}

test "a color is lettering if any of its letters says so, apart from a clear one" {
  lines = each("a red lettering\nb #f00", "a red\nb rgb(255 0 0) lettering")
  sprite = parse("palette:\n{lines}\nc red clear\nd blue\npixels:\nabcd").sprite
  expect sprite.pixels.rows == [[0, 0, 1, 2]]
  expect sprite.lettering.keys() == [0]
}

test "says what's wrong with the layout" {
  expect complaint("") == "there are no rows under 'pixels:'"
  expect complaint("\naa") == "line 2: expected the heading 'palette:' or 'pixels:'"
  expect complaint("{flag}\npixels:") == "line 10: there's already a 'pixels:' heading"
  expect complaint("{flag}\n#.") == "line 10: this row is 2 wide, but the first is 3 wide"
  expect complaint("{flag}\n#x.") == "line 10: 'x' isn't in the palette"
}

test "says what's wrong with the palette" {
  expect complaint("palette:\nab red")
    == "line 2: expected one letter and its color, as in 'r #d82800'"
  expect complaint("palette:\n/ red")
    == "line 2: '/' can't be a letter, since '//' starts a comment"
  expect complaint("palette:\na red\na blue") == "line 3: 'a' is already in the palette"
  expect complaint("palette:\na {each("", "clear", "#12", "reddish")}")
    == "line 2: expected a color, such as '#d82800', 'gold' or 'white clear'"
  expect complaint("palette:\na {each("lettering", "red clear lettering", "red lettering clear")}")
    == "line 2: expected a color, such as '#d82800', 'gold' or 'white clear'"
  expect complaint("palette:\na {each("transparent", "#ff000080")}")
    == "line 2: a color has to be solid. For a see-through one, write 'white clear'"
}

test "reads overrides" {
  overrides = parse(overruled).overrides
  expect overrides.links.keys() == [Point(1, 1), Point(2, 1)]
  expect overrides.links.values() == [:falling, none]
  expect overrides.corners == Map.of_pairs([(Spot { x_halves: 5, y_halves: 4 }, Finish.sharp)])
}

test "says what's wrong with an override" {
  expect complaint("{overruled}\n{each("link 1,1", "bend 1,1 sharp")}")
    == "line 14: expected an override such as 'link 3,4 /' or 'corner 3,4 sharp'"
  expect complaint(
    "{overruled}\ncorner {each("3.5,1", "-1,1", "1", "1.2,1", "9223372036854775807,1")} sharp"
  ) == "line 14: expected a place from 0,0 to 3,2"
  expect complaint("{overruled}\nlink 1.5,1 /") == "line 14: a link's place has to be whole numbers"
  expect complaint("{overruled}\nlink 1,2 up") == `line 14: a link can be \, / or none`
  expect complaint("{overruled}\ncorner 1,1 blunt") == "line 14: a corner can be sharp or round"
}

test "two overrides can't compete" {
  expect complaint("{overruled}\nlink 1,1 /")
    == "line 14: there's already an override for the link at 1,1"
  expect complaint("{overruled}\ncorner 2.5,2 round")
    == "line 14: there's already an override for the corner at 2.5,2"
}

test "a damaged file is refused, or gives a whole sprite" (position: u16, new_byte: u8?) {
  var damaged = copy overruled.bytes
  index = Int(position) % damaged.size
  if new_byte is some(byte) { damaged[index] = byte } else { damaged.truncate(index) }
  sprite = parse(damaged.utf8_lossy()).sprite catch _ { return }
  expect sprite.width() > 0
  expect sprite.pixels.rows.all(row => row.all(ink => ink < sprite.palette.size))
}
