const team = """
  // Our banner.
  banner:
    gap 2
    background rgb(0 0 128)  // navy
    margin .5
    size 200 60.25 cm

  rows:
    name.txt x2
    knight.txt,../cat.txt mirrored , x2 x3 mirrored, knight.txt mirrored x10
  """

fn complaint(source: Str) -> Text {
  _ = parse(source) catch mistake { return mistake.describe() }
  "accepted"
}

fn setting_complaint(line: Str) -> Text { complaint("banner:\n{line}") }
fn row_complaint(line: Str) -> Text { complaint("banner:\nsize 1 1 in\nrows:\n{line}") }

test "a file is a banner if its first heading says so" {
  expect is_banner(each(copy team, "\u{feff}banner:  // ours", "size 1 1 in\nbanner:"))
  expect not is_banner(each("", "// banner:", "rows:\na.txt", "pixels:\nbanner:"))
}

test "reads the settings in any order, and the rows" {
  expect parse(each(copy team, team.replace("\n", "\r\n"), "\u{feff}{team}")) == Banner {
    paper: Paper { width: 200, height: 60.25, margin: 0.5, unit: :centimeter },
    background: Rgb { red: 0, green: 0, blue: 128 },
    gap: 2,
    rows: [
      [Entry { line: 9, name: "name.txt", zoom: 2 }],
      [
        Entry { line: 10, name: "knight.txt" },
        Entry { line: 10, name: "../cat.txt", is_mirrored: true },
        Entry { line: 10, name: "x2", zoom: 3, is_mirrored: true },
        Entry { line: 10, name: "knight.txt", zoom: 10, is_mirrored: true },
      ],
    ],
  }
}

test "only the size is required" {
  banner = parse("banner:\nsize 2000 2000.00 in\nrows:\na.txt")
  expect banner.paper == Paper { width: 2000, height: 2000, margin: 0, unit: :inch }
  expect banner.background.hex() == "#ffffff" and banner.gap == 1 and banner.grommets is none
}

test "says what's missing or out of place" {
  expect complaint("banner:\nrows:\na.txt") == "there's no size, such as 'size 200 60 cm'"
  expect complaint("banner:\nsize 1 1 in\n{each("", "rows:")}") == "there are no rows under 'rows:'"
  expect complaint("\n{each("gap 1", "rows:\na.txt")}\nbanner:\nsize 1 1 in")
    == "line 2: expected the heading 'banner:'"
  expect complaint("{team}\nbanner:") == "line 11: there's already a 'banner:' heading"
}

test "says what's wrong with a setting" {
  expect setting_complaint(each("a.txt", "palette:", "dpi 300"))
    == "line 2: expected size, margin, background, gap, grommets or the heading 'rows:'"
  expect setting_complaint("gap 1\ngap 1") == "line 3: there's already a gap"
  expect setting_complaint("size {each("", "1 1", "1 1 mm", "1cm 1cm", "1 1 1 in")}")
    == "line 2: expected a width, a height and cm or in, as in 'size 200 60 cm'"
  expect setting_complaint("margin {each("", "5 cm")}")
    == "line 2: expected one length, as in 'margin 5'"
  expect setting_complaint("background {each("", "white clear", "transparent", "#00008080")}")
    == "line 2: expected a solid color, such as '#d82800' or 'navy'"
  expect setting_complaint("gap {each("", "-1", "1.5", "1 2")}")
    == "line 2: expected a whole number of pixels, as in 'gap 2'"
}

test "reads grommets, before or after the size" {
  (size, grommets) = ("size 9 9 in", "grommets 2.5 .75 rgb(1, 2, 3)  // brass")
  settings = each("{size}\n{grommets}", "{grommets}\n{size}")
  expect parse("banner:\n{settings}\nrows:\na.txt").grommets
    == Grommets { inset: 2.5, width: 0.75, color: Rgb { red: 1, green: 2, blue: 3 } }
}

test "says what's wrong with a grommets line" {
  expect setting_complaint("grommets {each("", "2.5", "2.5 1", "2.5 white")}")
    == "line 2: expected two lengths and a color, as in 'grommets 2.5 1 white'"
  expect setting_complaint("grommets 2.5 1 {each("cm white", "white clear", "#00008080")}")
    == "line 2: expected a solid color, such as '#d82800' or 'navy'"
  expect setting_complaint("grommets 2 1 red\ngrommets 2 1 red")
    == "line 3: there's already a grommets line"
}

test "a length is a plain number up to 2000, with two decimals at most" {
  length =
    each("2000.01", "1.234", "1.500", "-1", "+1", "1e2", ".", "1..", "1,5", "99999999999999999999")
  expect setting_complaint(
    each(
      "size {length} 1 cm",
      "size 1 {length} cm",
      "margin {length}",
      "grommets {length} 1 red",
      "grommets 1 {length} red",
    )
  ) == "line 2: expected a length from 0 to 2000, with two decimals at most"
}

test "says what's wrong with a row" {
  expect row_complaint(each("a.txt,", ", a.txt", "a.txt,, b.txt"))
    == "line 4: expected a sprite's file on each side of a comma"
  expect row_complaint("a.txt mirrored x2 mirrored") == "line 4: a.txt is already mirrored"
  expect row_complaint("a.txt x1 x1") == "line 4: a.txt already has a size"

  word = each("b.txt", "x", "x0", "x-1", "x1.5", "2")
  expect row_complaint("a.txt {word}")
    == "line 4: expected a comma, 'mirrored' or a size such as 'x2', not '{word}'"
}

test "a damaged file is refused, or gives a whole banner" (position: u16, new_byte: u8?) {
  var damaged = copy team.bytes
  index = Int(position) % damaged.size
  if new_byte is some(byte) { damaged[index] = byte } else { damaged.truncate(index) }
  banner = parse(damaged.utf8_lossy()) catch _ { return }
  expect banner.rows.size > 0 and banner.rows.all(row => row.size > 0)
}
