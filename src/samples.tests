// Sprites for the tests of every module.
import random
import ./corners { Finish }
import ./edges { Spot }
import ./grid { Point }
import ./overrides { Overrides, link_choices }
import ./plan { Plan }
import ./sprite { Sprite, Tolerance }
import ./sprite_file

// r and s are similar shades, and so are . and w.
const palette = "palette:\n. white\nk black\nr #e02020\ns #d01818\nb blue\nw #f4f4f4\n"

// Returns the file for rows that are separated by spaces. It has the clear ink _ if they use it.
pub fn source(rows: Str) -> Text {
  clear = if rows.has('_') { "_ yellow clear\n" } else { "" }
  "{palette}{clear}pixels:\n{rows.replace(" ", "\n")}\n"
}

pub fn typed(rows: Str) -> Sprite { sprite_file.parse(source(rows)).sprite }

pub fn planned(rows: Str, overrides: Str = "") -> Plan {
  file = sprite_file.parse("{source(rows)}overrides:\n{overrides}")
  Plan(file.sprite, 15, file.overrides)
}

pub type Extent = Int where 1 <= it <= 9
pub type InkCount = Int where 2 <= it <= 6

// A generated sprite. Its pixels often repeat a neighbor, so that it has shapes as well as noise.
pub data Doodle { width: Extent, height: Extent, inks: InkCount, seed: u32 }

pub fn Doodle.rows(self) -> Text {
  var rng = random.new(@seed), letters = ".krsb_".char_list(), rows = List<List<Char>>()
  rng.shuffle(edit letters)
  for y in 0..@height {
    var row = List<Char>()
    for x in 0..@width {
      row.push(match rng.below(4) {
        0 if x > 0 => row[x - 1]
        1 if y > 0 => rows[y - 1][x]
        else => letters[rng.below(@inks)]
      })
    }

    rows.push(row)
  }

  rows.map(row => row.map(letter => "{letter}").join("")).join(" ")
}

pub fn Doodle.sprite(self) -> Sprite { typed(@rows()) }

// Tries overrides at random, and keeps those that are accepted.
pub fn meddled_with(rows: Str, tolerance: Tolerance, seed: u32) -> Plan {
  var plan = Plan(typed(rows), tolerance, Overrides {}), rng = random.new(seed)
  (width, height) = (plan.sprite.width(), plan.sprite.height())
  for _ in 0..width + height {
    var overrides = plan.overrides
    (x_halves, y_halves) = (rng.below(2 * width + 1), rng.below(2 * height + 1))
    if rng.below(3) == 0 {
      overrides.links[Point(x_halves / 2, y_halves / 2)] = link_choices[rng.below(3)]
    } else {
      overrides.corners[Spot { x_halves, y_halves }] = Finish.all[rng.below(2)]
    }

    plan = Plan(plan.sprite, tolerance, overrides) catch _ { continue }
  }

  plan
}
