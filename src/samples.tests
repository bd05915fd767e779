// Sprites for the tests of every module.
import random
import ./borders { arms }
import ./corners { Finish }
import ./edges { Spot }
import ./grid { Grid, Point }
import ./layout { Artwork, Figure, Layout, Sheet }
import ./overrides { Overrides, link_choices }
import ./plan { Plan }
import ./shapes { shapes_of }
import ./sprite { Ink, Rgb, Sprite, Tolerance }
import ./sprite_file

// What the command uses if it's given no --tolerance.
pub const usual_tolerance = 15

// r and s are similar shades, and so are . and w.
const usual_colors = ". white\nk black\nr #e02020\ns #d01818\nb blue\nw #f4f4f4"

// Returns the file for rows that are separated by spaces. Without `colors`, it has the usual ones.
// If the rows use them, it also has the clear ink _, and the shade v, which is similar to w but not
// to white.
fn source(rows: Str, overrides: Str = "", colors: Str? = none) -> Text {
  clear = if rows.has('_') { "\n_ yellow clear" } else { "" }
  shade = if rows.has('v') { "\nv #d4d4d4" } else { "" }
  palette: Text = colors else "{usual_colors}{clear}{shade}"
  "palette:\n{palette}\npixels:\n{rows.replace(" ", "\n")}\noverrides:\n{overrides}"
}

pub fn typed(rows: Str) -> Sprite { sprite_file.parse(source(rows)).sprite }

pub fn plan_of(text: Str) -> Plan {
  file = sprite_file.parse(text)
  Plan(file.sprite, usual_tolerance, file.overrides)
}

pub fn planned(rows: Str, overrides: Str = "", colors: Str? = none) -> Plan {
  plan_of(source(rows, overrides, colors))
}

pub const box_on_ground = "...... .rrrr. .rrrr. .rrrr. bbbbbb bbbbbb"
pub const thin_striped_flag = "........ ........ ..kkkk.. ..wwww.. ..kkkk.. ........ ........"

pub type SmallScale = Int where 1 <= it <= 10

pub type Extent = Int where 1 <= it <= 9
pub type InkCount = Int where 2 <= it <= 6

// A generated sprite. Its pixels often repeat a neighbor, so that it has shapes as well as noise.
pub data Doodle { width: Extent, height: Extent, inks: InkCount, seed: u32 }

pub fn Doodle.rows(self) -> Text {
  var rng = random.new(@seed), letters = ".krsb_".char_list(), rows = List<List<Char>>()
  rng.shuffle(edit letters)
  for y in 0..@height {
    var row = List<Char>()
    for x in 0..@width {
      row.push(match rng.below(4) {
        0 if x > 0 => row[x - 1]
        1 if y > 0 => rows[y - 1][x]
        else => letters[rng.below(@inks)]
      })
    }

    rows.push(row)
  }

  rows.map(row => row.map(letter => "{letter}").join("")).join(" ")
}

// The doodle with some rows and columns tripled, so that it has long sides beside thin lines.
pub fn Doodle.blocky_rows(self) -> Text {
  var rng = random.new(@seed), rows = ""
  widths = List.filled_by(@width, _ => 1 + 2 * rng.below(2))
  for row in @rows().words() {
    wide = List.filled_by(@width, x => row[x..x + 1].repeat(widths[x])).join("")
    rows.add("{wide} ".repeat(1 + 2 * rng.below(2)))
  }

  rows
}

pub fn Doodle.sprite(self) -> Sprite { typed(@rows()) }

// Four patches that meet at a point. The two on the falling diagonal are in graded shades.
pub data GradedScene { size: PatchSize, has_one_color: Bool, seed: u32 }

pub type PatchSize = Int where 1 <= it <= 4

pub fn GradedScene.rows(self) -> Text {
  var rng = random.new(@seed), rows = List<Text>()
  for y in 0..2 * @size {
    var row = ""
    for x in 0..2 * @size {
      letters = if (x < @size) == (y < @size) {
        ".wwv"
      } else if @has_one_color or x < @size {
        "k"
      } else {
        "rs"
      }

      row.push(letters[rng.below(letters.size)])
    }

    rows.push(row)
  }

  rows.join(" ")
}

// Overrules about one in `rarity` of the calls that can be overruled, or none if it's 0.
fn strew_overrides(
  sprite: Sprite,
  tolerance: Tolerance,
  rarity: Size,
  edit rng: random.Rng,
) -> Plan {
  var overrides = Overrides {}
  if rarity == 0 { return Plan(sprite, tolerance, overrides) }

  for point in inner_points(sprite) {
    if arms(sprite, point).size >= 3 and rng.below(rarity) == 0 {
      overrides.links[point] = link_choices[rng.below(3)]
    }
  }

  linked = Plan(sprite, tolerance, overrides)
  for y_halves in 0..=2 * sprite.height() {
    for x_halves in 0..=2 * sprite.width() {
      (spot, finish) = (Spot { x_halves, y_halves }, Finish.all[rng.below(2)])
      if linked.would_accept_corner(spot, finish) and rng.below(rarity) == 0 {
        overrides.corners[spot] = finish
      }
    }
  }

  Plan(sprite, tolerance, overrides)
}

// Keeps the usual colors, so that the overrides can be typed again. They're often much sparser than
// a trial's.
pub fn meddled_with(rows: Str, tolerance: Tolerance, seed: u32) -> Plan {
  var rng = random.new(seed)
  rarity = 1 + rng.below(30)
  strew_overrides(typed(rows), tolerance, rarity, edit rng)
}

// How many of a palette's inks are clear. With none, the picture has a frame.
pub type ClearCount = Int where 0 <= it <= 2

// One call in this many is overruled, or none if it's 0.
pub type Rarity = Int where 0 <= it <= 4

// A doodle in generated colors, some of them close shades, with overrides strewn all over it.
pub data Trial {
  doodle: Doodle,
  clear_inks: ClearCount,
  tolerance: Tolerance,
  rarity: Rarity,
  has_lettering: Bool = false,
}

fn random_inks(count: Size, clear_inks: ClearCount, edit rng: random.Rng) -> List<Ink> {
  levels: [u8; 5] = [0, 20, 40, 130, 255]
  var inks = List<Ink>()
  while inks.size < count {
    (red, rest) = (levels[rng.below(5)], levels[rng.below(5)])
    _ = inks.push_unique(Ink { color: Rgb { red, green: rest, blue: rest } })
  }

  for edit ink in inks[..clear_inks] { ink.is_clear = true }
  inks
}

fn Trial.recolored(self, typed: Sprite, edit rng: random.Rng) -> Sprite {
  inks = random_inks(typed.palette.size, @clear_inks, edit rng)
  var lettering = Set<Size>()
  for id, ink in inks {
    if @has_lettering and not ink.is_clear and rng.below(3) > 0 { _ = lettering.add(id) }
  }

  Sprite(inks, typed.pixels, lettering)
}

pub fn Trial.plan(self) -> Plan { @plan_for(@doodle.sprite()) }

fn Trial.plan_for(self, typed: Sprite) -> Plan {
  var rng = random.new(@doodle.seed)
  sprite = @recolored(typed, edit rng)
  strew_overrides(sprite, @tolerance, @rarity, edit rng)
}

// The grid points that lie between four pixels.
pub fn inner_points(sprite: Sprite) -> List<Point> {
  sprite.pixels.points().filter(point => point.x > 0 and point.y > 0)
}

pub type Side = Int where 3 <= it <= 6

pub table Ground | letters: Str {
  framed         | "."
  clear          | "_"
  shaded         | ".w"
}

// A black box on open ground, with random pixels diagonally beyond its corners.
pub data BoxScene { width: Side, height: Side, ground: Ground, seed: u32 }

const margin = 3

// These go clockwise from the top left.
pub fn BoxScene.corners(self) -> [Point; 4] {
  first = Point(margin, margin)
  [first, first.moved(@width, 0), first.moved(@width, @height), first.moved(0, @height)]
}

pub fn BoxScene.rows(self) -> Text {
  (right, bottom) = (margin + @width, margin + @height)
  var rng = random.new(@seed), rows = ""
  for y in 0..bottom + margin {
    for x in 0..right + margin {
      letters: Text = match (margin <= x < right, margin <= y < bottom) {
        (true, true) => "k"
        (false, false) => "rsb{@ground.letters}"
        else => @ground.letters
      }

      rows.push(letters[rng.below(letters.size)])
    }

    rows.push(' ')
  }

  rows
}

// A box of stripes, with two pixels of background around it, and perhaps noise beyond those. Its
// colors are generated, so a stripe may be clear, or a close shade of the background.
pub data StripedScene {
  length: Side,
  breadth: Side,
  is_upright: Bool,
  has_noise: Bool,
  clear_inks: ClearCount,
  tolerance: Tolerance,
  seed: u32,
}

// The box's top left and bottom right grid points.
pub fn StripedScene.bounds(self) -> (Point, Point) {
  first = if @has_noise { Point(3, 3) } else { Point(2, 2) }
  (first, if @is_upright { first.moved(@breadth, @length) } else { first.moved(@length, @breadth) })
}

pub fn StripedScene.sprite(self) -> Sprite {
  var rng = random.new(@seed), stripes = List<Size>()
  inks = random_inks(5, @clear_inks, edit rng)
  ground = rng.below(5)
  for index in 0..@breadth {
    is_thick = index > 0 and rng.below(3) == 0
    stripes.push(if is_thick { stripes[index - 1] } else { (ground + 1 + rng.below(4)) % 5 })
  }

  (first, last) = @bounds()
  pixels = Grid.filled_by<Size>(last.x + first.x, last.y + first.y, pixel => {
    across = max(first.x - pixel.x, pixel.x + 1 - last.x)
    down = max(first.y - pixel.y, pixel.y + 1 - last.y)
    match max(across, down) {
      1 | 2 => ground
      3 => rng.below(5)
      else => stripes[if @is_upright { pixel.x - first.x } else { pixel.y - first.y }]
    }
  })

  Sprite(inks, pixels)
}

// A trial with a box stamped on it, in an ink of its own. The grid's edge may cut the box short.
pub data CrowdedScene { trial: Trial, width: Side, height: Side, is_blocky: Bool }

pub fn CrowdedScene.plan(self) -> Plan {
  doodle = Doodle { ..@trial.doodle, width: 8, height: 8 }
  var rng = random.new(doodle.seed)
  crowd = if @is_blocky { doodle.blocky_rows() } else { doodle.rows() }
  var rows = crowd.words().map(row => copy row.bytes)
  (left, top) = (rng.below(rows[0].size - 2), rng.below(rows.size - 2))
  for y in top..min(top + @height, rows.size) {
    for x in left..min(left + @width, rows[y].size) { rows[y][x] = 'w' }
  }

  @trial.plan_for(typed(rows.map(row => row.utf8_lossy()).join(" ")))
}

fn is_solid_box(sprite: Sprite, tolerance: Tolerance, first: Point, last: Point) -> Bool {
  for y in first.y - 1..=last.y {
    for x in first.x - 1..=last.x {
      if first.x <= x < last.x and first.y <= y < last.y {
        if sprite.ink_at(Point(x, y)) != sprite.ink_at(first) { return false }
      } else if sprite.are_similar(Point(x, y), first, tolerance) {
        return false
      }
    }
  }

  true
}

// A slow model, which tries every rectangle of at least 3 by 3. It returns the top left and bottom
// right grid points of those that have one color, which nothing similar touches.
pub fn solid_boxes(sprite: Sprite, tolerance: Tolerance) -> List<(Point, Point)> {
  var boxes = List<(Point, Point)>()
  for first in sprite.pixels.points() {
    for y in first.y + 3..=sprite.height() {
      for x in first.x + 3..=sprite.width() {
        if is_solid_box(sprite, tolerance, first, Point(x, y)) { boxes.push((first, Point(x, y))) }
      }
    }
  }

  boxes
}

pub fn artwork_of(plan: Plan) -> Frozen<Artwork> {
  Frozen.of(Artwork { sprite: plan.sprite, shapes: shapes_of(plan) })
}

pub type FewRows = Int where 1 <= it <= 3
pub type SmallLength = Int where 0 <= it <= 3

// A generated banner, whose sprites are drawn from two trials. Its sheet always has room for them.
pub data Parade {
  trials: (Trial, Trial),
  rows: FewRows,
  gap: SmallLength,
  margin: SmallLength,
  seed: u32,
}

pub fn Parade.figures(self) -> List<List<Figure>> {
  var rng = random.new(@seed)
  artworks = [artwork_of(@trials.0.plan()), artwork_of(@trials.1.plan())]
  List.filled_by(@rows, _ => List.filled_by(1 + rng.below(3), _ => Figure {
    artwork: artworks[rng.below(2)],
    zoom: 1 + rng.below(3),
    is_mirrored: rng.below(2) == 0,
  }))
}

pub fn Parade.layout(self) -> Layout {
  var rng = random.new(@seed), width = 0, height = 0
  figures = @figures()
  for row in figures {
    width = max(width, row.sum(figure => figure.artwork.sprite.width() * figure.zoom + @gap))
    height += @gap + (row.map(figure => figure.artwork.sprite.height() * figure.zoom).max() else 0)
  }

  pixel = 1 + rng.below(3)
  sheet = Sheet {
    width: width * pixel + 2 * @margin + rng.below(4),
    height: height * pixel + 2 * @margin + rng.below(4),
    margin: @margin,
  }

  Layout(sheet, @gap, figures)
}

// Has the widest marks that are accepted at some inset, so they're hard against an edge, the middle
// or a sprite. A crowded sheet may have none.
pub fn Parade.marked_layout(self, color: Rgb) -> Layout {
  var rng = random.new(@seed), layout = @layout()
  for inset in 1..=1 + rng.below(12) {
    for width in 0..30 {
      layout.mark_corners(inset, width, color, background: color, softening: :on) catch _ {}
    }
  }

  layout
}
