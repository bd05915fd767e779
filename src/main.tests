// These tests run the real main on a simulated machine.
import server/scenarios { CommandResult, read_file, read_file_bytes, run_command, write_file }
import ./samples { SmallScale, Trial }
import ./viewer { BannerView, View }

const cross = "palette:\n. white\nk black\npixels:\nk.\n.k\n"

fn with_tool(scene: fn()) {
  scenarios.run(main, autostart: false, files: [("cross.txt", cross)], scene)
}

fn refusal(exit_code: u8, message: Str) -> CommandResult {
  CommandResult { exit_code, stderr: "smooth-sprites: {message}\n" }
}

test "prints an SVG, or saves it" with scenarios {
  with_tool(() => {
    printed = run_command("cross.txt -s 50").stdout
    expect printed.starts_with("<svg") and printed.contains("width='100'")
    expect run_command("cross.txt -s 50 -o big.svg")
      == CommandResult { stderr: "smooth-sprites: 1 close call, which --diagram FILE shows\n" }
    expect read_file("big.svg") == printed
  })
}

test "the format comes from --format, or else from the file's name" with scenarios {
  with_tool(() => {
    expected = concat(["P6\n2 2\n255\n", [0; 3], [255; 6], [0; 3]])
    expect run_command("cross.txt -s 1 -o big.PPM").exit_code == 0
    expect read_file_bytes("big.PPM") == expected
    expect run_command("cross.txt -s 1 -o big --format ppm").exit_code == 0
    expect read_file_bytes("big") == expected
    expect run_command("cross.txt -o big.png")
      == refusal(2, "end the name after --out with .svg or .ppm, or add --format")
  })
}

test "saves the diagram beside the picture, and never over it" with scenarios {
  with_tool(() => {
    picture = run_command("cross.txt").stdout
    expect run_command("cross.txt -d calls.svg") == CommandResult { stdout: picture }
    expect read_file("calls.svg")?.contains("link 1,1 /") == true
    expect run_command("cross.txt -o new.svg -d ./new.svg")
      == refusal(2, "--out and --diagram are the same file")
    expect read_file("new.svg") == picture
  })
}

test "the sprite is never overwritten" with scenarios {
  with_tool(() => {
    expect run_command("cross.txt -o ./cross.txt") == refusal(2, "--out would overwrite the sprite")
    expect run_command("cross.txt -d cross.txt")
      == refusal(2, "--diagram would overwrite the sprite")
    expect read_file("cross.txt") == cross
  })
}

test "refuses a setting that's out of range, and reports a picture that isn't saved"
    with scenarios {
  with_tool(() => {
    for option in ["-s 0", "-s 10001", "--tolerance 101", "--softening maybe"] {
      expect run_command("cross.txt {option}").exit_code == 2
    }

    expect run_command("cross.txt -o nowhere/big.svg").exit_code == 3
  })
}

test "reports a sprite that's missing or mistyped" with scenarios {
  with_tool(() => {
    expect run_command("nothing") == refusal(2, "\"nothing\": no such file or folder")
    write_file("typo.txt", "{cross}kx")
    expect run_command("typo.txt") == refusal(1, "line 7: 'x' isn't in the palette")
    write_file("half.txt", "{cross}overrides:\nlink 1.5,1 /\n")
    expect run_command("half.txt") == refusal(1, "line 8: a link's place has to be whole numbers")
  })
}

test "nothing is drawn if an override can't be carried out" with scenarios {
  with_tool(() => {
    write_file("bold.txt", "{cross}overrides:\nlink 0,1 \\\n")
    expect run_command("bold.txt -o big.svg")
      == refusal(1, `can't carry out 'link 0,1 \': that isn't a point between four pixels`)
    expect read_file("big.svg") is none
  })
}

test "an override that can't be seen is accepted with no warning, and the diagram shows it"
    with scenarios {
  rows = "........\n........\n..kkkk..\n..kkkk..\n..kkkk..\n........\n........\n"
  box = "palette:\n. #7e7e7e\nk #212121\npixels:\n{rows}"
  with_tool(() => {
    write_file("plain.txt", box)
    write_file("ruled.txt", "{box}overrides:\ncorner 3,2 round\n")
    options = "--format ppm --scale 3 --softening off"
    plain = run_command("plain.txt {options}").stdout
    expect run_command("ruled.txt {options}") == CommandResult { stdout: plain }
    expect run_command("ruled.txt -d calls.svg").exit_code == 0
    expect read_file("calls.svg")?.contains(">corner 3,2 round<") == true
  })
}

const examples = embed "../examples/"

test "every example is drawn" with scenarios {
  with_tool(() => {
    for (name, source) in examples {
      write_file(name, source)
      if name != "banner.txt" {
        expect run_command("{name} -o big.svg -d calls.svg") == CommandResult {}
      }
    }

    banner = run_command("banner.txt")
    expect banner.exit_code == 0 and BannerView(banner.stdout).sprites.size == 6
    expect BannerView(banner.stdout).circles.size == 4
  })
}

const knight: [u8] = embed "../examples/knight.txt"

test "says that the knight's buckle can't be rounded without a link" with scenarios {
  with_tool(() => {
    write_file("knight.txt", concat([knight, "corner 9,16 round\n"]))
    reason = "a border runs straight through there, so link two pixels there first"
    expect run_command("knight.txt") == refusal(1, "can't carry out 'corner 9,16 round': {reason}")
  })
}

// Types a plan's sprite and overrides as README.md says, with no help from the program.
fn file_for(plan: Plan) -> Text {
  var text = "palette:\n"
  for id, ink in plan.sprite.palette {
    ending = if ink.is_clear {
      "clear"
    } else if plan.sprite.lettering.has(id) {
      "lettering"
    } else {
      ""
    }

    text.add("{id} rgb({ink.color.red} {ink.color.green} {ink.color.blue}) {ending}\n")
  }

  text.add("pixels:\n")
  for row in plan.sprite.pixels.rows { text.add("{row.map(id => "{id}").join("")}\n") }

  text.add("overrides:\n")
  for spot, finish in plan.overrides.corners {
    place = [spot.x_halves, spot.y_halves].map(halves => "{halves / 2}{".5".repeat(halves % 2)}")
    text.add("corner {place.join(",")} {if finish is :sharp { "sharp" } else { "round" }}\n")
  }

  for point, link in plan.overrides.links {
    word = if link == :falling { `\` } else if link == :rising { "/" } else { "none" }
    text.add("link {point.x},{point.y} {word}\n")
  }

  text
}

test "every color, override and option that's typed reaches the picture" (
  trial: Trial,
  scale: SmallScale,
  softening: Softening,
) with scenarios {
  (plan, style) = (trial.plan(), Style { scale, softening })
  var dots = List<u8>()
  ppm.write(plan.sprite, shapes_of(plan), style, bytes => dots.extend(bytes))
  with_tool(() => {
    write_file("in.txt", file_for(plan))
    command = "in.txt -s {scale} --softening {softening.name} --tolerance {trial.tolerance}"
    expect run_command(command).stdout == svg.picture(plan.sprite, shapes_of(plan), style)
    expect run_command("{command} -o big.ppm").exit_code == 0
    expect read_file_bytes("big.ppm") == dots
  })
}

// The PPM for rows of letters, which each stand for `scale` by `scale` dots.
fn ppm_of(sketch: Str, scale: Size = 1) -> Text {
  colors = Map.of_pairs([
    ('.', "~~~"),
    ('-', "PPP"),
    ('k', "!!!"),
    ('r', "~!!"),
    ('g', "!~!"),
    ('b', "!!~"),
    ('d', "!P!"),
  ])
  rows = sketch.words().list()
  dots = rows.map(
    row => row.char_list().map(letter => colors[letter].repeat(scale)).join("").repeat(scale)
  )
  "P6\n{rows[0].size * scale} {rows.size * scale}\n255\n{dots.join("")}"
}

test "lettering is sharp inside, unless it's overruled" with scenarios {
  palette = "palette:\n. #7e7e7e clear\nk #212121 lettering\n"
  pixels = "pixels:\nk.k.kkk\nk.k..k.\nkkk..k.\nk.k..k.\nk.k..k.\n"
  expected = ppm_of("""
    .kkkk........kkkk.........kkkkkkkkkkkkkk..
    kkkkk........kkkkk.......kkkkkkkkkkkkkkkk.
    kkkkkk......kkkkkk.......kkkkkkkkkkkkkkkk.
    kkkkkk......kkkkkk.......kkkkkkkkkkkkkkkk.
    kkkkkk......kkkkkk.......kkkkkkkkkkkkkkk..
    kkkkkk......kkkkkk........kkkkkkkkkkkkk...
    kkkkkk......kkkkkk............kkkkkkkkk...
    kkkkkk......kkkkkk............kkkkkkkk....
    kkkkkk......kkkkkk............kkkkkkkk....
    kkkkkk......kkkkkk............kkkkkkkk....
    kkkkkk......kkkkkk............kkkkkkk.....
    kkkkkk......kkkkkk............kkkkkkk.....
    kkkkkkkkkkkkkkkkkk............kkkkkkk.....
    kkkkkkkkkkkkkkkkkk............kkkkkkk.....
    kkkkkkkkkkkkkkkkkk............kkkkkk......
    kkkkkkkkkkkkkkkkkk............kkkkkk......
    kkkkkkkkkkkkkkkkkk............kkkkkk......
    kkkkkkkkkkkkkkkkkk............kkkkkk......
    kkkkkk......kkkkkk............kkkkkk......
    kkkkkk......kkkkkk............kkkkkk......
    kkkkkk......kkkkkk............kkkkkk......
    kkkkkk......kkkkkk............kkkkkk......
    kkkkkk......kkkkkk............kkkkkk......
    kkkkkk......kkkkkk............kkkkkk......
    kkkkkk......kkkkkk............kkkkkk......
    kkkkkk......kkkkkk............kkkkkk......
    kkkkkk......kkkkkk............kkkkkk......
    kkkkkk......kkkkkk............kkkkkk......
    kkkkk........kkkkk............kkkkkk......
    .kkkk........kkkk..............kkkk.......
    """)
  with_tool(() => {
    write_file("name.txt", "{palette}{pixels}overrides:\ncorner 6,1 round\n")
    expect run_command("name.txt --format ppm --scale 6 --softening off")
      == CommandResult { stdout: expected }
  })
}

test "every dot of a box that's set into the ground is as it was typed" with scenarios {
  rows = "{".......... ".repeat(2)}{"...rrrr... ".repeat(3)}kkkrrrrkkk kkkkkkkkkk kkkkkkkkkk"
  (colors, ground) = each((". #7e7e7e\nk #212121", "k"), (". #7e7e7e clear\nk #215021", "d"))
  with_tool(() => {
    write_file("in.txt", "palette:\n{colors}\nr #7e2121\npixels:\n{rows.replace(" ", "\n")}")
    expect run_command("in.txt --format ppm --scale 6 --softening off")
      == CommandResult { stdout: ppm_of(rows.replace("k", ground), scale: 6) }
  })
}

test "a solid box's side stays straight where two other colors meet on it" with scenarios {
  palette = "palette:\nr #7e2121\nk #212121\ng #217e21\n"
  pixels = "rrrkkk\nrrrkkk\nrrrggg\nrrrggg\n"
  with_tool(() => {
    write_file("in.txt", "{palette}pixels:\n{pixels}")
    expect run_command("in.txt --format ppm --scale 5 --softening off").stdout
      == ppm_of(pixels, scale: 5)
  })
}

test "round is refused where a shadow ends on a box's side or a letter's" with scenarios {
  (red, rows) = each(
    ("red", "rrrr. rrrrk rrrrk rrrrk .kkkk"),
    ("red lettering", "rrr.rrr. .rkkrkkk .rk.rr.. .rk.rkk. .rk.rrr. ..k..kkk"),
  )
  sprite = "palette:\n. white clear\nr {red}\nk black\npixels:\n{rows.replace(" ", "\n")}"
  reason = "a border runs straight through there, so link two pixels there first"
  with_tool(() => {
    write_file("in.txt", "{sprite}\noverrides:\ncorner 4,1 round\n")
    expect run_command("in.txt") == refusal(1, "can't carry out 'corner 4,1 round': {reason}")
  })
}

test "a sharp corner on an even slope raises no peak and cuts no notch" with scenarios {
  pixels = "............\n........kkkk\n....kkkkkkkk\nkkkkkkkkkkkk\n"
  overrides = each("", "corner 5,2 sharp\ncorner 7,2 sharp\ncorner 4,2.5 sharp\n")
  black_starts = [
    72, 72, 72, 72, 72, 72, 59, 54, 50, 46, 42, 38, 34, 30, 26, 22, 18, 13, 0, 0, 0, 0, 0, 0,
  ]
  expected = ppm_of(black_starts.map(start => ".".repeat(start).pad_end(72, 'k')).join("\n"))
  with_tool(() => {
    write_file("in.txt", "palette:\n. #7e7e7e\nk #212121\npixels:\n{pixels}overrides:\n{overrides}")
    expect run_command("in.txt --format ppm --scale 6 --softening off -d calls.svg")
      == CommandResult { stdout: expected }
    for line in overrides.lines() { expect read_file("calls.svg")?.contains(">{line}<") == true }
  })
}

const red_dot = "palette:\n  r #7e2121\npixels:\n  r\n"
const blue_block = "palette:\n  b #21217e\npixels:\n  bb\n  bb\n"
const three_colors = "palette:\n  . #7e7e7e clear\n  b #21217e\n  g #217e21\n  r #7e2121\n"

fn banner_of(rows: Str) -> Text { "banner:\n  size 200 60 cm\nrows:\n  {rows}\n" }

test "lays out a banner's rows" with scenarios {
  settings = "// Our banner\nbanner:\n  size 9.5 8.5 in\n  margin 1\n  background #505050\n"
  expected = ppm_of("""
    -------------------
    -------------------
    -------rrrr--------
    -------rrrr--------
    -------rrrr--------
    -------rrrr--------
    -------------------
    -------------------
    ---gg--------------
    ---gg--------------
    ---gg--bbbb--------
    ---gg--bbbb--------
    ---gg--bbbb--rr----
    ---gg--bbbb--rr----
    -------------------
    -------------------
    -------------------
    """)
  with_tool(() => {
    write_file("team.txt", "{settings}\nrows:\n  r.txt x2\n  g.txt, b.txt, r.txt  // the team\n")
    write_file("r.txt", red_dot)
    write_file("g.txt", "palette:\n  g #217e21\npixels:\n  g\n  g\n  g\n")
    write_file("b.txt", blue_block)
    expect run_command("team.txt --format ppm --dpi 2 --softening off")
      == CommandResult { stdout: expected }
  })
}

test "finds sprites from the banner's folder, and mirrors them" with scenarios {
  settings = "banner:\n  gap 0\n  background #505050\n  margin 1.27\n  size 29.21 20.32 cm\n"
  second = each("cast/hero.txt", "./cast/hero.txt", "../hero.txt")
  expected = ppm_of("""
    ------------
    --------rr--
    --------rr--
    ------ggrr--
    -r----ggrr--
    -rg-bbggrr--
    -rgbbbggrr--
    ------------
    """)
  with_tool(() => {
    write_file("art/team.txt", "{settings}rows:\n  cast/hero.txt, {second} x2 mirrored\n")
    for name in ["art/cast/hero.txt", "hero.txt"] {
      write_file(name, "{three_colors}pixels:\n  r..\n  rg.\n  rgb\n")
    }

    expect run_command("art/team.txt --format ppm --dpi 1").stdout == expected
  })
}

test "a banner has 100 dots to an inch, and its background shows where a sprite is clear"
    with scenarios {
  settings = "banner:\n  size 0.25 0.12 in\n  background #505050\n  gap 2\n"
  expected = ppm_of("""
    -------------------------
    ---rrrrrrrrr-------------
    ---rrrrrrrrr-------------
    ---rrrrrrrrr-------------
    ---ggggggggg-------------
    ---ggggggggg-------------
    ---ggggggggg-------------
    ---bbbbbbbbb---------kkk-
    ---bbbbbbbbb---------kkk-
    ---bbbbbbbbb---------kkk-
    -------------------------
    -------------------------
    """)
  with_tool(() => {
    write_file("team.txt", "{settings}rows:\n  flag.txt, k.txt\n")
    write_file("flag.txt", "{three_colors}pixels:\n  .rrr.\n  .ggg.\n  .bbb.\n")
    write_file("k.txt", "palette:\n  k #212121\npixels:\n  k\n")
    expect run_command("team.txt --format ppm") == CommandResult { stdout: expected }
  })
}

test "a sprite that fills a banner is drawn as it is alone, with its overrides and the options" (
  trial: Trial,
  scale: SmallScale,
  softening: Softening,
) with scenarios {
  plan = Trial { ..trial, clear_inks: 0 }.plan()
  size = "{plan.sprite.width()} {plan.sprite.height()} in"
  options = "--softening {softening.name} --tolerance {trial.tolerance}"
  with_tool(() => {
    write_file("in.txt", file_for(plan))
    write_file("team.txt", "banner:\nsize {size}\nrows:\nin.txt")
    expect run_command("in.txt -s {scale} {options} -o alone.ppm").exit_code == 0
    expect run_command("team.txt --dpi {scale} {options} -o team.ppm").exit_code == 0
    expect read_file_bytes("team.ppm") == read_file_bytes("alone.ppm")

    alone = View(run_command("in.txt -s {scale} {options}").stdout)
    team = BannerView(run_command("team.txt --dpi {scale} {options}").stdout)
    expect team.sprites.map(placed => placed.view) == [alone]
  })
}

test "names each file that has close calls once, with their number" with scenarios {
  bar = "palette:\n. white clear\nk black\npixels:\nkkk\nkkk\noverrides:\ncorner 0,0 sharp"
  with_tool(() => {
    write_file(
      "team.txt",
      banner_of("cross.txt, r.txt, bar.txt x2\n./cross.txt, bar.txt, twin.txt"),
    )
    write_file("r.txt", red_dot)
    write_file("bar.txt", bar)
    write_file("twin.txt", cross)
    expect run_command("team.txt -o team.svg") == CommandResult {
      stderr: """
        smooth-sprites: cross.txt has 1 close call
        smooth-sprites: bar.txt has 3 close calls
        smooth-sprites: twin.txt has 1 close call

        """,
    }
  })
}

test "a mistake in a banner or a sprite is reported with its file, and nothing is drawn"
    with scenarios {
  (rows, message) = each(
    ("r.txt, other.txt", "other.txt: line 4: 'q' isn't in the palette"),
    ("r.txt,", "team.txt: line 4: expected a sprite's file on each side of a comma"),
    (
      "r.txt\nsmall.txt",
      "team.txt: line 5: small.txt is a banner, and a row can only list sprites",
    ),
    ("team.txt", "team.txt: line 4: team.txt is a banner, and a row can only list sprites"),
    ("bold.txt", "bold.txt: can't carry out 'link 0,1 /': that isn't a point between four pixels"),
    ("r.txt x99999999999999999999", "team.txt: it doesn't fit, even at one dot to a pixel"),
  )
  with_tool(() => {
    write_file("team.txt", banner_of(rows))
    write_file("small.txt", banner_of("r.txt"))
    write_file("r.txt", red_dot)
    write_file("other.txt", "palette:\n  g green\npixels:\n  gq\n")
    write_file("bold.txt", "{cross}overrides:\nlink 0,1 /\n")
    expect run_command("team.txt {each("", "-o team.svg")}") == refusal(1, message)
    expect read_file("team.svg") is none
  })
}

test "says that a banner doesn't fit" with scenarios {
  with_tool(() => {
    write_file("team.txt", "banner:\n  size 6 6 in\n  margin 1\nrows:\n  b.txt, b.txt\n")
    write_file("b.txt", blue_block)
    expect run_command("team.txt --format ppm --dpi 1")
      == refusal(1, "team.txt: it doesn't fit, even at one dot to a pixel")
  })
}

test "refuses an option that's for the other kind of file, and a sprite that's missing"
    with scenarios {
  with_tool(() => {
    write_file("team.txt", banner_of("cross.txt"))
    expect run_command("team.txt --scale 32")
      == refusal(2, "--scale is for a sprite. For a banner, use --dpi")
    expect run_command("team.txt -d calls.svg")
      == refusal(2, "--diagram is for a sprite, and not a banner")
    expect run_command("cross.txt --dpi 100")
      == refusal(2, "--dpi is for a banner. For a sprite, use --scale")
    for option in ["--dpi 0", "--dpi 1201", "-o team.png"] {
      expect run_command("team.txt {option}").exit_code == 2
    }

    expect run_command("team.txt -o nowhere/team.svg").exit_code == 3
    write_file("team.txt", banner_of("cross.txt, nothing"))
    expect run_command("team.txt") == refusal(2, "\"nothing\": no such file or folder")
  })
}

test "neither a banner nor any of its sprites is overwritten" with scenarios {
  team = banner_of("r.txt, cross.txt")
  format = each("", "--format svg")
  with_tool(() => {
    write_file("team.txt", team)
    write_file("r.txt", red_dot)
    expect run_command("team.txt {format} --out ./team.txt")
      == refusal(2, "--out would overwrite the banner")
    expect run_command("team.txt {format} --out ./cross.txt")
      == refusal(2, "--out would overwrite the sprite cross.txt")
    expect read_file("team.txt") == team and read_file("cross.txt") == cross
  })
}

fn not_replaced(name: Str) -> CommandResult {
  refusal(2, "won't overwrite {name}, since its name doesn't end in .svg or .ppm")
}

test "a slip in the command doesn't destroy another sprite" with scenarios {
  command = each(
    "--diagram knight.txt cross.txt",
    "--format svg --out knight.txt cross.txt",
    "team.txt --format ppm --out knight.txt",
  )
  with_tool(() => {
    write_file("knight.txt", red_dot)
    write_file("team.txt", banner_of("cross.txt"))
    outcome = run_command(command)
    expect read_file_bytes("knight.txt") == red_dot.bytes
    expect outcome == not_replaced("knight.txt")
  })
}

test "a file is replaced just when it's empty or has a picture's name" with scenarios {
  (pictures, others) = (["a.svg", "OLD.PPM", "a.txt.Svg"], ["svg", "a.svg.txt", "a.ppm/b"])
  name = each(pictures[..] + others[..])
  contents = each("", "x")
  command = each("cross.txt -d", "cross.txt --format svg -o", "team.txt --format svg -o")
  with_tool(() => {
    write_file("team.txt", banner_of("cross.txt"))
    write_file(name, contents)
    outcome = run_command("{command} {name}")
    if contents == "" or pictures.has(name) {
      expect outcome.exit_code == 0 and read_file(name)?.starts_with("<svg") == true
    } else {
      expect outcome == not_replaced(name) and read_file(name) == contents
    }
  })
}

test "the picture is saved only if the diagram's file may be replaced too" with scenarios {
  with_tool(() => {
    write_file("OLD.PPM", "old")
    write_file("knight.txt", red_dot)
    expect run_command("cross.txt -o OLD.PPM -d knight.txt") == not_replaced("knight.txt")
    expect read_file("OLD.PPM") == "old"

    write_file("empty.txt", "")
    expect run_command("knight.txt -s 1 -o OLD.PPM -d empty.txt") == CommandResult {}
    expect read_file("OLD.PPM") == ppm_of("r")
  })
}

test "any other refusal comes before the one for a file that may not be replaced" with scenarios {
  with_tool(() => {
    write_file("knight.txt", red_dot)
    write_file("typo.txt", "{cross}kx")
    write_file("team.txt", banner_of("cross.txt x9999"))
    expect run_command("cross.txt -o knight.txt")
      == refusal(2, "end the name after --out with .svg or .ppm, or add --format")
    expect run_command("typo.txt -d knight.txt") == refusal(1, "line 7: 'x' isn't in the palette")
    expect run_command("team.txt --format svg -o knight.txt")
      == refusal(1, "team.txt: it doesn't fit, even at one dot to a pixel")
  })
}

test "an input that would be overwritten is reported before a mistake in it" with scenarios {
  with_tool(() => {
    write_file("typo.txt", "{cross}kx")
    expect run_command("typo.txt -o new.svg -d typo.txt")
      == refusal(2, "--diagram would overwrite the sprite")
    expect run_command("typo.txt -o typo.txt -d typo.txt")
      == refusal(2, "--out would overwrite the sprite")

    // A banner's sprites are each guarded as they're read.
    write_file("team.txt", banner_of("typo.txt, nothing, cross.txt"))
    expect run_command("team.txt -o typo.txt")
      == refusal(2, "--out would overwrite the sprite typo.txt")
    expect run_command("team.txt -o cross.txt") == refusal(2, "\"nothing\": no such file or folder")
  })
}

// Draws team.txt, a banner of one sprite.
fn run_banner(settings: Str, sprite: Str, options: Str) -> CommandResult {
  write_file("team.txt", "banner:\n{settings}\nrows:\n  in.txt\n")
  write_file("in.txt", sprite)
  run_command("team.txt {options}")
}

const green_bar = "palette:\n  g #217e21\npixels:\n  g\n  g\n"

test "marks each corner for a grommet" with scenarios {
  settings = "size 16 12 in\nmargin 4\nbackground #505050\ngrommets 2 4 #7e2121"
  expected = ppm_of("""
    -rr----------rr-
    rrrr--------rrrr
    rrrr--------rrrr
    -rr----------rr-
    ------rrrr------
    ------rrrr------
    ------rrrr------
    ------rrrr------
    -rr----------rr-
    rrrr--------rrrr
    rrrr--------rrrr
    -rr----------rr-
    """)
  with_tool(() => {
    expect run_banner(settings, red_dot, "--format ppm --dpi 1 --softening off")
      == CommandResult { stdout: expected }
  })
}

test "a mark's lengths round to the nearest dot, halves up, in both formats" with scenarios {
  grommets = "grommets 6.35 3.81 #7e7e7e  // 2.5 and 1.5 dots"
  settings = "{grommets}\nsize 53.34 35.56 cm\nmargin 12.7\nbackground #505050"
  expected = ppm_of("""
    ---------------------
    ---------------------
    --..-------------..--
    --..-------------..--
    ---------------------
    ---------gg----------
    ---------gg----------
    ---------gg----------
    ---------gg----------
    ---------------------
    --..-------------..--
    --..-------------..--
    ---------------------
    ---------------------
    """)
  with_tool(() => {
    expect run_banner(settings, green_bar, "--format ppm --dpi 1")
      == CommandResult { stdout: expected }

    circles = BannerView(run_banner(settings, green_bar, "--dpi 1").stdout).circles
    expect circles.map(circle => (circle.center.x, circle.center.y))
      == [(3.0, 3.0), (18.0, 3.0), (3.0, 11.0), (18.0, 11.0)]
    expect circles.all(circle => circle.radius == 1.0 and circle.color == "#7e7e7e")
  })
}

test "marks may touch the edge and the middle, and need no margin" with scenarios {
  settings = "size 0.24 0.12 in\ngrommets .03 0.06 rgb(33, 33, 33)\nbackground #505050"
  expected = ppm_of("""
    -kkkk----gggggg----kkkk-
    kkkkkk---gggggg---kkkkkk
    kkkkkk---gggggg---kkkkkk
    kkkkkk---gggggg---kkkkkk
    kkkkkk---gggggg---kkkkkk
    -kkkk----gggggg----kkkk-
    -kkkk----gggggg----kkkk-
    kkkkkk---gggggg---kkkkkk
    kkkkkk---gggggg---kkkkkk
    kkkkkk---gggggg---kkkkkk
    kkkkkk---gggggg---kkkkkk
    -kkkk----gggggg----kkkk-
    """)
  with_tool(() => {
    expect run_banner(settings, green_bar, "--format ppm") == CommandResult { stdout: expected }
  })
}

test "says why the grommets can't be marked, and nothing is drawn" with scenarios {
  (grommets, options, reason) = each(
    ("2.5 1 black", "--format ppm --dpi 3", "would be less than two dots wide"),
    ("1 2.5 black", "", "would pass the banner's edge"),
    ("29.75 1 black", "", "would pass the banner's middle"),
  )
  settings = "size 200 60 cm\ngrommets {grommets}\nmargin 5"
  with_tool(() => {
    expect run_banner(settings, green_bar, "{options} {each("", "-o team.svg")}")
      == refusal(1, "team.txt: the grommets' marks {reason}")
    expect read_file("team.svg") is none
  })
}

test "a mistyped grommets line is reported with its line" with scenarios {
  usage = "expected two lengths and a color, as in 'grommets 2.5 1 white'"
  with_tool(() => {
    expect run_banner("size 200 60 cm\ngrommets 2.5 1\nmargin 5", green_bar, "")
      == refusal(1, "team.txt: line 3: {usage}")
  })
}

test "a mark is never drawn over a sprite" with scenarios {
  reason = "would overlap a sprite, so move them or widen the margin"
  options = "--format {each(Format.all).name}"
  with_tool(() => {
    expect run_banner("size 60 60 cm\ngrommets 2.5 1 black", blue_block, options)
      == refusal(1, "team.txt: the grommets' marks {reason}")
  })
}

test "with softening off, marks bring in no color that the palettes lack" with scenarios {
  reason = "need a color from a sprite's palette when softening is off"
  settings = "size 16 12 in\nmargin 4\nbackground navy\ngrommets 2 2"
  sprite = "palette:\n. white clear\nr red\ng gold\npixels:\n.r\n"
  options = "--dpi 1 -o team.{each(Format.all).name} --softening"
  with_tool(() => {
    for color in ["white", "black"] {
      expect run_banner("{settings} {color}", sprite, "{options} off")
        == refusal(1, "team.txt: the grommets' marks {reason}")
      expect run_banner("{settings} {color}", sprite, "{options} on").exit_code == 0
    }

    for color in ["red", "gold", "navy"] {
      expect run_banner("{settings} {color}", sprite, "{options} off").exit_code == 0
    }
  })
}

const red_block = "palette:\n. #7e7e7e clear\nr #7e2121\ng #217e21\npixels:\nrrr\nrrr\nrrr\n"

test "with softening off, a mark may have a color that no pixel uses, but not a clear one"
    with scenarios {
  settings = "size 14 11 in\nmargin 4\nbackground #505050\ngrommets 2 4"
  options = "--format ppm --dpi 1 --softening off"
  reason = "need a color from a sprite's palette when softening is off"
  expected = ppm_of("""
    -gg--------gg-
    gggg------gggg
    gggg------gggg
    -gg--------gg-
    -----rrr------
    -----rrr------
    -----rrr------
    -gg--------gg-
    gggg------gggg
    gggg------gggg
    -gg--------gg-
    """)
  with_tool(() => {
    expect run_banner("{settings} #217e21", red_block, options)
      == CommandResult { stdout: expected }
    expect run_banner("{settings} #7e7e7e", red_block, options)
      == refusal(1, "team.txt: the grommets' marks {reason}")
  })
}

test "an overlap is reported before a color that the palettes lack" with scenarios {
  settings = "size 12 12 in\nbackground #505050\ngrommets 2 4 #7e7e7e"
  reason = "would overlap a sprite, so move them or widen the margin"
  with_tool(() => {
    expect run_banner(settings, red_block, "--format ppm --dpi 1 --softening off")
      == refusal(1, "team.txt: the grommets' marks {reason}")
  })
}
