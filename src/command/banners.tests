// A banner is laid out and drawn, or refused.
import server/scenarios { CommandResult, read_file, read_file_bytes, run_command, write_file }
import /src/main { banner_of, blue_block, cross, file_for, ppm_of, red_dot, refusal, with_tool }
import /src/samples { SmallScale, Trial }
import /src/style { Softening }
import /src/viewer { BannerView, View }

const three_colors = "palette:\n  . #7e7e7e clear\n  b #21217e\n  g #217e21\n  r #7e2121\n"

test "lays out a banner's rows" with scenarios {
  settings = "// Our banner\nbanner:\n  size 9.5 8.5 in\n  margin 1\n  background #505050\n"
  expected = ppm_of("""
    -------------------
    -------------------
    -------rrrr--------
    -------rrrr--------
    -------rrrr--------
    -------rrrr--------
    -------------------
    -------------------
    ---gg--------------
    ---gg--------------
    ---gg--bbbb--------
    ---gg--bbbb--------
    ---gg--bbbb--rr----
    ---gg--bbbb--rr----
    -------------------
    -------------------
    -------------------
    """)
  with_tool(() => {
    write_file("team.txt", "{settings}\nrows:\n  r.txt x2\n  g.txt, b.txt, r.txt  // the team\n")
    write_file("r.txt", red_dot)
    write_file("g.txt", "palette:\n  g #217e21\npixels:\n  g\n  g\n  g\n")
    write_file("b.txt", blue_block)
    expect run_command("team.txt --format ppm --dpi 2 --softening off")
      == CommandResult { stdout: expected }
  })
}

test "finds sprites from the banner's folder, and mirrors them" with scenarios {
  settings = "banner:\n  gap 0\n  background #505050\n  margin 1.27\n  size 29.21 20.32 cm\n"
  second = each("cast/hero.txt", "./cast/hero.txt", "../hero.txt")
  expected = ppm_of("""
    ------------
    --------rr--
    --------rr--
    ------ggrr--
    -r----ggrr--
    -rg-bbggrr--
    -rgbbbggrr--
    ------------
    """)
  with_tool(() => {
    write_file("art/team.txt", "{settings}rows:\n  cast/hero.txt, {second} x2 mirrored\n")
    for name in ["art/cast/hero.txt", "hero.txt"] {
      write_file(name, "{three_colors}pixels:\n  r..\n  rg.\n  rgb\n")
    }

    expect run_command("art/team.txt --format ppm --dpi 1").stdout == expected
  })
}

test "a banner has 100 dots to an inch, and its background shows where a sprite is clear"
    with scenarios {
  settings = "banner:\n  size 0.25 0.12 in\n  background #505050\n  gap 2\n"
  expected = ppm_of("""
    -------------------------
    ---rrrrrrrrr-------------
    ---rrrrrrrrr-------------
    ---rrrrrrrrr-------------
    ---ggggggggg-------------
    ---ggggggggg-------------
    ---ggggggggg-------------
    ---bbbbbbbbb---------kkk-
    ---bbbbbbbbb---------kkk-
    ---bbbbbbbbb---------kkk-
    -------------------------
    -------------------------
    """)
  with_tool(() => {
    write_file("team.txt", "{settings}rows:\n  flag.txt, k.txt\n")
    write_file("flag.txt", "{three_colors}pixels:\n  .rrr.\n  .ggg.\n  .bbb.\n")
    write_file("k.txt", "palette:\n  k #212121\npixels:\n  k\n")
    expect run_command("team.txt --format ppm") == CommandResult { stdout: expected }
  })
}

test "a sprite that fills a banner is drawn as it is alone, with its overrides and the options" (
  trial: Trial,
  scale: SmallScale,
  softening: Softening,
) with scenarios {
  plan = Trial { ..trial, clear_inks: 0 }.plan()
  size = "{plan.sprite.width()} {plan.sprite.height()} in"
  options = "--softening {softening.name} --tolerance {trial.tolerance}"
  with_tool(() => {
    write_file("in.txt", file_for(plan))
    write_file("team.txt", "banner:\nsize {size}\nrows:\nin.txt")
    expect run_command("in.txt -s {scale} {options} -o alone.ppm").exit_code == 0
    expect run_command("team.txt --dpi {scale} {options} -o team.ppm").exit_code == 0
    expect read_file_bytes("team.ppm") == read_file_bytes("alone.ppm")

    alone = View(run_command("in.txt -s {scale} {options}").stdout)
    team = BannerView(run_command("team.txt --dpi {scale} {options}").stdout)
    expect team.sprites.map(placed => placed.view) == [alone]
  })
}

test "names each file that has close calls once, with their number" with scenarios {
  bar = "palette:\n. white clear\nk black\npixels:\nkkk\nkkk\noverrides:\ncorner 0,0 sharp"
  with_tool(() => {
    write_file(
      "team.txt",
      banner_of("cross.txt, r.txt, bar.txt x2\n./cross.txt, bar.txt, twin.txt"),
    )
    write_file("r.txt", red_dot)
    write_file("bar.txt", bar)
    write_file("twin.txt", cross)
    expect run_command("team.txt -o team.svg") == CommandResult {
      stderr: """
        smooth-sprites: cross.txt has 1 close call
        smooth-sprites: bar.txt has 3 close calls
        smooth-sprites: twin.txt has 1 close call

        """,
    }
  })
}

test "a mistake in a banner or a sprite is reported with its file, and nothing is drawn"
    with scenarios {
  (rows, message) = each(
    ("r.txt, other.txt", "other.txt: line 4: 'q' isn't in the palette"),
    ("r.txt,", "team.txt: line 4: expected a sprite's file on each side of a comma"),
    (
      "r.txt\nsmall.txt",
      "team.txt: line 5: small.txt is a banner, and a row can only list sprites",
    ),
    ("team.txt", "team.txt: line 4: team.txt is a banner, and a row can only list sprites"),
    ("bold.txt", "bold.txt: can't carry out 'link 0,1 /': that isn't a point between four pixels"),
    ("r.txt x99999999999999999999", "team.txt: it doesn't fit, even at one dot to a pixel"),
  )
  with_tool(() => {
    write_file("team.txt", banner_of(rows))
    write_file("small.txt", banner_of("r.txt"))
    write_file("r.txt", red_dot)
    write_file("other.txt", "palette:\n  g green\npixels:\n  gq\n")
    write_file("bold.txt", "{cross}overrides:\nlink 0,1 /\n")
    expect run_command("team.txt {each("", "-o team.svg")}") == refusal(1, message)
    expect read_file("team.svg") is none
  })
}

test "says that a banner doesn't fit" with scenarios {
  with_tool(() => {
    write_file("team.txt", "banner:\n  size 6 6 in\n  margin 1\nrows:\n  b.txt, b.txt\n")
    write_file("b.txt", blue_block)
    expect run_command("team.txt --format ppm --dpi 1")
      == refusal(1, "team.txt: it doesn't fit, even at one dot to a pixel")
  })
}
