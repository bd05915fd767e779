// A banner's corners are marked for grommets, or the marks are refused.
import server/scenarios { CommandResult, read_file, run_command, write_file }
import /src/main { blue_block, ppm_of, red_dot, refusal, with_tool }
import /src/outputs { Format }
import /src/viewer { BannerView }

// Draws team.txt, a banner of one sprite.
fn run_banner(settings: Str, sprite: Str, options: Str) -> CommandResult {
  write_file("team.txt", "banner:\n{settings}\nrows:\n  in.txt\n")
  write_file("in.txt", sprite)
  run_command("team.txt {options}")
}

const green_bar = "palette:\n  g #217e21\npixels:\n  g\n  g\n"

const red_block = "palette:\n. #7e7e7e clear\nr #7e2121\ng #217e21\npixels:\nrrr\nrrr\nrrr\n"

test "marks each corner for a grommet" with scenarios {
  settings = "size 16 12 in\nmargin 4\nbackground #505050\ngrommets 2 4 #7e2121"
  expected = ppm_of("""
    -rr----------rr-
    rrrr--------rrrr
    rrrr--------rrrr
    -rr----------rr-
    ------rrrr------
    ------rrrr------
    ------rrrr------
    ------rrrr------
    -rr----------rr-
    rrrr--------rrrr
    rrrr--------rrrr
    -rr----------rr-
    """)
  with_tool(() => {
    expect run_banner(settings, red_dot, "--format ppm --dpi 1 --softening off")
      == CommandResult { stdout: expected }
  })
}

test "a mark's lengths round to the nearest dot, halves up, in both formats" with scenarios {
  grommets = "grommets 6.35 3.81 #7e7e7e  // 2.5 and 1.5 dots"
  settings = "{grommets}\nsize 53.34 35.56 cm\nmargin 12.7\nbackground #505050"
  expected = ppm_of("""
    ---------------------
    ---------------------
    --..-------------..--
    --..-------------..--
    ---------------------
    ---------gg----------
    ---------gg----------
    ---------gg----------
    ---------gg----------
    ---------------------
    --..-------------..--
    --..-------------..--
    ---------------------
    ---------------------
    """)
  with_tool(() => {
    expect run_banner(settings, green_bar, "--format ppm --dpi 1")
      == CommandResult { stdout: expected }

    circles = BannerView(run_banner(settings, green_bar, "--dpi 1").stdout).circles
    expect circles.map(circle => (circle.center.x, circle.center.y))
      == [(3.0, 3.0), (18.0, 3.0), (3.0, 11.0), (18.0, 11.0)]
    expect circles.all(circle => circle.radius == 1.0 and circle.color == "#7e7e7e")
  })
}

test "marks may touch the edge and the middle, and need no margin" with scenarios {
  settings = "size 0.24 0.12 in\ngrommets .03 0.06 rgb(33, 33, 33)\nbackground #505050"
  expected = ppm_of("""
    -kkkk----gggggg----kkkk-
    kkkkkk---gggggg---kkkkkk
    kkkkkk---gggggg---kkkkkk
    kkkkkk---gggggg---kkkkkk
    kkkkkk---gggggg---kkkkkk
    -kkkk----gggggg----kkkk-
    -kkkk----gggggg----kkkk-
    kkkkkk---gggggg---kkkkkk
    kkkkkk---gggggg---kkkkkk
    kkkkkk---gggggg---kkkkkk
    kkkkkk---gggggg---kkkkkk
    -kkkk----gggggg----kkkk-
    """)
  with_tool(() => {
    expect run_banner(settings, green_bar, "--format ppm") == CommandResult { stdout: expected }
  })
}

test "says why the grommets can't be marked, and nothing is drawn" with scenarios {
  (grommets, options, reason) = each(
    ("2.5 1 black", "--format ppm --dpi 3", "would be less than two dots wide"),
    ("1 2.5 black", "", "would pass the banner's edge"),
    ("29.75 1 black", "", "would pass the banner's middle"),
  )
  settings = "size 200 60 cm\ngrommets {grommets}\nmargin 5"
  with_tool(() => {
    expect run_banner(settings, green_bar, "{options} {each("", "-o team.svg")}")
      == refusal(1, "team.txt: the grommets' marks {reason}")
    expect read_file("team.svg") is none
  })
}

test "a mistyped grommets line is reported with its line" with scenarios {
  usage = "expected two lengths and a color, as in 'grommets 2.5 1 white'"
  with_tool(() => {
    expect run_banner("size 200 60 cm\ngrommets 2.5 1\nmargin 5", green_bar, "")
      == refusal(1, "team.txt: line 3: {usage}")
  })
}

test "a mark is never drawn over a sprite" with scenarios {
  reason = "would overlap a sprite, so move them or widen the margin"
  options = "--format {each(Format.all).name}"
  with_tool(() => {
    expect run_banner("size 60 60 cm\ngrommets 2.5 1 black", blue_block, options)
      == refusal(1, "team.txt: the grommets' marks {reason}")
  })
}

test "with softening off, marks bring in no color that the palettes lack" with scenarios {
  reason = "need a color from a sprite's palette when softening is off"
  settings = "size 16 12 in\nmargin 4\nbackground navy\ngrommets 2 2"
  sprite = "palette:\n. white clear\nr red\ng gold\npixels:\n.r\n"
  options = "--dpi 1 -o team.{each(Format.all).name} --softening"
  with_tool(() => {
    for color in ["white", "black"] {
      expect run_banner("{settings} {color}", sprite, "{options} off")
        == refusal(1, "team.txt: the grommets' marks {reason}")
      expect run_banner("{settings} {color}", sprite, "{options} on").exit_code == 0
    }

    for color in ["red", "gold", "navy"] {
      expect run_banner("{settings} {color}", sprite, "{options} off").exit_code == 0
    }
  })
}

test "with softening off, a mark may have a color that no pixel uses, but not a clear one"
    with scenarios {
  settings = "size 14 11 in\nmargin 4\nbackground #505050\ngrommets 2 4"
  options = "--format ppm --dpi 1 --softening off"
  reason = "need a color from a sprite's palette when softening is off"
  expected = ppm_of("""
    -gg--------gg-
    gggg------gggg
    gggg------gggg
    -gg--------gg-
    -----rrr------
    -----rrr------
    -----rrr------
    -gg--------gg-
    gggg------gggg
    gggg------gggg
    -gg--------gg-
    """)
  with_tool(() => {
    expect run_banner("{settings} #217e21", red_block, options)
      == CommandResult { stdout: expected }
    expect run_banner("{settings} #7e7e7e", red_block, options)
      == refusal(1, "team.txt: the grommets' marks {reason}")
  })
}

test "an overlap is reported before a color that the palettes lack" with scenarios {
  settings = "size 12 12 in\nbackground #505050\ngrommets 2 4 #7e7e7e"
  reason = "would overlap a sprite, so move them or widen the margin"
  with_tool(() => {
    expect run_banner(settings, red_block, "--format ppm --dpi 1 --softening off")
      == refusal(1, "team.txt: the grommets' marks {reason}")
  })
}
