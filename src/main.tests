// These tests run the real main on a simulated machine. Those here are about the options, and those
// in command/ share the helpers, with a file for each subject.
import server/scenarios { CommandResult, read_file, read_file_bytes, run_command, write_file }
import ./viewer { BannerView }

pub const cross = "palette:\n. white\nk black\npixels:\nk.\n.k\n"

pub fn with_tool(scene: fn()) {
  scenarios.run(main, autostart: false, files: [("cross.txt", cross)], scene)
}

pub fn refusal(exit_code: u8, message: Str) -> CommandResult {
  CommandResult { exit_code, stderr: "smooth-sprites: {message}\n" }
}

pub const red_dot = "palette:\n  r #7e2121\npixels:\n  r\n"
pub const blue_block = "palette:\n  b #21217e\npixels:\n  bb\n  bb\n"

pub fn banner_of(rows: Str) -> Text { "banner:\n  size 200 60 cm\nrows:\n  {rows}\n" }

// Types a plan's sprite and overrides as README.md says, with no help from the program.
pub fn file_for(plan: Plan) -> Text {
  var text = "palette:\n"
  for id, ink in plan.sprite.palette {
    ending = if ink.is_clear {
      "clear"
    } else if plan.sprite.lettering.has(id) {
      "lettering"
    } else {
      ""
    }

    text.add("{id} rgb({ink.color.red} {ink.color.green} {ink.color.blue}) {ending}\n")
  }

  text.add("pixels:\n")
  for row in plan.sprite.pixels.rows { text.add("{row.map(id => "{id}").join("")}\n") }

  text.add("overrides:\n")
  for spot, finish in plan.overrides.corners {
    place = [spot.x_halves, spot.y_halves].map(halves => "{halves / 2}{".5".repeat(halves % 2)}")
    text.add("corner {place.join(",")} {if finish is :sharp { "sharp" } else { "round" }}\n")
  }

  for point, link in plan.overrides.links {
    word = if link == :falling { `\` } else if link == :rising { "/" } else { "none" }
    text.add("link {point.x},{point.y} {word}\n")
  }

  text
}

// The PPM for rows of letters, which each stand for `scale` by `scale` dots.
pub fn ppm_of(sketch: Str, scale: Size = 1) -> Text {
  colors = Map.of_pairs([
    ('.', "~~~"),
    ('-', "PPP"),
    ('k', "!!!"),
    ('r', "~!!"),
    ('g', "!~!"),
    ('b', "!!~"),
    ('d', "!P!"),
  ])
  rows = sketch.words().list()
  dots = rows.map(
    row => row.char_list().map(letter => colors[letter].repeat(scale)).join("").repeat(scale)
  )
  "P6\n{rows[0].size * scale} {rows.size * scale}\n255\n{dots.join("")}"
}

test "prints an SVG, or saves it" with scenarios {
  with_tool(() => {
    printed = run_command("cross.txt -s 50").stdout
    expect printed.starts_with("<svg") and printed.contains("width='100'")
    expect run_command("cross.txt -s 50 -o big.svg")
      == CommandResult { stderr: "smooth-sprites: 1 close call, which --diagram FILE shows\n" }
    expect read_file("big.svg") == printed
  })
}

test "the format comes from --format, or else from the file's name" with scenarios {
  with_tool(() => {
    expected = concat(["P6\n2 2\n255\n", [0; 3], [255; 6], [0; 3]])
    expect run_command("cross.txt -s 1 -o big.PPM").exit_code == 0
    expect read_file_bytes("big.PPM") == expected
    expect run_command("cross.txt -s 1 -o big --format ppm").exit_code == 0
    expect read_file_bytes("big") == expected
    expect run_command("cross.txt -o big.png")
      == refusal(2, "end the name after --out with .svg or .ppm, or add --format")
  })
}

test "refuses a setting that's out of range, and reports a picture that isn't saved"
    with scenarios {
  with_tool(() => {
    for option in ["-s 0", "-s 10001", "--tolerance 101", "--softening maybe"] {
      expect run_command("cross.txt {option}").exit_code == 2
    }

    expect run_command("cross.txt -o nowhere/big.svg").exit_code == 3
  })
}

test "reports a sprite that's missing or mistyped" with scenarios {
  with_tool(() => {
    expect run_command("nothing") == refusal(2, "\"nothing\": no such file or folder")
    write_file("typo.txt", "{cross}kx")
    expect run_command("typo.txt") == refusal(1, "line 7: 'x' isn't in the palette")
    write_file("half.txt", "{cross}overrides:\nlink 1.5,1 /\n")
    expect run_command("half.txt") == refusal(1, "line 8: a link's place has to be whole numbers")
  })
}

const examples = embed "../examples/"

test "every example is drawn" with scenarios {
  with_tool(() => {
    for (name, source) in examples {
      write_file(name, source)
      if name != "banner.txt" {
        expect run_command("{name} -o big.svg -d calls.svg") == CommandResult {}
      }
    }

    banner = run_command("banner.txt")
    expect banner.exit_code == 0 and BannerView(banner.stdout).sprites.size == 6
    expect BannerView(banner.stdout).circles.size == 4
  })
}

test "refuses an option that's for the other kind of file, and a sprite that's missing"
    with scenarios {
  with_tool(() => {
    write_file("team.txt", banner_of("cross.txt"))
    expect run_command("team.txt --scale 32")
      == refusal(2, "--scale is for a sprite. For a banner, use --dpi")
    expect run_command("team.txt -d calls.svg")
      == refusal(2, "--diagram is for a sprite, and not a banner")
    expect run_command("cross.txt --dpi 100")
      == refusal(2, "--dpi is for a banner. For a sprite, use --scale")
    for option in ["--dpi 0", "--dpi 1201", "-o team.png"] {
      expect run_command("team.txt {option}").exit_code == 2
    }

    expect run_command("team.txt -o nowhere/team.svg").exit_code == 3
    write_file("team.txt", banner_of("cross.txt, nothing"))
    expect run_command("team.txt") == refusal(2, "\"nothing\": no such file or folder")
  })
}
