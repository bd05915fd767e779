// The artist's files are never overwritten.
import server/scenarios { CommandResult, read_file, read_file_bytes, run_command, write_file }
import /src/main { banner_of, cross, ppm_of, red_dot, refusal, with_tool }

test "saves the diagram beside the picture, and never over it" with scenarios {
  with_tool(() => {
    picture = run_command("cross.txt").stdout
    expect run_command("cross.txt -d calls.svg") == CommandResult { stdout: picture }
    expect read_file("calls.svg")?.contains("link 1,1 /") == true
    expect run_command("cross.txt -o new.svg -d ./new.svg")
      == refusal(2, "--out and --diagram are the same file")
    expect read_file("new.svg") == picture
  })
}

test "the sprite is never overwritten" with scenarios {
  with_tool(() => {
    expect run_command("cross.txt -o ./cross.txt") == refusal(2, "--out would overwrite the sprite")
    expect run_command("cross.txt -d cross.txt")
      == refusal(2, "--diagram would overwrite the sprite")
    expect read_file("cross.txt") == cross
  })
}

test "neither a banner nor any of its sprites is overwritten" with scenarios {
  team = banner_of("r.txt, cross.txt")
  format = each("", "--format svg")
  with_tool(() => {
    write_file("team.txt", team)
    write_file("r.txt", red_dot)
    expect run_command("team.txt {format} --out ./team.txt")
      == refusal(2, "--out would overwrite the banner")
    expect run_command("team.txt {format} --out ./cross.txt")
      == refusal(2, "--out would overwrite the sprite cross.txt")
    expect read_file("team.txt") == team and read_file("cross.txt") == cross
  })
}

fn not_replaced(name: Str) -> CommandResult {
  refusal(2, "won't overwrite {name}, since its name doesn't end in .svg or .ppm")
}

test "a slip in the command doesn't destroy another sprite" with scenarios {
  command = each(
    "--diagram knight.txt cross.txt",
    "--format svg --out knight.txt cross.txt",
    "team.txt --format ppm --out knight.txt",
  )
  with_tool(() => {
    write_file("knight.txt", red_dot)
    write_file("team.txt", banner_of("cross.txt"))
    outcome = run_command(command)
    expect read_file_bytes("knight.txt") == red_dot.bytes
    expect outcome == not_replaced("knight.txt")
  })
}

test "a file is replaced just when it's empty or has a picture's name" with scenarios {
  (pictures, others) = (["a.svg", "OLD.PPM", "a.txt.Svg"], ["svg", "a.svg.txt", "a.ppm/b"])
  name = each(pictures[..] + others[..])
  contents = each("", "x")
  command = each("cross.txt -d", "cross.txt --format svg -o", "team.txt --format svg -o")
  with_tool(() => {
    write_file("team.txt", banner_of("cross.txt"))
    write_file(name, contents)
    outcome = run_command("{command} {name}")
    if contents == "" or pictures.has(name) {
      expect outcome.exit_code == 0 and read_file(name)?.starts_with("<svg") == true
    } else {
      expect outcome == not_replaced(name) and read_file(name) == contents
    }
  })
}

test "the picture is saved only if the diagram's file may be replaced too" with scenarios {
  with_tool(() => {
    write_file("OLD.PPM", "old")
    write_file("knight.txt", red_dot)
    expect run_command("cross.txt -o OLD.PPM -d knight.txt") == not_replaced("knight.txt")
    expect read_file("OLD.PPM") == "old"

    write_file("empty.txt", "")
    expect run_command("knight.txt -s 1 -o OLD.PPM -d empty.txt") == CommandResult {}
    expect read_file("OLD.PPM") == ppm_of("r")
  })
}

test "an input that would be overwritten is reported before a mistake in it" with scenarios {
  with_tool(() => {
    write_file("typo.txt", "{cross}kx")
    expect run_command("typo.txt -o new.svg -d typo.txt")
      == refusal(2, "--diagram would overwrite the sprite")
    expect run_command("typo.txt -o typo.txt -d typo.txt")
      == refusal(2, "--out would overwrite the sprite")

    // A banner's sprites are each guarded as they're read.
    write_file("team.txt", banner_of("typo.txt, nothing, cross.txt"))
    expect run_command("team.txt -o typo.txt")
      == refusal(2, "--out would overwrite the sprite typo.txt")
    expect run_command("team.txt -o cross.txt") == refusal(2, "\"nothing\": no such file or folder")
  })
}

test "any other refusal comes before the one for a file that may not be replaced" with scenarios {
  with_tool(() => {
    write_file("knight.txt", red_dot)
    write_file("typo.txt", "{cross}kx")
    write_file("team.txt", banner_of("cross.txt x9999"))
    expect run_command("cross.txt -o knight.txt")
      == refusal(2, "end the name after --out with .svg or .ppm, or add --format")
    expect run_command("typo.txt -d knight.txt") == refusal(1, "line 7: 'x' isn't in the palette")
    expect run_command("team.txt --format svg -o knight.txt")
      == refusal(1, "team.txt: it doesn't fit, even at one dot to a pixel")
  })
}
