// Overrides are carried out or refused.
import server/scenarios { CommandResult, read_file, run_command, write_file }
import /src/main { cross, ppm_of, refusal, with_tool }

test "nothing is drawn if an override can't be carried out" with scenarios {
  with_tool(() => {
    write_file("bold.txt", "{cross}overrides:\nlink 0,1 \\\n")
    expect run_command("bold.txt -o big.svg")
      == refusal(1, `can't carry out 'link 0,1 \': that isn't a point between four pixels`)
    expect read_file("big.svg") is none
  })
}

test "an override that can't be seen is accepted with no warning, and the diagram shows it"
    with scenarios {
  rows = "........\n........\n..kkkk..\n..kkkk..\n..kkkk..\n........\n........\n"
  box = "palette:\n. #7e7e7e\nk #212121\npixels:\n{rows}"
  with_tool(() => {
    write_file("plain.txt", box)
    write_file("ruled.txt", "{box}overrides:\ncorner 3,2 round\n")
    options = "--format ppm --scale 3 --softening off"
    plain = run_command("plain.txt {options}").stdout
    expect run_command("ruled.txt {options}") == CommandResult { stdout: plain }
    expect run_command("ruled.txt -d calls.svg").exit_code == 0
    expect read_file("calls.svg")?.contains(">corner 3,2 round<") == true
  })
}

test "a sharp corner on an even slope raises no peak and cuts no notch" with scenarios {
  pixels = "............\n........kkkk\n....kkkkkkkk\nkkkkkkkkkkkk\n"
  overrides = each("", "corner 5,2 sharp\ncorner 7,2 sharp\ncorner 4,2.5 sharp\n")
  black_starts = [
    72, 72, 72, 72, 72, 72, 59, 54, 50, 46, 42, 38, 34, 30, 26, 22, 18, 13, 0, 0, 0, 0, 0, 0,
  ]
  expected = ppm_of(black_starts.map(start => ".".repeat(start).pad_end(72, 'k')).join("\n"))
  with_tool(() => {
    write_file("in.txt", "palette:\n. #7e7e7e\nk #212121\npixels:\n{pixels}overrides:\n{overrides}")
    expect run_command("in.txt --format ppm --scale 6 --softening off -d calls.svg")
      == CommandResult { stdout: expected }
    for line in overrides.lines() { expect read_file("calls.svg")?.contains(">{line}<") == true }
  })
}

const knight: [u8] = embed "../../examples/knight.txt"

test "says that the knight's buckle can't be rounded without a link" with scenarios {
  with_tool(() => {
    write_file("knight.txt", concat([knight, "corner 9,16 round\n"]))
    reason = "a border runs straight through there, so link two pixels there first"
    expect run_command("knight.txt") == refusal(1, "can't carry out 'corner 9,16 round': {reason}")
  })
}

test "round is refused where a shadow ends on a box's side or a letter's" with scenarios {
  (red, rows) = each(
    ("red", "rrrr. rrrrk rrrrk rrrrk .kkkk"),
    ("red lettering", "rrr.rrr. .rkkrkkk .rk.rr.. .rk.rkk. .rk.rrr. ..k..kkk"),
  )
  sprite = "palette:\n. white clear\nr {red}\nk black\npixels:\n{rows.replace(" ", "\n")}"
  reason = "a border runs straight through there, so link two pixels there first"
  with_tool(() => {
    write_file("in.txt", "{sprite}\noverrides:\ncorner 4,1 round\n")
    expect run_command("in.txt") == refusal(1, "can't carry out 'corner 4,1 round': {reason}")
  })
}
