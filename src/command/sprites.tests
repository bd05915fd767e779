// A sprite is drawn as its file and the options say.
import server/scenarios { CommandResult, read_file_bytes, run_command, write_file }
import /src/main { file_for, ppm_of, with_tool }
import /src/ppm
import /src/samples { SmallScale, Trial }
import /src/shapes { shapes_of }
import /src/style { Softening, Style }
import /src/svg

test "every color, override and option that's typed reaches the picture" (
  trial: Trial,
  scale: SmallScale,
  softening: Softening,
) with scenarios {
  (plan, style) = (trial.plan(), Style { scale, softening })
  var dots = List<u8>()
  ppm.write(plan.sprite, shapes_of(plan), style, bytes => dots.extend(bytes))
  with_tool(() => {
    write_file("in.txt", file_for(plan))
    command = "in.txt -s {scale} --softening {softening.name} --tolerance {trial.tolerance}"
    expect run_command(command).stdout == svg.picture(plan.sprite, shapes_of(plan), style)
    expect run_command("{command} -o big.ppm").exit_code == 0
    expect read_file_bytes("big.ppm") == dots
  })
}

test "lettering is sharp inside, unless it's overruled" with scenarios {
  palette = "palette:\n. #7e7e7e clear\nk #212121 lettering\n"
  pixels = "pixels:\nk.k.kkk\nk.k..k.\nkkk..k.\nk.k..k.\nk.k..k.\n"
  expected = ppm_of("""
    .kkkk........kkkk.........kkkkkkkkkkkkkk..
    kkkkk........kkkkk.......kkkkkkkkkkkkkkkk.
    kkkkkk......kkkkkk.......kkkkkkkkkkkkkkkk.
    kkkkkk......kkkkkk.......kkkkkkkkkkkkkkkk.
    kkkkkk......kkkkkk.......kkkkkkkkkkkkkkk..
    kkkkkk......kkkkkk........kkkkkkkkkkkkk...
    kkkkkk......kkkkkk............kkkkkkkkk...
    kkkkkk......kkkkkk............kkkkkkkk....
    kkkkkk......kkkkkk............kkkkkkkk....
    kkkkkk......kkkkkk............kkkkkkkk....
    kkkkkk......kkkkkk............kkkkkkk.....
    kkkkkk......kkkkkk............kkkkkkk.....
    kkkkkkkkkkkkkkkkkk............kkkkkkk.....
    kkkkkkkkkkkkkkkkkk............kkkkkkk.....
    kkkkkkkkkkkkkkkkkk............kkkkkk......
    kkkkkkkkkkkkkkkkkk............kkkkkk......
    kkkkkkkkkkkkkkkkkk............kkkkkk......
    kkkkkkkkkkkkkkkkkk............kkkkkk......
    kkkkkk......kkkkkk............kkkkkk......
    kkkkkk......kkkkkk............kkkkkk......
    kkkkkk......kkkkkk............kkkkkk......
    kkkkkk......kkkkkk............kkkkkk......
    kkkkkk......kkkkkk............kkkkkk......
    kkkkkk......kkkkkk............kkkkkk......
    kkkkkk......kkkkkk............kkkkkk......
    kkkkkk......kkkkkk............kkkkkk......
    kkkkkk......kkkkkk............kkkkkk......
    kkkkkk......kkkkkk............kkkkkk......
    kkkkk........kkkkk............kkkkkk......
    .kkkk........kkkk..............kkkk.......
    """)
  with_tool(() => {
    write_file("name.txt", "{palette}{pixels}overrides:\ncorner 6,1 round\n")
    expect run_command("name.txt --format ppm --scale 6 --softening off")
      == CommandResult { stdout: expected }
  })
}

test "every dot of a box that's set into the ground is as it was typed" with scenarios {
  rows = "{".......... ".repeat(2)}{"...rrrr... ".repeat(3)}kkkrrrrkkk kkkkkkkkkk kkkkkkkkkk"
  (colors, ground) = each((". #7e7e7e\nk #212121", "k"), (". #7e7e7e clear\nk #215021", "d"))
  with_tool(() => {
    write_file("in.txt", "palette:\n{colors}\nr #7e2121\npixels:\n{rows.replace(" ", "\n")}")
    expect run_command("in.txt --format ppm --scale 6 --softening off")
      == CommandResult { stdout: ppm_of(rows.replace("k", ground), scale: 6) }
  })
}

test "a solid box's side stays straight where two other colors meet on it" with scenarios {
  palette = "palette:\nr #7e2121\nk #212121\ng #217e21\n"
  pixels = "rrrkkk\nrrrkkk\nrrrggg\nrrrggg\n"
  with_tool(() => {
    write_file("in.txt", "{palette}pixels:\n{pixels}")
    expect run_command("in.txt --format ppm --scale 5 --softening off").stdout
      == ppm_of(pixels, scale: 5)
  })
}
