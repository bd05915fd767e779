// These tests run the real main on a simulated machine.
import server/scenarios { CommandResult, run_command, write_file }

const cross = "palette:\n. white\nk black\npixels:\nk.\n.k\n"

fn with_tool(scene: fn()) {
  scenarios.run(main, autostart: false, files: [("cross.txt", cross)], scene)
}

fn refusal(exit_code: u8, message: Str) -> CommandResult {
  CommandResult { exit_code, stderr: "smooth-sprites: {message}\n" }
}

test "reads a sprite" with scenarios {
  with_tool(() => {
    expect run_command("cross.txt") == CommandResult { stdout: "2 by 2 pixels\n" }
  })
}

test "reports a sprite that's missing or mistyped" with scenarios {
  with_tool(() => {
    expect run_command("nothing") == refusal(2, "\"nothing\": no such file or folder")
    write_file("typo.txt", "{cross}kx")
    expect run_command("typo.txt") == refusal(1, "line 7: 'x' isn't in the palette")
  })
}
