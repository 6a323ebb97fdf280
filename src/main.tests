// These tests run the real main on a simulated machine.
import server/scenarios { CommandResult, run_command }

fn with_tool(scene: fn()) {
  scenarios.run(
    main,
    autostart: false,
    files: [("wrong", "stage priming 4\npainter Asha fast\n"), ("empty", "")],
    scene,
  )
}

fn refused(exit_code: u8, message: Str) -> CommandResult {
  CommandResult { exit_code, stderr: "paintline: {message}\n" }
}

test "uses the standard yard if it isn't given one" with scenarios {
  with_tool(() => {
    expect run_command("") == CommandResult { stdout: "4 painters, 4 stages\n" }
  })
}

test "says what's wrong with a yard" with scenarios {
  with_tool(() => {
    expect run_command("wrong") == refused(1, "line 2: expected a whole number from 1 to 2^63 - 1")
    expect run_command("empty") == refused(1, "the yard has no stages")
    expect run_command("missing") == refused(2, "\"missing\": no such file or folder")
  })
}
