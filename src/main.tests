// These tests run the real main on a simulated machine.
import server/scenarios { CommandResult, run_command, write_file }

fn with_tool(scene: fn()) { scenarios.run(main, autostart: false, scene) }

fn refusal(message: Str) -> CommandResult {
  CommandResult { exit_code: 2, stderr: "album: {message}\n" }
}

test "a list that can't be used is refused" with scenarios {
  with_tool(() => {
    write_file("latin1", [0xe9])
    expect run_command("latin1") == refusal("the list of photos isn't UTF-8")
    expect run_command("missing") == refusal("\"missing\": no such file or folder")
    expect run_command("", input: "# Church\n") == refusal("the list has no photos")
    expect run_command("-", input: "3:2\n3:2 max=1 max=2") == refusal("line 2: max= is given twice")
  })
}
