// These tests run the real main on a simulated machine.
import server/scenarios { CommandResult, run_command, write_file }

fn with_tool(scene: fn()) { scenarios.run(main, autostart: false, scene) }

test "a guide that's missing or has mistakes is refused" with scenarios {
  with_tool(() => {
    expect run_command("none")
      == CommandResult { exit_code: 2, stderr: "shelve: \"none\": no such file or folder\n" }

    write_file("bad", "Series: X\nSeason 1\n1\n1")
    expect run_command("bad") == CommandResult {
      exit_code: 2,
      stderr: "shelve: in the guide, line 4: S01E01 clashes with line 3\n",
    }
  })
}
