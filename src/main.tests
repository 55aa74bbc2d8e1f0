// These tests run the real main on a simulated machine.
import server/scenarios { CommandResult, run_command }

test "a script is printed without its comments" with scenarios {
  scenarios.run(main, autostart: false, files: [("a.py", "x = 1  # one\n")], () => {
    expect run_command("a.py") == CommandResult { stdout: "x=1\n" }
  })
}
