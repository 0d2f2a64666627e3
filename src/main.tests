// These tests run the real main on a simulated machine.
import server/scenarios { CommandResult, run_command }

const small: [u8] = embed "../examples/small.json"

fn with_tool(scene: fn()) {
  scenarios.run(main, autostart: false, files: [("small.json", small), ("bad.json", "[]")], scene)
}

test "each school's order is printed" with scenarios {
  with_tool(() => {
    expect run_command("small.json") == CommandResult { stdout: "Hillside: 53\nRiverbank: 48\n" }
  })
}

test "a file that's missing or wrong exits with 2" with scenarios {
  with_tool(() => {
    expect run_command("x")
      == CommandResult { exit_code: 2, stderr: "lunch: \"x\": no such file or folder\n" }
    expect run_command("bad.json").exit_code == 2
  })
}
