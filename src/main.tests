// These tests run the real main on a simulated machine.
import server/scenarios { CommandResult, run_command, start_command, wait }
import ./samples

fn with_tool(scene: fn()) {
  no_ovens = `{"failed_ovens": [{"oven": "Left oven", "from": "09:00"}, {"oven": "Right oven", "from": "09:00"}]}`
  scenarios.run(
    main,
    autostart: false,
    files: [
      ("small.json", samples.small_file),
      ("bad-day.json", samples.bad_day_file),
      ("no-ovens.json", no_ovens),
    ],
    scene,
  )
}

test "a day on which everyone is fed exits with 0" with scenarios {
  with_tool(() => {
    ran = run_command("small.json --trouble bad-day.json")
    expect ran.exit_code == 0 and ran.stderr == ""
    expect ran.stdout.starts_with(
      "09:00  Load Left oven at 170°C from the fridge: Lasagne T001 T002\n"
    )
    expect ran.stdout.ends_with("In all: 101 ordered = 76 hot + 25 substituted + 0 missing\n")
  })
}

test "missing portions exit with 1" with scenarios {
  with_tool(() => {
    ran = run_command("small.json --trouble no-ovens.json")
    expect ran.exit_code == 1
    expect ran.stdout.ends_with("In all: 101 ordered = 0 hot + 50 substituted + 51 missing\n")
  })
}

test "a file or an option that's wrong exits with 2" with scenarios {
  with_tool(() => {
    expect run_command("x")
      == CommandResult { exit_code: 2, stderr: "lunch: \"x\": no such file or folder\n" }
    for arguments in ["bad-day.json", "small.json --trouble small.json", "small.json --minute 2m"] {
      expect run_command(arguments) is CommandResult { exit_code: 2, stdout: "", .. }
    }
  })
}

test "a paced day prints as it goes, and says the same as a quick one" with scenarios {
  with_tool(() => {
    paced = start_command("small.json --seed 5 --minute 1s")
    wait(50s)
    expect paced.stdout().contains("The North van is here")
      and not paced.stdout().contains("leaves")
    expect paced.wait_for_exit(45s) == 0
    expect paced.stdout() == run_command("small.json --seed 5").stdout
  })
}

test "a reader that goes away stops the day with 3" with scenarios {
  with_tool(() => {
    process = start_command("small.json --minute 1s")
    process.close_output()
    expect process.wait_for_exit(10s) == 3
  })
}
