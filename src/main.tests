// These tests run the real main on a simulated machine.
import json
import server/scenarios {
  CommandResult, read_file, run_command, set_disk_fault, start_command, wait, write_file,
}
import ./documents { Document }
import ./floor { Floor }
import ./generated
import ./instructions
import ./samples

fn with_tool(scene: fn()) {
  no_ovens = `{"failed_ovens": [{"oven": "Left oven", "from": "09:00"}, {"oven": "Right oven", "from": "09:00"}]}`
  scenarios.run(
    main,
    autostart: false,
    files: [
      ("small.json", samples.small_file),
      ("bad-day.json", samples.bad_day_file),
      ("no-ovens.json", no_ovens),
    ],
    scene,
  )
}

fn paper(name: Str) -> Text { read_file("papers/{name}.txt") else "no such file" }

test "a day on which everyone is fed exits with 0" with scenarios {
  with_tool(() => {
    ran = run_command("small.json --out papers --trouble bad-day.json")
    expect ran.exit_code == 0 and ran.stderr == ""
    expect ran.stdout.starts_with(
      "09:00  Load Left oven at 170°C from the fridge: Lasagne T001 T002\n"
    )
    expect ran.stdout.ends_with("In all: 101 ordered = 76 hot + 25 substituted + 0 missing\n")
  })
}

test "missing portions exit with 1" with scenarios {
  with_tool(() => {
    ran = run_command("small.json --out papers --trouble no-ovens.json")
    expect ran.exit_code == 1
    expect ran.stdout.ends_with("In all: 101 ordered = 0 hot + 50 substituted + 51 missing\n")
  })
}

test "a file or an option that's wrong exits with 2" with scenarios {
  with_tool(() => {
    expect run_command("x --out papers")
      == CommandResult { exit_code: 2, stderr: "lunch: \"x\": no such file or folder\n" }
    for arguments in ["bad-day.json", "small.json --trouble small.json", "small.json --minute 2m"] {
      expect run_command("{arguments} --out papers")
        is CommandResult { exit_code: 2, stdout: "", .. }
    }
  })
}

test "an option that's given twice is named, and exits with 2 with nothing written" with scenarios {
  with_tool(() => {
    (name, value) = each(
      ("--trouble", "bad-day.json"),
      ("--trouble", "no-ovens.json"),
      ("--out", "others"),
      ("--seed", "2"),
      ("--minute", "1ms"),
    )
    again = name + each(" ", "=") + value
    expect run_command(
      "small.json --out papers --trouble no-ovens.json --seed 1 --minute 0s {again}"
    ) == CommandResult { exit_code: 2, stderr: "lunch: {name} was given twice (see --help)\n" }
    for folder in ["papers", "others"] {
      expect read_file("{folder}/van-1-north-loading.txt") is none
    }
  })
}

test "a cook limit that's too short exits with 2, and names its dish" with scenarios {
  with_tool(() => {
    usual = `"cook_minutes": 40`
    write_file("short.json", samples.small_file.replace(usual, usual + `, "max_cook_minutes": 47`))
    ran = run_command("short.json --out papers")
    expect ran.exit_code == 2 and ran.stdout == "" and ran.stderr.contains("Lasagne")
  })
}

test "a deadline after 23:59 exits with 2, and names its van" with scenarios {
  with_tool(() => {
    late = `"leaves": "23:55", "max_wait_minutes": 5`
    write_file("late.json", samples.small_file.replace(`"leaves": "10:00"`, late))
    ran = run_command("late.json --out papers")
    expect ran.exit_code == 2 and ran.stdout == "" and ran.stderr.contains("North")
  })
}

// Returns which of the small example's papers are in the folder.
fn saved_papers() -> List<Text> {
  names: List<Text> = ["1-north-cooking", "1-north-loading", "2-south-cooking", "2-south-loading"]
  names.filter(name => read_file("papers/van-{name}.txt") is not none)
}

test "a dish that isn't marked free from what its class avoids exits with 2, with nothing written"
    with scenarios {
  with_tool(() => {
    unmarked = samples.small_file.replace(`"free_from": ["gluten"]`, `"free_from": []`)
    write_file("unmarked.json", unmarked)
    ran = run_command("unmarked.json --out papers")
    expect ran.exit_code == 2 and ran.stdout == "" and ran.stderr.contains("gluten")
    expect saved_papers().is_empty()
  })
}

test "a folder that isn't empty exits with 2, and its file stays as it is" with scenarios {
  with_tool(() => {
    write_file("papers/van-1-north-cooking.txt", "Yesterday's records\n")
    ran = run_command("small.json --out papers")
    expect ran.exit_code == 2 and ran.stdout == "" and ran.stderr.contains("empty")
    expect saved_papers() == ["1-north-cooking"]
    expect paper("van-1-north-cooking") == "Yesterday's records\n"
  })
}

test "a paced day prints as it goes, and says the same as a quick one" with scenarios {
  with_tool(() => {
    paced = start_command("small.json --out paced --seed 5 --minute 1s")
    wait(50s)
    expect paced.stdout().contains("The North van is here")
      and not paced.stdout().contains("leaves")
    expect paced.wait_for_exit(45s) == 0
    expect paced.stdout() == run_command("small.json --out quick --seed 5").stdout
  })
}

test "a reader that goes away stops the day with 3" with scenarios {
  with_tool(() => {
    process = start_command("small.json --out papers --minute 1s")
    process.close_output()
    expect process.wait_for_exit(10s) == 3
    expect paper("van-2-south-cooking").contains("T009")
  })
}

test "a van's papers are saved when it leaves" with scenarios {
  with_tool(() => {
    process = start_command("small.json --out papers --minute 1s")
    wait(65s)
    expect paper("van-1-north-loading").contains("Hillside: 53 ordered = 53 hot")
    expect paper("van-1-north-cooking").contains("T001 Lasagne for Hillside: released at 09:40")
    expect paper("van-2-south-loading") == "no such file"

    expect process.wait_for_exit(1m) == 0
    expect paper("van-2-south-loading").contains("Riverbank: 48 ordered = 48 hot")
  })
}

// The North van is held from 10:00 until 10:03, and the South van needs none of its wait.
fn start_late_day() -> scenarios.HostProcess {
  write_file(
    "waits.json",
    samples.small_file.replace(`"leaves"`, `"max_wait_minutes": 30, "leaves"`),
  )
  write_file("slow.json", `{"slow_trays": [{"tray": "T001", "percent": 160}]}`)
  start_command("waits.json --out papers --trouble slow.json --minute 1s")
}

test "a held van's papers are saved when it really leaves, and the day ends with the last van"
    with scenarios {
  with_tool(() => {
    process = start_late_day()
    wait(62s)
    expect process.stdout().contains("10:00  Hold the North van for: Lasagne T001\n")
    expect paper("van-1-north-loading") == "no such file"
      and paper("van-1-north-cooking") == "no such file"
    wait(2s)
    expect paper("van-1-north-loading").contains("leaving at 10:03, 3 minutes late\n")
    expect paper("van-1-north-cooking").contains("T001 Lasagne for Hillside: released at 10:03")
    expect process.wait_for_exit(27s) == 0
  })
}

test "after Ctrl-C a held van's trays have their records" with scenarios {
  with_tool(() => {
    process = start_late_day()
    wait(62s)
    process.signal(:int)
    expect process.wait_for_exit(1s) == 130
    expect paper("van-1-north-cooking").contains("UNFINISHED")
    expect paper("van-1-north-loading") == "no such file"
  })
}

test "after Ctrl-C every tray has a record, and no list is made for a van that hasn't left"
    with scenarios {
  with_tool(() => {
    process = start_command("small.json --out papers --minute 1s")
    wait(25s)
    process.signal(:int)
    expect process.wait_for_exit(1s) == 130
    expect paper("van-1-north-cooking").contains("T004 Carrots for Hillside: released at 09:20")
    expect paper("van-2-south-cooking").contains("UNFINISHED")
    expect paper("van-2-south-cooking").contains("T006 Lasagne for Riverbank: NOT RELEASED")
    expect paper("van-1-north-loading") == "no such file"
  })
}

test "a second run can't use the folder, during the first or after it" with scenarios {
  with_tool(() => {
    first = start_command("small.json --out papers --minute 1s")
    wait(each(5s, 100s))
    expect run_command("small.json --out papers --trouble no-ovens.json")
      is CommandResult { exit_code: 2, stdout: "", .. }
    expect first.wait_for_exit(2m) == 0
    expect paper("van-1-north-loading").contains("53 hot")
  })
}

test "a full disk loses a van's papers with 3, but the cooking goes on" with scenarios {
  with_tool(() => {
    process = start_command("small.json --out papers --minute 1s")
    wait(30s)
    set_disk_fault(:full, checks_next_run: false)
    wait(40s)
    set_disk_fault(:ok)
    expect process.wait_for_exit(1m) == 3
    expect process.stderr().contains("van-1-north-loading.txt")
    expect paper("van-2-south-loading").contains("48 hot")
  })
}

test "a loading list that can't be saved is reported as its van leaves" with scenarios {
  with_tool(() => {
    process = start_command("small.json --out papers --minute 1s")
    wait(30s)
    write_file("papers/van-1-north-loading.txt", "in the way")
    wait(31s)
    complaint = "lunch: output was lost: \"papers/van-1-north-loading.txt\": it already exists\n"
    expect process.stderr() == complaint
    expect process.wait_for_exit(1m) == 3 and process.stderr() == complaint
  })
}

test "whichever papers are lost, each is reported once, when it's due, and the day goes on" (
  is_blocked: [Bool; 4],
) with scenarios {
  with_tool(() => {
    calm = run_command("small.json --out calm")
    process = start_command("small.json --out papers --minute 1s")
    var complaints = ""
    wait(31s)

    // Each van leaves 29 s after its papers are blocked.
    for van, name in ["1-north", "2-south"] {
      for at, kind in ["cooking", "loading"] {
        if not is_blocked[2 * van + at] { continue }
        path = "papers/van-{name}-{kind}.txt"
        write_file(path, "in the way")
        complaints.add("lunch: output was lost: \"{path}\": it already exists\n")
      }

      wait(30s)
      expect process.stderr() == complaints
    }

    expect process.wait_for_exit(1s) == if is_blocked.has(true) { 3 } else { 0 }
    expect process.stderr() == complaints and process.stdout() == calm.stdout
  })
}

test "whatever fails, a paper is whole or absent, and 0 means that all were saved" with scenarios {
  with_tool(() => {
    expect run_command("small.json --out calm").exit_code == 0
    ran = simulate(() => run_command("small.json --out papers"))
    for name in ["1-north-cooking", "1-north-loading", "2-south-cooking", "2-south-loading"] {
      saved = read_file("papers/van-{name}.txt")

      // If the day was stopped, a record says so, and still has all its trays.
      if saved is some(text) and text.contains("UNFINISHED") {
        expect ran.exit_code != 0
        expect text.count("  Needs ") == read_file("calm/van-{name}.txt")?.count("  Needs ")
      } else if ran.exit_code == 0 or saved is not none {
        expect saved == read_file("calm/van-{name}.txt")
      }
    }
  })
}

// The audits read the text that's made for a day, and this ties the command's output to that text.
test "on any day, the command prints and saves what the audits check" (seed: Int) with scenarios {
  today = generated.maybe_with_waits(generated.maybe_with_limits(generated.any_kitchen()))
  mishaps = generated.any_trouble(Floor.new(today))
  var printed = "", papers = List<Document>()
  day = samples.watch_day(today, mishaps, seed, (so_far, now, notices) => {
    printed.add(instructions.for_minute(so_far, now, notices))
  })

  for departure in day.departures {
    papers.push(documents.loading_list(day, departure))
    papers.push(documents.cooking_records(day, departure.van))
  }

  with_tool(() => {
    write_file("kitchen.json", json.encode(today))
    write_file("trouble.json", json.encode(mishaps))
    expect run_command("kitchen.json --out papers --trouble trouble.json --seed {seed}")
      == CommandResult {
        exit_code: if printed.contains("MISSING") { 1 } else { 0 },
        stdout: printed + instructions.summary(day),
      }

    for each_paper in papers {
      expect read_file("papers/{each_paper.file_name}") == each_paper.text
    }
  })
}

test "Ctrl-C around a van's departure leaves one record for each tray" with scenarios {
  with_tool(() => {
    process = start_command("small.json --out papers --minute 1s")
    wait(each(59_900ms, 60_100ms, 60_200ms, 89_900ms, 90_100ms))
    process.signal(:int)
    expect process.wait_for_exit(1s) == 130 and process.stderr() == ""
    for (van, name, trays) in [("1-north", "North", 5), ("2-south", "South", 4)] {
      has_left = process.stdout().contains("The {name} van leaves")
      expect paper("van-{van}-cooking").count("  Needs ") == trays
      expect paper("van-{van}-cooking").contains("UNFINISHED") == not has_left
      expect (paper("van-{van}-loading") != "no such file") == has_left
    }
  })
}

test "of two runs that start together, just one gets the folder" with scenarios {
  with_tool(() => {
    (calm, cold) = simulate(only: [], () => {
      first = start_command("small.json --out papers")
      second = start_command("small.json --out papers --trouble no-ovens.json")
      (first.wait_for_exit(1m), second.wait_for_exit(1m))
    })

    expect (calm, cold) is (0, 2) | (2, 1)
    for van in ["1-north", "2-south"] {
      expect paper("van-{van}-loading").contains("= 0 hot") == (calm == 2)
      expect paper("van-{van}-cooking").contains("released at") == (calm == 0)
    }
  })
}
