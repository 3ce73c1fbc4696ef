// These tests run the real main on a simulated machine.
import server/scenarios { CommandResult, run_command }

const small: [u8] = embed "../examples/small.json"
const small_plan: [u8] = embed "../test/small.out"
const every_field: [u8] = embed "../test/every_field.json"
const every_field_plan: [u8] = embed "../test/every_field.out"
const cases: [(Str, Str)] = embed "../test/cases/"

fn case_file(path: Str) -> Text {
  (_, text) = cases.first_where(file => file.0 == path) else panic("no such case")
  text
}

fn with_tool(scene: fn()) {
  scenarios.run(main, autostart: false, files: [("small.json", small.utf8_lossy())], scene)
}

// Plans NAME.json, from test/cases, and compares the sheet with NAME.out.
fn check_sheet(name: Str, exit_code: Int, options: Str = "") {
  with_tool(() => {
    expect run_command(options, input: case_file("{name}.json"))
      == CommandResult { exit_code, stdout: case_file("{name}.out") }
  })
}

test "prints the plan for a file or standard input, and exits with 1 for a shortfall"
    with scenarios {
  expected = CommandResult { exit_code: 1, stdout: small_plan.utf8_lossy() }
  with_tool(() => {
    expect run_command("small.json") == expected
    expect run_command("", input: small) == expected
  })
}

// The hand-worked hoist harvests B in the power cut, and three of its blocks are left in the store.
// The first boat takes three of the four old blocks, which leaves all five new ones for 10:00. The
// power is on for only the last hour, and the compressor runs for all of it.
test "prints a plan with two sizes, a hand-worked hoist, tied boats and ice left over"
    with scenarios {
  with_tool(() => {
    expect run_command("", input: every_field)
      == CommandResult { exit_code: 1, stdout: every_field_plan.utf8_lossy() }
  })
}

test "an electric hoist harvests nothing for a boat that leaves in a long power cut"
    with scenarios {
  with_tool(() => {
    shown = run_command("", input: every_field.replace("false", "true")).stdout
    expect shown.lines()[1] == "SHORT by 14 blocks (488 kg)."
    expect shown.contains("HOIST SCHEDULE\nNone.\n")
  })
}

test "exits with 0 when every order is filled" with scenarios {
  with_tool(() => {
    ran = run_command("", input: small.replace(`"blocks": 6`, `"blocks": 4`))
    expect ran.exit_code == 0 and ran.stdout.lines()[1] == "Every order is filled."
  })
}

test "--order shows another harvest order's plan" with scenarios {
  with_tool(() => {
    shown = run_command("small.json --order keep-full").stdout
    expect shown.lines()[0].ends_with("by keep-full") and shown.contains("\n80.8 kWh: ")
  })
}

test "a boat's name can't add lines or control codes to the plan" with scenarios {
  with_tool(() => {
    shown = run_command("", input: small.replace("Sea Never", `Sea\n\u001b[2J`)).stdout
    expect shown.lines().size == small_plan.utf8_lossy().lines().size and not shown.bytes.has(27)
  })
}

test "brine that's just below zero is printed as 0.0" with scenarios {
  with_tool(() => {
    source = small.replace(`3000, "start_c": -10`, `1e9, "start_c": -0.01`)
    shown = run_command("--order keep-full", input: source).stdout
    expect shown.contains("peaks at 0.0 °C and ends at 0.0 °C") and not shown.contains("-0.0")
  })
}

test "bad input gets a message, exit code 2 and no plan" with scenarios {
  with_tool(() => {
    expect run_command("x")
      == CommandResult { exit_code: 2, stderr: "iceplan: \"x\": no such file or folder\n" }
    expect run_command("", input: `{`) == CommandResult {
      exit_code: 2,
      stderr: "iceplan: line 1: must be JSON, but ends too soon\n",
    }

    expect run_command("small.json --order newest").exit_code == 2
  })
}

test "prints a plan for a bad day, with its spare minutes and its electricity" with scenarios {
  (name, exit_code) = each(
    ("weak_compressor", 0),
    ("warm_water", 1),
    ("late_cut", 1),
    ("early_cut", 0),
    ("ended_cut", 0),
    ("thaw", 0),
    ("hand_hoist", 0),
  )
  check_sheet("bad_day/{name}", exit_code)
}

test "a bad day with a stronger compressor is refused" with scenarios {
  source = case_file("bad_day/weak_compressor.json").replace(`"cooling_kw": 4`, `"cooling_kw": 8.5`)
  with_tool(() => {
    expect run_command("", input: source) == CommandResult {
      exit_code: 2,
      stderr: "iceplan: \"bad_day.cooling_kw\": can't be above the compressor's 8\n",
    }
  })
}

test "an empty bad day adds two sections, for the plan that's shown" with scenarios {
  (options, kwh) = each(("", "51.0"), ("--order keep-full", "80.8"))
  filled = small.replace(`"blocks": 6`, `"blocks": 4`)
  source = filled.replace(`"orders"`, `"bad_day": {}, "orders"`)
  with_tool(() => {
    shown = run_command(options, input: source).stdout
    expect shown.starts_with(run_command(options, input: filled).stdout + "\nSPARE MINUTES\n")
    expect shown.contains("\n\nELECTRICITY ON THE BAD DAY\n{kwh} kWh: ")
  })
}

test "--round prints a plan whose jobs start at round times" with scenarios {
  (name, options, exit_code) = each(
    ("odd_start", "--round 5", 0),
    ("idle_hoist", "--round 15", 0),
    ("last_chance", "--round 10", 1),
    ("bad_day", "--round 30", 0),
    ("keep_full", "--round 5 --order keep-full", 0),
  )
  check_sheet("round/{name}", exit_code, options)
}

test "a boat goes short if no round time is soon enough for it" with scenarios {
  with_tool(() => {
    ran = run_command("--round 10", input: case_file("round/odd_start.json"))
    expect ran.exit_code == 1 and ran.stdout.lines()[1] == "SHORT by 10 blocks (250 kg)."
    expect ran.stdout.contains("HOIST SCHEDULE\nNone.\n")
  })
}

test "--round refuses any other number of minutes" with scenarios {
  with_tool(() => {
    expect run_command("small.json --round {each(0, 1, 20, 60, -5)}") == CommandResult {
      exit_code: 2,
      stderr: "iceplan: --round: must be 5, 10, 15 or 30 (see --help)\n",
    }
  })
}

test "--round refuses what isn't a whole number" with scenarios {
  with_tool(() => {
    ran = run_command("small.json --round {each("", "five", "5.0", "99999999999999999999")}")
    expect ran.exit_code == 2 and ran.stdout == "" and ran.stderr.contains("--round")
  })
}

test "the help mentions --round" with scenarios {
  with_tool(() => { expect run_command("--help").stdout.contains("--round N") })
}

test "names each power cut that's outside the plan, under the verdict" with scenarios {
  (name, options, exit_code) = each(
    ("wrong_year", "", 0),
    ("edges", "", 1),
    ("early_start", "", 0),
    ("wrong_month", "--round 15 --order keep-full", 0),
  )
  check_sheet("outside_cuts/{name}", exit_code, options)
}

test "leaves a frame in the tank unless a boat loads a block from it" with scenarios {
  set_time_limit(120s)
  (name, exit_code) = each(("no_gain", 1), ("saves_kwh", 1), ("one_block_sold", 0))
  check_sheet("unsold/{name}", exit_code)
}

test "harvests no frame just for its blocks to melt" with scenarios {
  set_time_limit(120s)
  (name, books) = each(("two_frames", "25kg 12 12 0 0"), ("melts_500kg", "25kg 18 17 1 0"))
  with_tool(() => {
    shown = run_command("", input: case_file("unsold/{name}.json")).stdout
    expect shown.lines().any(line => line.words().list().join(" ") == books)
  })
}

test "a named file's frame with a core of 1 mm stays in the tank" with scenarios {
  with_tool(() => {
    scenarios.write_file("today.json", case_file("loading/thin_core.json"))
    expect run_command("today.json")
      == CommandResult { exit_code: 1, stdout: case_file("loading/thin_core.out") }
  })
}

test "boats load by departure and then in the file's order, oldest blocks first" with scenarios {
  check_sheet("loading/boat_order", 1)
}

test "a plan that's short of less weight ranks above one that's short of fewer blocks"
    with scenarios {
  check_sheet("loading/by_weight", 1)
}

test "a boat that leaves seven days after a short one gets its ice" with scenarios {
  set_time_limit(120s)
  check_sheet("round/week_later", 1, "--round 30 --order rotation")
}

test "refuses a wait of over 180 days, and two frames whose names look the same" with scenarios {
  (name, message) = each(
    ("long_wait", `"Psalm 23" departs at 2027-07-07 06:11, over 180 days after 2027-01-08 06:10`),
    ("stray_space", `two frames are named "A"`),
  )
  with_tool(() => {
    expect run_command("", input: case_file("refused/{name}.json"))
      == CommandResult { exit_code: 2, stderr: "iceplan: {message}\n" }
  })
}
