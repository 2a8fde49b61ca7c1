// These tests run the real main on a simulated machine. They're about its input, output and exit
// codes. Each rule is tested beside its own module.
import server/scenarios { CommandResult, run_command, start_command }
import ./answers { suggested_offset }
import ./samples { edit_example, morning, morning_report, spores, spores_report }

const at_opening = "--at 2027-01-08T08:30:00+09:00"

fn with_tool(scene: fn()) {
  scenarios.run(main, autostart: false, files: [("morning.json", morning)], scene)
}

fn refused(exit_code: u8, message: Str) -> CommandResult {
  CommandResult { exit_code, stderr: "pack-release: {message}\n" }
}

// Reports

test "reports on a file, or on standard input" with scenarios {
  with_tool(() => {
    expect run_command("morning.json {at_opening}") == CommandResult { stdout: morning_report }
    expect run_command("--at 2027-01-07T23:30:00Z", input: morning)
      == CommandResult { stdout: morning_report }
    expect run_command(at_opening, input: spores) == CommandResult { stdout: spores_report }
  })
}

test "with no time given, packs are judged by the clock" with scenarios {
  with_tool(() => {
    expect run_command("morning.json").stdout
      .starts_with("Instrument packs at 2027-03-01 18:00, Tokyo time\n\nReleased (0)\n")
  })
}

// Mistakes in the records

test "a mistake in the JSON exits with 1, and is given with its place and any line" with scenarios {
  too_exact = edit_example(`"lowest_celsius": 134.4`, `"lowest_celsius": 133.999`)
  no_outcome = edit_example(`, "outcome": "failed"`, "")
  repeated = edit_example(`"P-104": {`, `"P-101": {`)
  with_tool(() => {
    expect run_command(at_opening, input: too_exact) == refused(
      1,
      `"loads.A-41.readings.lowest_celsius, line 45": must have at most 2 digits after the point`,
    )
    expect run_command(at_opening, input: no_outcome)
      == refused(1, `"machine_tests[3].outcome": is needed`)
    expect run_command(at_opening, input: repeated)
      == refused(1, `"packs.P-101, line 79": appears twice`)
    expect run_command(at_opening, input: repeated.replace("\n", ""))
      == refused(1, `"packs.P-101": appears twice`)
  })
}

test "records that are refused exit with 1, and nothing is released" with scenarios {
  with_tool(() => {
    expect run_command(at_opening, input: edit_example(`"kit": "exam"`, `"kit": "exams"`))
      == refused(1, "pack P-101: kit exams isn't listed")
  })
}

// The example, with other ids for its first and last packs. They're written into the JSON as given.
fn with_pack_ids(first: Str, last: Str) -> Text {
  edit_example(`"P-101": {`, "\"{first}\": \{").replace(`"P-104": {`, "\"{last}\": \{")
}

test "two spellings of an id are printed as they were typed" with scenarios {
  (first, second) =
    each(("P-101", "P-101 "), ("P〜101", "P～101"), ("ガーゼ〜101", "カ゛─セ゛～101\u{2800}"))
  with_tool(() => {
    expect run_command(at_opening, input: with_pack_ids(first, second))
      == refused(1, "\"{first}\" is listed again as \"{second}\"")
  })
}

test "an id in a message has its control characters escaped, and nothing else" with scenarios {
  unfit = "its name must be one line, and start with a visible character"
  (written, message) = each(
    (`P\t\n\u001b[2J`, `"packs.P\x09\x0a\x1b[2J, line 56": ` + unfit),
    (`\u6ec5菌 1`, `"packs.滅菌 1, line 79": appears twice`),
    (`P\\\"1`, `"packs.P\"1, line 79": appears twice`),
  )
  with_tool(() => {
    expect run_command(at_opening, input: with_pack_ids(written, written)) == refused(1, message)
  })
}

// Options, files and output

test "a missing file or a bad option exits with 2" with scenarios {
  with_tool(() => {
    expect run_command("x") == refused(2, `"x": no such file or folder`)
    expect run_command("morning.json --at {each("tomorrow", "2027-01-08T08:30:00")}")
      == refused(2, "--at must be a date and time, such as 2026-01-02T03:04:05+09:00 (see --help)")
  })
}

test "if --at lacks its offset, the suggested one gives the report for that time in Tokyo"
    with scenarios {
  command = "morning.json --at 2027-01-08T08:30:00"
  with_tool(() => {
    refusal = run_command(command)
    expect refusal.exit_code == 2
    expect run_command(command + suggested_offset(refusal.stderr)).stdout == morning_report
  })
}

test "a report that nobody is left to read exits with 3" with scenarios {
  with_tool(() => {
    tool = start_command(at_opening)
    tool.close_output()
    tool.type_text(morning)
    tool.close_input()
    expect tool.wait_for_exit(1s) == 3
    expect tool.stderr()
      == "pack-release: the report is incomplete: \"standard output\": it's closed\n"
  })
}
