// These tests run the real main on a simulated machine.
import server/scenarios { CommandResult, run_command, start_command }
import ./samples { morning, morning_report }

const at_opening = "--at 2027-01-08T08:30:00+09:00"

fn with_tool(scene: fn()) {
  scenarios.run(main, autostart: false, files: [("morning.json", morning)], scene)
}

fn refused(exit_code: u8, message: Str) -> CommandResult {
  CommandResult { exit_code, stderr: "pack-release: {message}\n" }
}

// The example's text from one mark up to the next.
fn example_between(first: Str, next: Str) -> Str {
  start = morning.find_bytes(first) else panic("that's in the example")
  end = morning.find_bytes(next) else panic("that's in the example")
  morning[start..end]
}

test "reports on a file, or on standard input" with scenarios {
  with_tool(() => {
    expect run_command("morning.json {at_opening}") == CommandResult { stdout: morning_report }
    expect run_command("--at 2027-01-07T23:30:00Z", input: morning)
      == CommandResult { stdout: morning_report }
  })
}

test "with no time given, packs are judged by the clock" with scenarios {
  with_tool(() => {
    expect run_command("morning.json").stdout
      .starts_with("Instrument packs at 2027-03-01 18:00, Tokyo time\n\nReleased (0)\n")
  })
}

test "a mistake in the records is located, and nothing is released" with scenarios {
  with_tool(() => {
    expect run_command(at_opening, input: morning.replace("134.4", "133.999")) == refused(
      1,
      `"loads.A-41.readings.lowest_celsius, line 45": must have at most 2 digits after the point`,
    )
    expect run_command(at_opening, input: morning.replace("2027-01-08", "2072-01-08")) == refused(
      1,
      "helix test of machine B at 2072-01-08 08:00: that's after the time of this report",
    )
    expect run_command(
      at_opening,
      input: morning.replace(`"A", "kind": "spore"`, `"a", "kind": "spore"`),
    ) == refused(1, "spore test of machine a at 2027-01-04 08:30: the machine isn't in the tables")
    expect run_command(at_opening, input: morning.replace(`"kit": "exam"`, `"kit": "exams"`))
      == refused(1, "pack P-101: kit exams isn't listed")
    expect run_command(at_opening, input: morning.replace("P-104", "P-101 "))
      == refused(1, `"P-101" is listed again as "P-101 "`)
  })
}

test "a machine test with no outcome is refused, since it may have failed" with scenarios {
  with_tool(() => {
    expect run_command(at_opening, input: morning.replace(`, "outcome": "failed"`, ""))
      == refused(1, `"machine_tests[3].outcome": is needed`)
  })
}

test "a missing file or a bad option exits with 2" with scenarios {
  with_tool(() => {
    expect run_command("x") == refused(2, `"x": no such file or folder`)
    expect run_command("morning.json --at {each("tomorrow", "2027-01-08T08:30:00")}")
      == refused(2, "--at must be a date and time, such as 2026-01-02T03:04:05+09:00 (see --help)")
  })
}

test "a report that nobody is left to read exits with 3" with scenarios {
  with_tool(() => {
    tool = start_command(at_opening)
    tool.close_output()
    tool.type_text(morning)
    tool.close_input()
    expect tool.wait_for_exit(1s) == 3
    expect tool.stderr()
      == "pack-release: the report is incomplete: \"standard output\": it's closed\n"
  })
}

test "a failure that's dated a year early is refused" with scenarios {
  with_tool(() => {
    expect run_command(at_opening, input: morning.replace("2027-01-08", "2026-01-08")) == refused(
      1,
      "helix test of machine B at 2026-01-08 08:00: it's listed after the one at 2027-01-07 08:00, but they must be oldest first",
    )
  })
}

test "tests may be tied, have any offset, and be mixed with other kinds and machines"
    with scenarios {
  mixed = """
    "machine_tests": [
      \{ "machine": "B", "kind": "helix", "at": "2027-01-07T08:00:00+09:00", "outcome": "passed" },
      \{ "machine": "B", "kind": "helix", "at": "2027-01-08T08:00:00+09:00", "outcome": "failed" },
      \{ "machine": "A", "kind": "helix", "at": "2027-01-07T07:00:00+09:00", "outcome": "passed" },
      \{ "machine": "A", "kind": "helix", "at": "2027-01-06T23:00:00Z", "outcome": "passed" },
      \{ "machine": "B", "kind": "helix", "at": "2027-01-07T23:00:00Z", "outcome": "passed" },
      \{ "machine": "A", "kind": "spore", "at": "2027-01-04T08:30:00+09:00", "outcome": "passed" }
    ],
    """
  input = morning.replace(example_between(`"machine_tests"`, `"loads"`), mixed)
  with_tool(() => {
    expect run_command(at_opening, input: input) == CommandResult { stdout: morning_report }
  })
}

const misfit = "the holding and drying times can't be negative, or together longer than the load"

test "readings that don't fit in their load are refused, even if no pack names it" with scenarios {
  spare_load = """
    "loads": \{
      "A-42": \{
        "machine": "A", "cycle": "B134",
        "started": "2027-01-07T15:00:00+09:00", "finished": "2027-01-07T15:45:00+09:00",
        "readings": \{ "hold_seconds": 240, "drying_seconds": -900 }
      },
    """
  with_tool(() => {
    expect run_command(at_opening, input: morning.replace(": 200,", ": 2000,"))
      == refused(1, "load A-41: {misfit}")
    expect run_command(at_opening, input: morning.replace(`"loads": {`, spare_load))
      == refused(1, "load A-42: {misfit}")
  })
}

test "readings may fill their load exactly" with scenarios {
  with_tool(() => {
    expect run_command(at_opening, input: morning.replace(": 200,", ": 1800,")).stdout
      .contains("Released (2)\n  P-101\n  P-102\n")
  })
}

test "readings that are left out take no time, so even an instant load isn't refused"
    with scenarios {
  input = morning
    .replace("13:15", "12:30")
    .replace(example_between(`, "hold_seconds": 200`, `"drying_seconds"`), "")
    .replace(`"drying_seconds": 900`, "")
  with_tool(() => {
    expect run_command(at_opening, input: input).stdout.contains(
      "Due for reprocessing (4)\n  P-101\n    - the load lasted 0 s, but mirror needs a holding time of at least 180 s\n  P-102\n"
    )
  })
}

test "a limit of zero or less is refused, even if no pack is in its category" with scenarios {
  spare_category = """
    "categories": \{
      "textile": \{
        "strips": ["type 5"],
        "cycles": \{
          "B121": \{
            "min_celsius": 121, "max_celsius": 124, "min_hold_seconds": 900,
            "min_drying_seconds": -600
          }
        }
      },
    """
  with_tool(() => {
    expect run_command(at_opening, input: morning.replace("210", each("0", "-210")))
      == refused(1, "category hollow, cycle B134: min_hold_seconds must be above zero")
    expect run_command(at_opening, input: morning.replace("124", "-124"))
      == refused(1, "category solid, cycle B121: max_celsius must be above zero")
    expect run_command(at_opening, input: morning.replace(`"categories": {`, spare_category))
      == refused(1, "category textile, cycle B121: min_drying_seconds must be above zero")
  })
}

test "a limit may be as small as 0.01" with scenarios {
  with_tool(() => {
    expect run_command(at_opening, input: morning.replace("203", "0.01"))
      == CommandResult { stdout: morning_report }
  })
}

test "incubation days for a kind that only another machine lists are refused" with scenarios {
  input = morning.replace(`{ "helix": 1 }`, `{ "helix": 1 }, "incubation_days": { "spore": 3 }`)
  with_tool(() => {
    expect run_command(at_opening, input: input)
      == refused(1, "machine B: spore has incubation days, but isn't in its tests")
  })
}

fn with_use(fields: Str) -> Text {
  morning.replace(`"kits": {`, `"uses": [{ ` + fields + ` }], "kits": {`)
}

test "a use that can't be traced is refused, with its visit and its pack" with scenarios {
  lost = `"visit": "V-10", "pack": "P-090", "load": "B-71", "at": "2027-01-07T18:30:00+09:00"`
  wide = `"visit": "V-11", "pack": "Ｐ－１０１", "load": "A-41", "at": "2027-01-07T15:00:00+09:00"`
  with_tool(() => {
    expect run_command(at_opening, input: with_use(lost))
      == refused(1, "pack P-090 on visit V-10: load B-71 has no record")
    expect run_command(at_opening, input: with_use(wide))
      == refused(1, `pack Ｐ－１０１ on visit V-11: "Ｐ－１０１" is spelled "P-101" in the packs`)
  })
}

test "a use that the packs contradict is refused, with both loads" with scenarios {
  stale = `"visit": "V-1", "pack": "P-104", "load": "A-41", "at": "2027-01-07T18:00:00+09:00"`
  with_tool(() => {
    expect run_command(at_opening, input: with_use(stale)) == refused(
      1,
      "pack P-104 on visit V-1: it names load A-41, but the packs have it in load B-17, which started no earlier and had finished by then",
    )
    expect run_command(at_opening, input: with_use(stale.replace("18:00", "17:59"))).stdout
      .contains("    - used on visit V-1 at 2027-01-07 17:59\n")
  })
}

test "a use that spells its pack's id another way is refused" with scenarios {
  id = each("p-101", "P- 101", "p- 101", "P─101", "P-101\u{2800}")
  use = `"visit": "V-1", "pack": "` + id + `", "load": "A-41", "at": "2027-01-07T15:00:00+09:00"`
  with_tool(() => {
    expect run_command(at_opening, input: with_use(use))
      == refused(1, "pack {id} on visit V-1: \"{id}\" is spelled \"P-101\" in the packs")
  })
}

test "a pack that's listed under two spellings is refused" with scenarios {
  (first, second) = each(("P〜101", "P～101"), ("ガーゼ〜101", "カ゛─セ゛～101\u{2800}"))
  with_tool(() => {
    expect run_command(at_opening, input: morning.replace("P-101", first).replace("P-104", second))
      == refused(1, "\"{first}\" is listed again as \"{second}\"")
  })
}

const spores: Str = embed "../examples/spores.json"

// The spore example, with these tests in place of the unread one in A-41. Each has a time of day
// and an outcome.
fn with_vials(vials: [(Str, Str)]) -> Text {
  unread =
    `{ "machine": "A", "kind": "spore", "at": "2027-01-07T12:40:00+09:00", "outcome": "pending" }`
  entries = vials.map(((at, outcome)) => unread.replace("12:40:00", at).replace("pending", outcome))
  spores.replace(unread, entries.join(", "))
}

test "two vials from one load are refused if they differ in outcome and time" with scenarios {
  pass_after = with_vials([("12:40:00", "failed"), ("12:41:00", "passed")])
  pass_before = with_vials([("12:39:00", "passed"), ("12:40:00", "failed")])
  (input, passed) = each((pass_after, "12:41"), (pass_before, "12:39"))
  with_tool(() => {
    expect run_command(at_opening, input: input) == refused(
      1,
      "load A-41: one spore test failed at 2027-01-07 12:40, and another passed at 2027-01-07 {passed}: give tests from one load the same time",
    )
  })
}

test "two vials with the same time hold every load until a pass outside theirs" with scenarios {
  input = with_vials([("12:40:00", "failed"), ("12:40:00", "passed"), ("13:15:01", "passed")])
  with_tool(() => {
    expect run_command(at_opening, input: input).stdout
      .contains("since the pass at 2026-12-31 12:40, until the pass at 2027-01-07 13:15\n")
  })
}

// What follows the seconds in the time that a refusal suggests.
fn suggested_offset(refusal: CommandResult) -> Text {
  suggestion = refusal.stderr.cut_text("such as ").1 else panic("no time is suggested")
  suggestion.words().list()[0]["2027-01-08T08:30:00".size..]
}

test "whichever time in the records lacks its offset, the suggested one restores it"
    with scenarios {
  pieces = spores.split_text("+09:00").list()
  cut = each(1..pieces.size)
  before = pieces[..cut].join("+09:00")
  after = pieces[cut..].join("+09:00")
  with_tool(() => {
    refusal = run_command(at_opening, input: before + after)
    expect refusal.exit_code == 1
    expect before + suggested_offset(refusal) + after == spores
  })
}

test "if --at lacks its offset, the suggested one gives the report for that time in Tokyo"
    with scenarios {
  command = "morning.json --at 2027-01-08T08:30:00"
  with_tool(() => {
    refusal = run_command(command)
    expect refusal.exit_code == 2
    expect run_command(command + suggested_offset(refusal)).stdout == morning_report
  })
}

// The example, with just these readings for A-41, which starts at 12:30.
fn with_readings(readings: Str, finished: Str) -> Text {
  morning
    .replace("13:15", finished)
    .replace(example_between(`"lowest_celsius": 134.4`, `"drying_seconds"`), "")
    .replace(`"drying_seconds": 900`, readings)
}

const good_heat = `"lowest_celsius": 134.4, "highest_celsius": 135.6, "lowest_kpa": 208`

test "a load that was too cold or too hot is reprocessed, with a temperature missing"
    with scenarios {
  (readings, reason) = each(
    (
      `"highest_celsius": 100`,
      "the highest temperature was 100 °C, but mirror needs at least 134 °C",
    ),
    (
      `"lowest_celsius": 160`,
      "the lowest temperature was 160 °C, but mirror allows at most 137 °C",
    ),
  )
  input = with_readings(readings + `, "hold_seconds": 200`, "13:15")
  with_tool(() => {
    expect run_command(at_opening, input: input).stdout
      .contains("Due for reprocessing (4)\n  P-101\n    - {reason}\n  P-102\n")
  })
}

test "a load that was too short is reprocessed, with its holding and drying times missing"
    with scenarios {
  expected = """
    Due for reprocessing (4)
      P-101
        - the load lasted 60 s, but mirror needs a holding time of at least 180 s
      P-102
        - the load lasted 60 s, but handpiece needs a holding time of at least 210 s
        - the load lasted 60 s, but handpiece needs a drying time of at least 600 s
      P-103
    """
  with_tool(() => {
    expect run_command(at_opening, input: with_readings(good_heat, "12:31")).stdout
      .contains(expected)
  })
}

test "a mistake in the JSON names its pack or load, and keeps its line" with scenarios {
  repeated = morning.replace("P-104", "P-101")
  with_tool(() => {
    expect run_command(at_opening, input: repeated)
      == refused(1, `"packs.P-101, line 79": appears twice`)
    expect run_command(at_opening, input: repeated.replace("\n", ""))
      == refused(1, `"packs.P-101": appears twice`)
    expect run_command(at_opening, input: morning.replace("13:15", "12:15"))
      == refused(1, `"loads.A-41, line 48": can't finish before it starts`)
  })
}

test "an id in a message has its control characters escaped, and nothing else" with scenarios {
  unfit = "its name must be one line, and start with a visible character"
  (written, message) = each(
    (`P\t\n\u001b[2J`, `"packs.P\x09\x0a\x1b[2J, line 56": ` + unfit),
    (`\u6ec5菌 1`, `"packs.滅菌 1, line 79": appears twice`),
    (`P\\\"1`, `"packs.P\"1, line 79": appears twice`),
  )
  input = morning.replace("P-101", written).replace("P-104", written)
  with_tool(() => {
    expect run_command(at_opening, input: input) == refused(1, message)
  })
}
