import ./samples { helix, january, load_at }

// Checks a load on a machine whose helix test lasts so many days.
fn check_at(start: Str, days: Days, tests: [MachineTest]) -> Findings {
  machines =
    Map<MachineId, Machine>.of_pairs([("A", Machine { tests: Map.of_pairs([("helix", days)]) })])
  check_machine(
    load_at(start),
    machines,
    tests,
    holds.find_doubts(tests, machines, january("31 12:00")),
  )
}

test "a daily test lasts until midnight in Tokyo" {
  tests = [helix("05 00:00", :passed)]
  expect check_at("05 23:59", 1, tests).status() == :released
  expect check_at("06 00:00", 1, tests) == Findings { gaps: [:no_current_test("helix")] }
}

test "a weekly test lasts its own day and six more" {
  tests = [helix("04 08:00", :passed)]
  expect check_at("10 18:00", 7, tests).status() == :released
  expect check_at("11 07:00", 7, tests).status() == :waiting
}

test "a test in the load counts, but one after it doesn't" {
  in_load = helix(each("05 09:00", "05 09:45"), :passed)
  expect check_at("05 09:00", 1, [in_load]).status() == :released
  expect check_at("05 09:00", 1, [helix("05 09:46", :passed)]).status() == :waiting
}

test "an unread test stops the loads from the last pass until the next one" {
  unread = helix("05 08:00", :pending)
  tests = [
    helix("03 08:00", :passed),
    helix("04 08:00", :passed),
    unread,
    helix("06 08:00", :passed),
  ]
  expect check_at(each("04 09:00", "05 09:00"), 7, tests)
    == Findings { gaps: [:test_pending(unread)] }
  expect check_at(each("03 09:00", "06 09:00"), 7, tests).status() == :released
}

test "a held load is due for reprocessing, even if a test is missing too" {
  found = check_at("05 09:00", 1, [helix("06 08:00", :failed)])
  expect found.gaps == [:no_current_test("helix")]
  expect found.status() == :reprocess
}

test "a machine that isn't in the tables vouches for nothing" {
  tests = [helix("05 08:00", :passed)]
  doubts = holds.find_doubts(tests, Map(), january("31 12:00"))
  expect check_machine(load_at("05 09:00"), Map(), tests, doubts)
    == Findings { gaps: [:unknown_machine("A")] }
}

test "a test that the tables don't ask for counts too" {
  pass = helix("05 08:00", :passed)
  extra = MachineTest { ..pass, kind: "after repair" }
  expect check_at("05 09:00", 1, [pass, extra]).status() == :released
  expect check_at("05 09:00", 1, [pass, MachineTest { ..extra, outcome: :pending }]).status()
    == :waiting
  expect check_at("05 09:00", 1, [pass, MachineTest { ..extra, outcome: :failed }]).status()
    == :reprocess
}
