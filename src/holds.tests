import ./samples { helix, january, load_at }

fn failed_holds(tests: [MachineTest]) -> List<Hold> {
  find_doubts(tests, Map(), january("31 12:00")).failed
}

fn holds_load_at(start: Str, tests: [MachineTest]) -> Bool {
  failed_holds(tests).any(hold => hold.covers(load_at(start)))
}

test "a hold runs from the last pass to the next one, whatever the order of the records" {
  failure = helix("06 08:00", :failed)
  tests = [
    helix("08 08:00", :passed),
    helix("05 08:00", :passed),
    failure,
    helix("04 08:00", :passed),
    helix("07 08:00", :passed),
  ]
  expect failed_holds(tests)
    == [Hold { cause: failure, last_pass: january("05 08:00"), next_pass: january("07 08:00") }]
  expect holds_load_at(each("05 09:00", "06 09:00"), tests)
  expect not holds_load_at(each("04 09:00", "07 09:00"), tests)
}

test "a load that touches either pass is held" {
  tests = [helix("05 08:00", :passed), helix("06 08:00", :failed), helix("07 08:00", :passed)]
  expect holds_load_at(each("05 07:15", "07 08:00"), tests)
  expect not holds_load_at(each("05 07:14", "07 08:01"), tests)
}

test "only a pass of the same kind on the same machine limits a hold" {
  pass = helix(each("05 08:00", "07 08:00"), :passed)
  other = each(
    MachineTest { ..pass, kind: "spore" },
    MachineTest { ..pass, machine: "B" },
    MachineTest { ..pass, outcome: :pending },
  )
  expect holds_load_at(each("01 09:00", "31 09:00"), [other, helix("06 08:00", :failed)])
}

test "a pass at the same time as the failure doesn't limit its hold" {
  tests = [helix("06 08:00", :passed), helix("06 08:00", :failed)]
  expect holds_load_at(each("05 09:00", "06 09:00"), tests)
}

test "another machine's failure holds nothing" {
  expect not holds_load_at("05 09:00", [MachineTest { ..helix("06 08:00", :failed), machine: "B" }])
}
