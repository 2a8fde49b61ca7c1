import ./findings { Findings }
import ./records { Outcome, Records }
import ./release
import ./samples { incubating_records, january, spore }

fn findings_at(now: Moment, clinic: Records) -> Findings {
  release.assess(clinic, now).packs["P-101"]
}

test "Thursday's test makes no pack wait until Saturday has ended in Tokyo" {
  unread = spore("07 12:40", :pending)
  var clinic = incubating_records()
  clinic.machine_tests.push(unread)
  expect findings_at(january("10 00:00") - 1us, clinic).status() == :released
  expect findings_at(january("10 00:00"), clinic) == Findings { gaps: [:test_pending(unread)] }
}

test "incubation days are for one kind of test on one machine" {
  var clinic = incubating_records()
  clinic.tables.machines["B"].incubation_days["helix"] = 3
  unread = MachineTest { ..spore("08 08:00", :pending), kind: "helix" }
  clinic.machine_tests.push(unread)
  expect findings_at(january("08 08:30"), clinic) == Findings { gaps: [:test_pending(unread)] }
}

test "an incubating test covers no load" {
  var clinic = incubating_records()
  clinic.machine_tests[0] = spore("07 12:40", :pending)
  expect findings_at(january("08 08:30"), clinic) == Findings { gaps: [:no_current_test("spore")] }
}

test "a failure holds loads however soon it's read, and an incubating test doesn't end the hold" {
  var clinic = incubating_records()
  clinic.machine_tests += [spore("07 08:00", :failed), spore("07 09:00", :pending)]
  expect findings_at(january("08 08:30"), clinic).status() == :reprocess
}

test "an incubating test doesn't excuse an overdue one" {
  overdue = spore("05 12:40", :pending)
  var clinic = incubating_records()
  clinic.machine_tests += [overdue, spore("07 09:00", :pending)]
  expect findings_at(january("08 08:30"), clinic) == Findings { gaps: [:test_pending(overdue)] }
}
