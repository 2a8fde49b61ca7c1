import ./answers { findings_of, report_on }
import ./findings { Findings }
import ./records { Outcome }
import ./samples { three_day_spore_example, january, spore }

test "Thursday's test makes no pack wait until Saturday has ended in Tokyo" {
  unread = spore("07 12:40", :pending)
  var clinic = three_day_spore_example()
  clinic.machine_tests.push(unread)
  expect findings_of("P-101", clinic, january("10 00:00") - 1us).status() == :released
  expect findings_of("P-101", clinic, january("10 00:00"))
    == Findings { gaps: [:test_pending(unread)] }
}

test "incubation days are for one kind of test on one machine" {
  var clinic = three_day_spore_example()
  clinic.tables.machines["B"].incubation_days["helix"] = 3
  unread = MachineTest { ..spore("08 08:00", :pending), kind: "helix" }
  clinic.machine_tests.push(unread)
  expect findings_of("P-101", clinic) == Findings { gaps: [:test_pending(unread)] }
}

test "an incubating test covers no load" {
  var clinic = three_day_spore_example()
  clinic.machine_tests[0] = spore("07 12:40", :pending)
  expect findings_of("P-101", clinic) == Findings { gaps: [:no_current_test("spore")] }
}

test "a failure holds loads however soon it's read, and an incubating test doesn't end the hold" {
  var clinic = three_day_spore_example()
  clinic.machine_tests += [spore("07 08:00", :failed), spore("07 09:00", :pending)]
  expect findings_of("P-101", clinic).status() == :reprocess
}

test "an incubating test doesn't excuse an overdue one" {
  overdue = spore("05 12:40", :pending)
  var clinic = three_day_spore_example()
  clinic.machine_tests += [overdue, spore("07 09:00", :pending)]
  expect findings_of("P-101", clinic) == Findings { gaps: [:test_pending(overdue)] }
}

test "an overdue test is reported as any unread one is" {
  var clinic = three_day_spore_example()
  clinic.machine_tests.push(spore("07 12:40", :pending))
  expect report_on(clinic, january("10 00:00")) == """
    Instrument packs at 2027-01-10 00:00, Tokyo time

    Released (0)

    Waiting (1)
      P-101
        - no result yet for the spore test of machine A at 2027-01-07 12:40

    Due for reprocessing (0)

    Incomplete kits (1)
      exam
        - lacks 2 × mirror
        - pack P-101 isn't released

    Failed machine tests (1)
      helix test of machine B at 2027-01-08 08:00
        - holds every load since the pass at 2027-01-07 08:00, until that test passes again

    """
}

test "the report ends with the unread tests that aren't due, in the order of the records" {
  var clinic = three_day_spore_example()
  clinic.tables.machines["A"].incubation_days["helix"] = 30
  clinic.machine_tests += [
    spore("05 23:59", :pending),
    MachineTest { ..spore("07 08:30", :pending), kind: "helix" },
    spore("06 00:00", :pending),
    spore("08 08:00", each(Outcome.passed, Outcome.failed)),
  ]
  expect report_on(clinic).ends_with("""

    Incubating machine tests (2)
      helix test of machine A at 2027-01-07 08:30
        - result due by the end of 2027-02-05
      spore test of machine A at 2027-01-06 00:00
        - result due by the end of 2027-01-08

    """)
}
