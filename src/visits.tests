import ./answers { findings_of, report_on }
import ./release
import ./samples { january, load_at, one_pack_example, spore, three_day_spore_example, use_of }

// P-101 is in load A-41, which started at 12:30 on the 7th. Load A-40 was that morning's.
fn with_uses(uses: List<Use>) -> Records {
  var clinic = Records { ..one_pack_example(), uses }
  clinic.loads["A-40"] = load_at("07 09:00")
  clinic
}

test "a pack has a reason for each use since its load started, in the order of the records" {
  later = use_of("V-2", "P-101", "A-41", "07 15:00")
  at_start = use_of("V-1", "P-101", "A-40", "07 12:30")
  just_before = Use { ..at_start, at: at_start.at - 1us }
  another_pack = use_of("V-3", "P-102", "A-41", "07 15:00")
  expect findings_of("P-101", with_uses([later, just_before, another_pack, at_start]))
    == Findings { faults: [:used(later), :used(at_start)] }
  expect findings_of("P-101", with_uses([just_before, another_pack])).status() == :released
}

test "a used pack waits if there's no record of its load" {
  var clinic = with_uses([use_of("V-1", "P-101", "A-41", "07 15:00")])
  clinic.packs["P-101"].load = none
  expect findings_of("P-101", clinic) == Findings { gaps: [:no_load] }
  clinic.packs["P-101"].load = "A-42"
  expect findings_of("P-101", clinic) == Findings { gaps: [:unknown_load("A-42")] }
}

test "a visit comes once, placed by its first use from a held load" {
  var clinic = one_pack_example()
  clinic.uses = [
    use_of("V-1", "P-101", "A-41", "07 15:00"),
    use_of("V-3", "P-089", "A-41", "07 18:45"),
    use_of("V-2", "P-090", "B-17", "07 18:30"),
    use_of("V-3", "P-091", "B-17", "07 18:45"),
    use_of("V-2", "P-092", "B-17", "07 18:00"),
  ]
  expect report_on(clinic) == """
    Instrument packs at 2027-01-08 08:30, Tokyo time

    Released (0)

    Waiting (0)

    Due for reprocessing (1)
      P-101
        - used on visit V-1 at 2027-01-07 15:00

    Incomplete kits (1)
      exam
        - lacks 2 × mirror
        - pack P-101 isn't released

    Failed machine tests (1)
      helix test of machine B at 2027-01-08 08:00
        - holds every load since the pass at 2027-01-07 08:00, until that test passes again

    Visits to follow up (2)
      V-2
        - pack P-090 from load B-17, used at 2027-01-07 18:30
        - pack P-092 from load B-17, used at 2027-01-07 18:00
      V-3
        - pack P-091 from load B-17, used at 2027-01-07 18:45

    """
}

test "a use is traced by its own load, though its pack has been sterilized again" {
  var clinic = three_day_spore_example()
  clinic.machine_tests.push(spore("07 12:40", :pending))
  clinic.loads["B-15"] = Load { ..load_at("06 17:00"), machine: "B" }
  clinic.loads["B-16"] = Load { ..load_at("07 09:00"), machine: "B" }
  clinic.uses = [
    use_of("V-4", "P-101", "B-16", "07 11:00"),
    use_of("V-5", "P-080", "B-15", "07 14:00"),
    use_of("V-6", "P-081", "A-41", "07 16:00"),
  ]
  expect report_on(clinic) == """
    Instrument packs at 2027-01-08 08:30, Tokyo time

    Released (1)
      P-101

    Waiting (0)

    Due for reprocessing (0)

    Incomplete kits (0)

    Failed machine tests (1)
      helix test of machine B at 2027-01-08 08:00
        - holds every load since the pass at 2027-01-07 08:00, until that test passes again

    Incubating machine tests (1)
      spore test of machine A at 2027-01-07 12:40
        - result due by the end of 2027-01-09

    Visits to follow up (1)
      V-4
        - pack P-101 from load B-16, used at 2027-01-07 11:00

    """
}

test "a use from a held load is followed up, whether it came before the failure or after it" {
  var clinic = Records { ..three_day_spore_example(), kits: Map() }
  clinic.packs["P-101"].kit = none
  clinic.machine_tests.retain(run => run.machine == "A")
  clinic.machine_tests += [spore("06 09:00", :failed), spore("07 09:00", :pending)]
  clinic.loads["A-38"] = load_at("02 10:00")
  clinic.loads["A-39"] = load_at("05 10:00")
  clinic.uses = [
    use_of("V-7", "P-070", "A-38", "06 10:00"),
    use_of("V-8", "P-071", "A-39", "05 14:00"),
    use_of("V-9", "P-072", "A-41", "08 08:30"),
  ]
  expect report_on(clinic) == """
    Instrument packs at 2027-01-08 08:30, Tokyo time

    Released (0)

    Waiting (0)

    Due for reprocessing (1)
      P-101
        - held by the failed spore test of machine A at 2027-01-06 09:00

    Incomplete kits (0)

    Failed machine tests (1)
      spore test of machine A at 2027-01-06 09:00
        - holds every load since the pass at 2027-01-04 08:30, until that test passes again

    Incubating machine tests (1)
      spore test of machine A at 2027-01-07 09:00
        - result due by the end of 2027-01-09

    Visits to follow up (2)
      V-8
        - pack P-071 from load A-39, used at 2027-01-05 14:00
      V-9
        - pack P-072 from load A-41, used at 2027-01-08 08:30

    """
}

test "an overdue test or a failed strip has no visit followed up" {
  var clinic = three_day_spore_example()
  clinic.machine_tests.push(spore("05 09:00", :pending))
  clinic.packs["P-101"].strips[0].outcome = :failed
  clinic.uses = [use_of("V-1", "P-101", "A-41", "07 15:00")]
  expect release.assess(clinic, january("08 08:30")).follow_ups.is_empty()
}
