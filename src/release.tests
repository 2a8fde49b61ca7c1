import ./answers { findings_of, report_on }
import ./records { Readings, Strip }
import ./samples {
  empty_shelf_example, good_pack, good_records, helix, january, load_at, mirror_pack, spore, use_of,
}
import ./tables { Instrument, Wrapping }

fn with_pack(pack: Pack) -> Records {
  Records { ..good_records(), packs: Map.of_pairs([("P1", pack)]) }
}

test "a pack with all of its evidence is released once its load has finished" {
  expect findings_of("P1", good_records(), january("05 09:44"))
    == Findings { gaps: [:load_unfinished(january("05 09:45"))] }
  expect findings_of("P1", good_records(), january("05 09:45")).status() == :released
}

test "a pack with no evidence waits" {
  expect findings_of("P1", with_pack(Pack {}))
    == Findings { gaps: [:wrapping_unchecked, :no_contents, :no_load] }
  expect findings_of("P1", with_pack(Pack { ..good_pack(), load: "L2" }))
    == Findings { gaps: [:unknown_load("L2")] }
}

test "a fault is found even if the load isn't recorded" {
  expect findings_of("P1", with_pack(Pack { condition: :torn })).status() == :reprocess
}

test "a later failure recalls a released pack, and a pass after that doesn't bring it back" {
  var clinic = good_records()
  clinic.machine_tests.push(helix("06 08:00", :failed))
  expect findings_of("P1", clinic).status() == :reprocess
  clinic.machine_tests.push(helix("06 08:30", :passed))
  expect findings_of("P1", clinic).status() == :reprocess
}

test "a pack waits for the result of the next test of its machine, which may recall it" {
  var clinic = good_records()
  unread = helix("06 08:00", :pending)
  clinic.machine_tests.push(unread)
  expect findings_of("P1", clinic) == Findings { gaps: [:test_pending(unread)] }
  clinic.machine_tests[1].outcome = :passed
  expect findings_of("P1", clinic).status() == :released
}

test "an old pack waits if its wrapping, and so its shelf life, isn't known" {
  expect findings_of("P1", with_pack(Pack { ..good_pack(), wrapping: none }), january("31 08:00"))
    == Findings { gaps: [:no_wrapping] }
}

test "a pack waits for a load, a machine or an instrument that isn't known" {
  var clinic = empty_shelf_example()
  clinic.machine_tests.push(helix("08 07:30", :passed))
  clinic.loads["A-42"] = load_at("08 08:00")
  clinic.loads["C-1"] = Load { ..load_at("07 09:00"), machine: "C" }
  clinic.packs["G-1"] = Pack {}
  clinic.packs["G-2"] = Pack { ..mirror_pack(), load: "A-99" }
  clinic.packs["G-3"] = Pack { ..mirror_pack(), load: "C-1" }
  clinic.packs["G-4"] = Pack { ..mirror_pack(), load: "A-42" }
  clinic.packs["G-5"] = Pack {
    ..mirror_pack(),
    contents: Map.of_pairs([("mirror", 1), ("laser", 1)]),
  }

  expect report_on(clinic) == """
    Instrument packs at 2027-01-08 08:30, Tokyo time

    Released (0)

    Waiting (5)
      G-1
        - the wrapping hasn't been checked
        - no contents are recorded
        - no load is recorded
      G-2
        - load A-99 has no record
      G-3
        - machine C isn't in the tables
      G-4
        - the load doesn't finish until 2027-01-08 08:45
      G-5
        - laser or its category isn't in the tables

    Due for reprocessing (0)

    Incomplete kits (0)

    Failed machine tests (0)

    """
}

test "a pack's reasons come in a fixed order" {
  var clinic = empty_shelf_example()
  var soft = copy clinic.tables.categories["solid"]
  soft.cycles.retain((cycle, _) => cycle == "B121")
  clinic.tables.categories["soft"] = soft
  clinic.tables.instruments["tubing"] = Instrument { category: "soft" }
  clinic.tables.categories["hollow"].load_tests = ["spore"]
  clinic.tables.wrappings["paper"] = Wrapping { cycles: ["B121"], shelf_days: 2 }
  clinic.machine_tests = [
    helix("06 08:00", :failed),
    spore("06 08:30", :pending),
    helix("07 08:00", :passed),
  ]
  clinic.loads["A-40"] = Load {
    ..load_at("05 09:00"),
    readings: Readings {
      lowest_celsius: 133.99,
      highest_celsius: 137.01,
      lowest_kpa: 202.5,
      drying_seconds: 599,
    },
    strips: [Strip { kind: "type 6" }],
  }

  clinic.packs["P-100"] = Pack {
    contents: Map.of_pairs([("handpiece", 1), ("laser", 1), ("tubing", 1)]),
    load: "A-40",
    wrapping: "paper",
    condition: :wet,
    strips: [Strip { kind: "type 4", outcome: :failed }],
  }

  clinic.uses = [use_of("V-1", "P-100", "A-40", "05 11:00")]
  expect report_on(clinic) == """
    Instrument packs at 2027-01-08 08:30, Tokyo time

    Released (0)

    Waiting (0)

    Due for reprocessing (1)
      P-100
        - the wrapping is wet
        - the type 4 strip failed
        - held by the failed helix test of machine A at 2027-01-06 08:00
        - cycle B134 isn't accepted for tubing
        - the lowest temperature was 133.99 °C, but handpiece needs at least 134 °C
        - the highest temperature was 137.01 °C, but handpiece allows at most 137 °C
        - the lowest pressure was 202.5 kPa, but handpiece needs at least 203 kPa
        - the drying time was 599 s, but handpiece needs at least 600 s
        - cycle B134 isn't accepted for wrapping paper
        - expired: sterilized at 2027-01-05 09:00, and keeps for 2 days
        - used on visit V-1 at 2027-01-05 11:00
        - no type 5 strip is recorded
        - no result yet for the load's type 6 strip
        - no passing helix test covers the load
        - no passing spore test covers the load
        - no result yet for the spore test of machine A at 2027-01-06 08:30
        - no passing spore test ran in the load
        - laser or its category isn't in the tables
        - the load has no reading of its holding time

    Incomplete kits (0)

    Failed machine tests (1)
      helix test of machine A at 2027-01-06 08:00
        - holds every load since the records began, until the pass at 2027-01-07 08:00

    Visits to follow up (1)
      V-1
        - pack P-100 from load A-40, used at 2027-01-05 11:00

    """
}
