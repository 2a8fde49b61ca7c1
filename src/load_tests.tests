import ./answers { report_on }
import ./records { LoadId, Records }
import ./samples { helix, january, load_at, spore, three_day_spore_example }

// A screw is an implant, which needs a spore test to pass in its own load.
fn implant_example() -> Records {
  var clinic = three_day_spore_example()
  solid = copy clinic.tables.categories["solid"]
  clinic.tables.categories["implant"] = tables.Category { ..solid, load_tests: ["spore"] }
  clinic.tables.instruments["screw"] = tables.Instrument { category: "implant" }
  clinic
}

// A good pack with one of each of these instruments.
fn pack_of(load: LoadId, instruments: [tables.InstrumentName]) -> Pack {
  contents = Map.of(instruments, instrument => (copy instrument, records.Count(1)))
  Pack { ..implant_example().packs["P-101"], load, contents, kit: none }
}

// Checks a screw from load A-41, which ran from 12:30 to 13:15.
fn check_screw(run: MachineTest) -> Findings {
  clinic = implant_example()
  check_load_tests(pack_of("A-41", ["screw"]), clinic.loads["A-41"], clinic.tables, [run])
}

test "a pass counts from the start of the load to its finish, inclusive" {
  first = spore("07 12:30", :passed)
  last = spore("07 13:15", :passed)
  expect check_screw(each(first, last)).is_clear()
  expect check_screw(
    each(MachineTest { ..first, at: first.at - 1us }, MachineTest { ..last, at: last.at + 1us })
  ) == Findings { gaps: [:no_test_in_load("spore")] }
}

test "only a pass of that kind on that machine counts" {
  run = each(
    spore("07 12:40", :pending),
    spore("07 12:40", :failed),
    helix("07 12:40", :passed),
    MachineTest { ..spore("07 12:40", :passed), machine: "B" },
  )
  expect check_screw(run) == Findings { gaps: [:no_test_in_load("spore")] }
}

test "each missing kind is one reason, however many instruments need it" {
  var clinic = implant_example()
  clinic.tables.categories["solid"].load_tests = ["helix", "spore", "helix"]
  pack = pack_of("A-41", ["screw", "laser", "mirror", "forceps"])
  expect check_load_tests(pack, clinic.loads["A-41"], clinic.tables, []).gaps
    == [:no_test_in_load("spore"), :no_test_in_load("helix")]
}

test "while spores incubate, an implant waits, and so does a load that the last pass doesn't cover" {
  var clinic = implant_example()
  clinic.machine_tests[0] = spore("01 08:30", :passed)
  clinic.machine_tests += [spore("07 12:40", :pending), helix("08 08:00", :passed)]
  clinic.loads["A-42"] = load_at("08 10:00")
  clinic.packs["P-105"] = pack_of("A-41", ["mirror", "screw"])
  clinic.packs["P-106"] = pack_of("A-42", ["mirror"])
  expect report_on(clinic, january("09 23:59") + 59s) == """
    Instrument packs at 2027-01-09 23:59, Tokyo time

    Released (1)
      P-101

    Waiting (2)
      P-105
        - no passing spore test ran in the load
      P-106
        - no passing spore test covers the load

    Due for reprocessing (0)

    Incomplete kits (0)

    Failed machine tests (1)
      helix test of machine B at 2027-01-08 08:00
        - holds every load since the pass at 2027-01-07 08:00, until that test passes again

    Incubating machine tests (1)
      spore test of machine A at 2027-01-07 12:40
        - result due by the end of 2027-01-09

    """
}

test "a pass releases the implants of its own load, and not those of the next" {
  var clinic = Records { ..implant_example(), packs: Map(), kits: Map() }
  clinic.machine_tests += [spore("07 13:15", :passed), spore("08 08:00", :pending)]
  clinic.loads["A-42"] = load_at("07 13:16")
  clinic.packs["P-105"] = pack_of("A-41", ["mirror", "screw"])
  clinic.packs["P-106"] = pack_of("A-42", ["screw"])
  clinic.packs["P-107"] = pack_of("A-42", ["mirror"])
  expect report_on(clinic) == """
    Instrument packs at 2027-01-08 08:30, Tokyo time

    Released (2)
      P-105
      P-107

    Waiting (1)
      P-106
        - no passing spore test ran in the load

    Due for reprocessing (0)

    Incomplete kits (0)

    Failed machine tests (1)
      helix test of machine B at 2027-01-08 08:00
        - holds every load since the pass at 2027-01-07 08:00, until that test passes again

    Incubating machine tests (1)
      spore test of machine A at 2027-01-08 08:00
        - result due by the end of 2027-01-10

    """
}
