// Records for the tests to start from.
import time
import ./records {
  Load, LoadId, MachineTest, Outcome, Pack, PackId, Readings, Records, Strip, Use, VisitId,
}
import ./tables { Category, CycleLimits, Instrument, Machine, Tables, Wrapping }

pub const morning: Str = embed "../examples/morning.json"
pub const morning_report: Str = embed "../examples/morning.txt"
pub const spores: Str = embed "../examples/spores.json"
pub const spores_report: Str = embed "../examples/spores.txt"

// A time in Tokyo in January 2027, such as "08 09:00".
pub fn january(day_and_time: Str) -> Moment {
  time.parse("2027-01-{day_and_time.replace(" ", "T")}:00+09:00") else panic("that's a time")
}

// When the examples are judged.
pub const opening = january("08 08:30")

pub const good_readings = Readings {
  lowest_celsius: 134.5,
  highest_celsius: 135.5,
  hold_seconds: 240,
  lowest_kpa: 210,
  drying_seconds: 900,
}

// A good load that takes 45 minutes.
pub fn load_at(start: Str) -> Load {
  Load {
    machine: "A",
    cycle: "B134",
    started: january(start),
    finished: january(start) + 45m,
    readings: good_readings,
  }
}

pub fn good_pack() -> Pack {
  Pack {
    contents: Map.of_pairs([("mirror", 2), ("handpiece", 1)]),
    load: "L1",
    wrapping: "pouch",
    condition: :intact,
    strips: [
      Strip { kind: "type 4", outcome: :passed },
      Strip { kind: "type 5", outcome: :passed },
    ],
  }
}

pub fn helix(at: Str, outcome: Outcome) -> MachineTest {
  MachineTest { machine: "A", kind: "helix", at: january(at), outcome }
}

pub fn spore(at: Str, outcome: Outcome) -> MachineTest {
  MachineTest { ..helix(at, outcome), kind: "spore" }
}

pub fn use_of(visit: VisitId, pack: PackId, load: LoadId, at: Str) -> Use {
  Use { visit, pack, load, at: january(at) }
}

// A handpiece demands more than a mirror in every way but one: it can stand more heat.
pub fn clinic_tables() -> Tables {
  solid = CycleLimits { min_celsius: 132, max_celsius: 136, min_hold_seconds: 180 }
  hollow = CycleLimits {
    min_celsius: 134,
    max_celsius: 137,
    min_hold_seconds: 210,
    min_kpa: 203,
    min_drying_seconds: 600,
  }

  Tables {
    machines: Map.of_pairs([("A", Machine { tests: Map.of_pairs([("helix", 1)]) })]),
    instruments: Map.of_pairs([
      ("mirror", Instrument { category: "solid" }),
      ("handpiece", Instrument { category: "hollow" }),
    ]),
    categories: Map.of_pairs([
      (
        "solid",
        Category { cycles: Map.of_pairs([("B134", solid), ("N134", solid)]), strips: ["type 4"] },
      ),
      (
        "hollow",
        Category { cycles: Map.of_pairs([("B134", hollow)]), strips: ["type 4", "type 5"] },
      ),
    ]),
    wrappings: Map.of_pairs([("pouch", Wrapping { cycles: ["B134"], shelf_days: 14 })]),
  }
}

// One pack, P1, with all of its evidence.
pub fn good_records() -> Records {
  Records {
    tables: clinic_tables(),
    machine_tests: [helix("05 08:00", :passed)],
    loads: Map.of_pairs([("L1", load_at("05 09:00"))]),
    packs: Map.of_pairs([("P1", good_pack())]),
  }
}

// The text of examples/morning.json, with each `original` replaced. It has to be there, so that a
// change to the example can't leave a test with nothing to try.
pub fn edit_example(original: Str, edited: Str) -> Text {
  expect morning.contains(original)
  morning.replace(original, edited)
}

// examples/morning.json, as it's read.
pub fn example() -> Records { records.from_json(morning) }

// The example with just P-101, which is released from load A-41, and its kit.
pub fn one_pack_example() -> Records {
  var clinic = example()
  clinic.packs.retain((id, _) => id == "P-101")
  clinic.kits.retain((id, _) => id == "exam")
  clinic
}

// The same, where a spore test of machine A would take three days to read.
pub fn three_day_spore_example() -> Records {
  var clinic = one_pack_example()
  clinic.tables.machines["A"].incubation_days["spore"] = 3
  clinic
}

// The example's tables, its two loads and its passed machine tests, with no packs or kits.
pub fn empty_shelf_example() -> Records {
  var clinic = Records { ..example(), packs: Map(), kits: Map() }
  clinic.machine_tests.retain(run => run.outcome == :passed)
  clinic
}

// A pack that the example would release from load A-41.
pub fn mirror_pack() -> Pack {
  Pack {
    ..good_pack(),
    contents: Map.of_pairs([("mirror", 1)]),
    load: "A-41",
    strips: [Strip { kind: "type 4", outcome: :passed }],
  }
}
