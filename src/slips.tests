import ./answers { refusal_of }
import ./records { Outcome, Readings, Records }
import ./samples { good_records, helix, load_at, spore }

test "tests out of order are refused whatever their outcomes, and whatever is listed between them" {
  above = helix("06 08:00", each(Outcome.all))
  below = MachineTest { ..above, at: above.at - 1s, outcome: each(Outcome.all) }
  between = each(
    MachineTest { ..helix("01 08:00", :passed), kind: "spore" },
    MachineTest { ..helix("01 08:00", :passed), machine: "B" },
  )
  var clinic = good_records()
  clinic.tables.machines["B"] = clinic.tables.machines["A"]
  clinic.machine_tests += [above, between, below]
  expect refusal_of(clinic)
    == "helix test of machine A at 2027-01-06 07:59:59: it's listed after the one at 2027-01-06 08:00, but they must be oldest first"
}

// Load L1 runs from 09:00 to 09:45, and L2, which has no packs, from 10:00 to 10:45.
fn accepts_tests(first: MachineTest, second: MachineTest) -> Bool {
  var clinic = good_records()
  clinic.tables.machines["B"] = clinic.tables.machines["A"]
  clinic.loads["L2"] = load_at("05 10:00")
  clinic.machine_tests += [first, second]
  refusal_of(clinic) is none
}

fn on_b(run: MachineTest) -> MachineTest { MachineTest { ..run, machine: "B" } }

test accepts_tests {
  spore("05 09:00", :failed), spore("05 09:45", :passed)             => false
  spore("05 09:00", :passed), spore("05 09:45", :failed)             => false
  spore("05 10:10", :failed), spore("05 10:11", :passed)             => false
  spore("05 09:10", :failed), spore("05 09:10", :passed)             => true
  spore("05 08:59", :failed), spore("05 09:45", :passed)             => true
  spore("05 09:00", :failed), spore("05 09:46", :passed)             => true
  spore("05 09:45", :failed), spore("05 10:00", :passed)             => true
  spore("05 11:10", :failed), spore("05 11:11", :passed)             => true
  spore("05 09:10", :failed), spore("05 09:11", :failed)             => true
  spore("05 09:10", :failed), spore("05 09:11", :pending)            => true
  spore("05 09:10", :pending), spore("05 09:11", :passed)            => true
  spore("05 09:10", :failed), helix("05 09:11", :passed)             => true
  spore("05 09:10", :failed), on_b(spore("05 09:11", :passed))       => true
  on_b(spore("05 09:10", :failed)), on_b(spore("05 09:11", :passed)) => true
}

test "a pass and a failure that are seconds apart are named with their seconds" {
  failure = spore("05 09:10", :failed)
  var clinic = good_records()
  clinic.machine_tests += [
    failure,
    MachineTest { ..failure, at: failure.at + 1s, outcome: :passed },
  ]
  expect refusal_of(clinic)
    == "load L1: one spore test failed at 2027-01-05 09:10, and another passed at 2027-01-05 09:10:01: give tests from one load the same time"
}

const largest = Amount.units(Int.max_value())
const smallest = Amount.units(Int.min_value())

fn accepts_load(length: Duration, hold_seconds: Amount?, drying_seconds: Amount?) -> Bool {
  load = load_at("05 09:00")
  var clinic = good_records()
  clinic.loads["spare"] = Load {
    ..load,
    finished: load.started + length,
    readings: Readings { hold_seconds, drying_seconds },
  }

  refusal_of(clinic) is none
}

test accepts_load {
  45m, 1800, 900          => true
  45m, 1800.01, 900       => false
  45m, 2700, none         => true
  45m, 2700.01, none      => false
  45m, none, 2700.01      => false
  45m, -0.01, 900         => false
  45m, 2701, -1           => false
  45m, largest, largest   => false
  45m, smallest, smallest => false
  0s, 0, 0                => true
  1500ms, 1, 0.5          => true
  1500ms - 1us, 1, 0.5    => false
}

test "a limit of zero or less is named, even for a cycle that no load ran" {
  limit: Amount = each(0, -0.01, smallest)
  var clinic = good_records()
  good = copy clinic.tables.categories["solid"].cycles["N134"]
  (field, limits) = each(
    ("min_celsius", CycleLimits { ..good, min_celsius: limit }),
    ("max_celsius", CycleLimits { ..good, max_celsius: limit }),
    ("min_hold_seconds", CycleLimits { ..good, min_hold_seconds: limit }),
    ("min_kpa", CycleLimits { ..good, min_kpa: limit }),
    ("min_drying_seconds", CycleLimits { ..good, min_drying_seconds: limit }),
  )
  clinic.tables.categories["solid"].cycles["N134"] = limits
  expect refusal_of(clinic) == "category solid, cycle N134: {field} must be above zero"
}
