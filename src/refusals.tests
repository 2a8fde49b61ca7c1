import ./answers { refusal_of }
import ./records { Outcome, Readings, Records }
import ./samples { example, good_records, helix, load_at, spore, use_of }
import ./tables { Amount }

test "tests out of order are refused whatever their outcomes, and whatever is listed between them" {
  above = helix("06 08:00", each(Outcome.all))
  below = MachineTest { ..above, at: above.at - 1s, outcome: each(Outcome.all) }
  between = each(
    MachineTest { ..helix("01 08:00", :passed), kind: "spore" },
    MachineTest { ..helix("01 08:00", :passed), machine: "B" },
  )
  var clinic = good_records()
  clinic.tables.machines["B"] = clinic.tables.machines["A"]
  clinic.machine_tests += [above, between, below]
  expect refusal_of(clinic)
    == "helix test of machine A at 2027-01-06 07:59:59: it's listed after the one at 2027-01-06 08:00, but they must be oldest first"
}

// Load L1 runs from 09:00 to 09:45, and L2, which has no packs, from 10:00 to 10:45.
fn accepts_tests(first: MachineTest, second: MachineTest) -> Bool {
  var clinic = good_records()
  clinic.tables.machines["B"] = clinic.tables.machines["A"]
  clinic.loads["L2"] = load_at("05 10:00")
  clinic.machine_tests += [first, second]
  refusal_of(clinic) is none
}

fn on_b(run: MachineTest) -> MachineTest { MachineTest { ..run, machine: "B" } }

test accepts_tests {
  spore("05 09:00", :failed), spore("05 09:45", :passed)             => false
  spore("05 09:00", :passed), spore("05 09:45", :failed)             => false
  spore("05 10:10", :failed), spore("05 10:11", :passed)             => false
  spore("05 09:10", :failed), spore("05 09:10", :passed)             => true
  spore("05 08:59", :failed), spore("05 09:45", :passed)             => true
  spore("05 09:00", :failed), spore("05 09:46", :passed)             => true
  spore("05 09:45", :failed), spore("05 10:00", :passed)             => true
  spore("05 11:10", :failed), spore("05 11:11", :passed)             => true
  spore("05 09:10", :failed), spore("05 09:11", :failed)             => true
  spore("05 09:10", :failed), spore("05 09:11", :pending)            => true
  spore("05 09:10", :pending), spore("05 09:11", :passed)            => true
  spore("05 09:10", :failed), helix("05 09:11", :passed)             => true
  spore("05 09:10", :failed), on_b(spore("05 09:11", :passed))       => true
  on_b(spore("05 09:10", :failed)), on_b(spore("05 09:11", :passed)) => true
}

test "a pass and a failure that are seconds apart are named with their seconds" {
  failure = spore("05 09:10", :failed)
  var clinic = good_records()
  clinic.machine_tests += [
    failure,
    MachineTest { ..failure, at: failure.at + 1s, outcome: :passed },
  ]
  expect refusal_of(clinic)
    == "load L1: one spore test failed at 2027-01-05 09:10, and another passed at 2027-01-05 09:10:01: give tests from one load the same time"
}

const largest = Amount.units(Int.max_value())
const smallest = Amount.units(Int.min_value())

fn accepts_load(length: Duration, hold_seconds: Amount?, drying_seconds: Amount?) -> Bool {
  load = load_at("05 09:00")
  var clinic = good_records()
  clinic.loads["spare"] = Load {
    ..load,
    finished: load.started + length,
    readings: Readings { hold_seconds, drying_seconds },
  }

  refusal_of(clinic) is none
}

test accepts_load {
  45m, 1800, 900          => true
  45m, 1800.01, 900       => false
  45m, 2700, none         => true
  45m, 2700.01, none      => false
  45m, none, 2700.01      => false
  45m, -0.01, 900         => false
  45m, 2701, -1           => false
  45m, largest, largest   => false
  45m, smallest, smallest => false
  0s, 0, 0                => true
  1500ms, 1, 0.5          => true
  1500ms - 1us, 1, 0.5    => false
}

test "a limit of zero or less is named, even for a cycle that no load ran" {
  limit: Amount = each(0, -0.01, smallest)
  var clinic = good_records()
  good = copy clinic.tables.categories["solid"].cycles["N134"]
  (field, limits) = each(
    ("min_celsius", CycleLimits { ..good, min_celsius: limit }),
    ("max_celsius", CycleLimits { ..good, max_celsius: limit }),
    ("min_hold_seconds", CycleLimits { ..good, min_hold_seconds: limit }),
    ("min_kpa", CycleLimits { ..good, min_kpa: limit }),
    ("min_drying_seconds", CycleLimits { ..good, min_drying_seconds: limit }),
  )
  clinic.tables.categories["solid"].cycles["N134"] = limits
  expect refusal_of(clinic) == "category solid, cycle N134: {field} must be above zero"
}

// One mistake for each refusal, in the order that they're looked for.
type Mistake =
  | test_on_unknown_machine
  | test_in_future
  | unknown_kit
  | machine_listed_twice
  | load_listed_twice
  | pack_listed_twice
  | kit_listed_twice
  | tests_out_of_order
  | readings_dont_fit
  | limit_of_zero
  | incubation_of_unlisted_kind
  | use_of_unknown_load
  | split_result

fn example_with(mistakes: [Mistake]) -> Records {
  var clinic = example()
  for mistake in mistakes {
    match mistake {
      :test_on_unknown_machine =>
        clinic.machine_tests.push(MachineTest { ..helix("07 09:00", :passed), machine: "C" })
      :test_in_future => clinic.machine_tests.push(helix("09 08:00", :passed))
      :unknown_kit => clinic.packs["P-104"].kit = "surgery"
      :machine_listed_twice => clinic.tables.machines["a"] = clinic.tables.machines["A"]
      :load_listed_twice => clinic.loads["a-41"] = clinic.loads["A-41"]
      :pack_listed_twice => clinic.packs["p-101"] = clinic.packs["P-101"]
      :kit_listed_twice => clinic.kits["Exam"] = clinic.kits["exam"]
      :tests_out_of_order => clinic.machine_tests[3].at -= 24h * 365
      :readings_dont_fit => clinic.loads["B-17"].readings.hold_seconds = 3601
      :limit_of_zero => clinic.tables.categories["hollow"].cycles["B134"].min_kpa = 0
      :incubation_of_unlisted_kind => clinic.tables.machines["B"].incubation_days["spore"] = 3
      :use_of_unknown_load => clinic.uses.push(use_of("V-1", "P-090", "B-71", "07 18:30"))
      :split_result =>
        clinic.machine_tests += [spore("07 12:40", :failed), spore("07 12:41", :passed)]
    }
  }

  clinic
}

test "of several mistakes, the one that's looked for first is reported" {
  first = each(0..Mistake.all.size)
  alone = refusal_of(example_with([Mistake.all[first]]))
  expect alone is not none
  expect refusal_of(example_with(Mistake.all[first..])) == alone
}

test "an unlisted kit, a reading and a use are each reported ahead of later mistakes" {
  expect refusal_of(example_with([:limit_of_zero, :tests_out_of_order, :unknown_kit]))
    == "pack P-104: kit surgery isn't listed"
  expect refusal_of(example_with([
    :incubation_of_unlisted_kind,
    :readings_dont_fit,
    :use_of_unknown_load,
  ]))
    == "load B-17: the holding and drying times can't be negative, or together longer than the load"
  expect refusal_of(example_with([:split_result, :use_of_unknown_load]))
    == "pack P-090 on visit V-1: load B-71 has no record"
}
