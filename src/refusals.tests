// These are in the order of `refuse_bad_records`.
import json
import time
import ./answers { bad_record_in, refusal_of, report_on }
import ./records { Outcome, Readings }
import ./samples {
  edit_example, example, good_pack, good_records, helix, january, load_at, morning, morning_report,
  one_pack_example, spore, spores, use_of,
}
import ./tables { Amount, Category }

const largest = Amount.units(Int.max_value())
const smallest = Amount.units(Int.min_value())

// A machine test's machine and date

test "a failure with a mistyped machine or date is refused, since it would hold the wrong loads" {
  var clinic = good_records()
  clinic.machine_tests.push(MachineTest { ..helix("06 08:00", :failed), machine: "Ａ" })
  expect bad_record_in(clinic) is some(:test_on_unknown_machine(_))
  clinic.machine_tests[1] = helix("08 08:01", :failed)
  expect bad_record_in(clinic, january("08 08:00")) is some(:test_in_future(_))
  expect bad_record_in(clinic, january("08 08:01")) is none
}

test "a test on an unknown machine is named" {
  var clinic = example()
  clinic.machine_tests[0].machine = "a"
  expect refusal_of(clinic)
    == "spore test of machine a at 2027-01-04 08:30: the machine isn't in the tables"
}

// The example, with another year typed for machine B's failed test.
fn with_failure_in(year: Int) -> Records {
  var clinic = example()
  clinic.machine_tests[3].at = time.parse("{year}-01-08T08:00:00+09:00") else panic("that's a time")
  clinic
}

test "a test in the future is named" {
  expect refusal_of(with_failure_in(2072))
    == "helix test of machine B at 2072-01-08 08:00: that's after the time of this report"
}

// Kits and ids. spellings.tests has the ways of spelling an id.

test "a pack for a kit that isn't listed is refused" {
  var clinic = good_records()
  clinic.packs["P1"].kit = "exam"
  expect bad_record_in(clinic) is some(:unknown_kit(_, _))
}

test "a pack that's entered again with a stray space doesn't get a second status" {
  var clinic = good_records()
  clinic.packs["P1"].condition = :torn
  clinic.packs["P1 "] = good_pack()
  expect bad_record_in(clinic) is some(:listed_twice(_))
}

test "a failure can't be filed under a second spelling of its machine" {
  var clinic = good_records()
  clinic.tables.machines["Ａ"] = clinic.tables.machines["A"]
  clinic.machine_tests.push(MachineTest { ..helix("06 08:00", :failed), machine: "Ａ" })
  expect bad_record_in(clinic) is some(:listed_twice(_))
}

// The order of the machine tests

test "tests out of order are refused whatever their outcomes, and whatever is listed between them" {
  above = helix("06 08:00", each(Outcome.all))
  below = MachineTest { ..above, at: above.at - 1s, outcome: each(Outcome.all) }
  between = each(
    MachineTest { ..helix("01 08:00", :passed), kind: "spore" },
    MachineTest { ..helix("01 08:00", :passed), machine: "B" },
  )
  var clinic = good_records()
  clinic.tables.machines["B"] = clinic.tables.machines["A"]
  clinic.machine_tests += [above, between, below]
  expect refusal_of(clinic)
    == "helix test of machine A at 2027-01-06 07:59:59: it's listed after the one at 2027-01-06 08:00, but they must be oldest first"
}

test "a failure that's dated a year early is refused" {
  expect refusal_of(with_failure_in(2026))
    == "helix test of machine B at 2026-01-08 08:00: it's listed after the one at 2027-01-07 08:00, but they must be oldest first"
}

test "tests may be tied, have any offset, and be mixed with other kinds and machines" {
  mixed = """
    [
      \{ "machine": "B", "kind": "helix", "at": "2027-01-07T08:00:00+09:00", "outcome": "passed" },
      \{ "machine": "B", "kind": "helix", "at": "2027-01-08T08:00:00+09:00", "outcome": "failed" },
      \{ "machine": "A", "kind": "helix", "at": "2027-01-07T07:00:00+09:00", "outcome": "passed" },
      \{ "machine": "A", "kind": "helix", "at": "2027-01-06T23:00:00Z", "outcome": "passed" },
      \{ "machine": "B", "kind": "helix", "at": "2027-01-07T23:00:00Z", "outcome": "passed" },
      \{ "machine": "A", "kind": "spore", "at": "2027-01-04T08:30:00+09:00", "outcome": "passed" }
    ]
    """
  var source = json.parse(morning).tree()
  expect source.put("machine_tests", json.parse(mixed).tree())
  expect report_on(records.from_json(source.json())) == morning_report
}

// Readings

fn accepts_load(length: Duration, hold_seconds: Amount?, drying_seconds: Amount?) -> Bool {
  load = load_at("05 09:00")
  var clinic = good_records()
  clinic.loads["spare"] = Load {
    ..load,
    finished: load.started + length,
    readings: Readings { hold_seconds, drying_seconds },
  }

  refusal_of(clinic) is none
}

test accepts_load {
  45m, 1800, 900          => true
  45m, 1800.01, 900       => false
  45m, 2700, none         => true
  45m, 2700.01, none      => false
  45m, none, 2700.01      => false
  45m, -0.01, 900         => false
  45m, 2701, -1           => false
  45m, largest, largest   => false
  45m, smallest, smallest => false
  0s, 0, 0                => true
  1500ms, 1, 0.5          => true
  1500ms - 1us, 1, 0.5    => false
}

const misfit = "the holding and drying times can't be negative, or together longer than the load"

test "the example's 45-minute load can be filled exactly by holding and drying, but not exceeded" {
  var clinic = example()
  clinic.loads["A-41"].readings.hold_seconds = 1800
  expect report_on(clinic).contains("Released (2)\n  P-101\n  P-102\n")
  clinic.loads["A-41"].readings.hold_seconds = 2000
  expect refusal_of(clinic) == "load A-41: {misfit}"
}

test "readings that don't fit in their load are refused, even if no pack names it" {
  var clinic = example()
  readings = Readings { hold_seconds: 240, drying_seconds: -900 }
  clinic.loads["A-42"] = Load { ..load_at("07 15:00"), readings }
  expect refusal_of(clinic) == "load A-42: {misfit}"
}

// The tables

test "a limit of zero or less is named, even for a cycle that no load ran" {
  limit: Amount = each(0, -0.01, smallest)
  var clinic = good_records()
  good = copy clinic.tables.categories["solid"].cycles["N134"]
  (field, limits) = each(
    ("min_celsius", CycleLimits { ..good, min_celsius: limit }),
    ("max_celsius", CycleLimits { ..good, max_celsius: limit }),
    ("min_hold_seconds", CycleLimits { ..good, min_hold_seconds: limit }),
    ("min_kpa", CycleLimits { ..good, min_kpa: limit }),
    ("min_drying_seconds", CycleLimits { ..good, min_drying_seconds: limit }),
  )
  clinic.tables.categories["solid"].cycles["N134"] = limits
  expect refusal_of(clinic) == "category solid, cycle N134: {field} must be above zero"
}

test "a limit of zero or less is refused for a cycle that a load ran" {
  var clinic = example()
  clinic.tables.categories["hollow"].cycles["B134"].min_hold_seconds = each<Amount>(0, -210)
  expect refusal_of(clinic) == "category hollow, cycle B134: min_hold_seconds must be above zero"
}

test "a negative max_celsius is named, and isn't just taken to be below the minimum" {
  clinic = records.from_json(edit_example(`"max_celsius": 124`, `"max_celsius": -124`))
  expect refusal_of(clinic) == "category solid, cycle B121: max_celsius must be above zero"
}

test "a limit of zero or less is refused, even if no pack is in its category" {
  limits = CycleLimits {
    min_celsius: 121,
    max_celsius: 124,
    min_hold_seconds: 900,
    min_drying_seconds: -600,
  }

  var clinic = example()
  clinic.tables.categories["textile"] = Category {
    strips: ["type 5"],
    cycles: Map.of_pairs([("B121", limits)]),
  }

  expect refusal_of(clinic) == "category textile, cycle B121: min_drying_seconds must be above zero"
}

test "a limit may be as small as 0.01" {
  var clinic = example()
  clinic.tables.categories["hollow"].cycles["B134"].min_kpa = 0.01
  expect report_on(clinic) == morning_report
}

test "incubation days for a kind that only another machine lists are refused" {
  var clinic = example()
  clinic.tables.machines["B"].incubation_days["spore"] = 3
  expect refusal_of(clinic) == "machine B: spore has incubation days, but isn't in its tests"
}

// Uses

// The message that the records are refused with, if they have this use after a good one. Load A-41
// finished at 13:15 on the 7th.
fn use_refusal(use: Use) -> Text? {
  var clinic = one_pack_example()
  clinic.loads["C-1"] = Load { ..load_at("07 09:00"), machine: "C" }
  clinic.uses = [use_of("V-0", "P-101", "A-41", "07 15:00"), use]
  refusal_of(clinic)
}

test use_refusal {
  use_of("V-1", "P-101", "A-41", "07 13:15")       => none
  use_of("V-1", "P-090", "A-41", "08 08:30")       => none
  use_of("V-1", "P101", "A-41", "07 15:00")        => none
  use_of("V-1", "p-101", "A-41", "07 15:00")       => `pack p-101 on visit V-1: "p-101" is spelled "P-101" in the packs`
  use_of("V-10", "P-090", "B-71", "07 18:30")      => "pack P-090 on visit V-10: load B-71 has no record"
  use_of("V-1", "P-090", "C-1", "07 18:30")        => "pack P-090 on visit V-1: load C-1 ran in machine C, which isn't in the tables"
  use_of("V-11", "Ｐ－１０１", "A-41", "07 15:00") => `pack Ｐ－１０１ on visit V-11: "Ｐ－１０１" is spelled "P-101" in the packs`
  use_of("V-1", "P-101 ", "A-41", "07 15:00")      => `pack P-101  on visit V-1: "P-101 " is spelled "P-101" in the packs`
}

test "a use is refused a moment before its load finished, or a moment after the report" {
  use = use_of("V-1", "P-090", "A-41", "07 13:15")
  expect use_refusal(Use { ..use, at: use.at - 1us })
    == "pack P-090 on visit V-1: it's dated 2027-01-07 13:14:59.999999, but load A-41 didn't finish until 2027-01-07 13:15"
  expect use_refusal(Use { ..use, at: january("08 08:30") + 1us })
    == "pack P-090 on visit V-1: it's dated 2027-01-08 08:30:00.000001, which is after the time of this report"
}

// Whether a use of P-101 from another load is refused. The packs have it in load A-41, which ran
// from 12:30 to 13:15 on the 7th.
fn is_refused_from(started: Moment, used: Moment) -> Bool {
  var clinic = one_pack_example()
  clinic.loads["A-40"] = Load { machine: "A", cycle: "B134", started, finished: started + 30m }
  clinic.uses = [Use { visit: "V-1", pack: "P-101", load: "A-40", at: used }]
  bad = bad_record_in(clinic) else return false
  expect bad == :bad_use(clinic.uses[0], :pack_in_later_load("A-41"))
  true
}

test is_refused_from {
  january("07 09:00"), january("07 15:00")       => true
  january("07 09:00"), january("07 13:15")       => true
  january("07 09:00"), january("07 13:15") - 1us => false
  january("07 09:00"), january("07 11:00")       => false
  january("07 12:30"), january("07 15:00")       => true
  january("07 12:30") + 1us, january("07 15:00") => false
}

test "a use that spells its pack's id another way is refused" {
  id = each("p-101", "P- 101", "p- 101", "P─101", "P-101\u{2800}")
  expect use_refusal(use_of("V-1", PackId(id), "A-41", "07 15:00"))
    == "pack {id} on visit V-1: \"{id}\" is spelled \"P-101\" in the packs"
}

test "a use that the packs contradict is refused, with both loads" {
  var clinic = Records { ..example(), uses: [use_of("V-1", "P-104", "A-41", "07 18:00")] }
  expect refusal_of(clinic)
    == "pack P-104 on visit V-1: it names load A-41, but the packs have it in load B-17, which started no earlier and had finished by then"
  clinic.uses[0].at = january("07 17:59")
  expect report_on(clinic).contains("    - used on visit V-1 at 2027-01-07 17:59\n")
}

// A pass and a failure in one load

// Load L1 runs from 09:00 to 09:45, and L2, which has no packs, from 10:00 to 10:45.
fn accepts_tests(first: MachineTest, second: MachineTest) -> Bool {
  var clinic = good_records()
  clinic.tables.machines["B"] = clinic.tables.machines["A"]
  clinic.loads["L2"] = load_at("05 10:00")
  clinic.machine_tests += [first, second]
  refusal_of(clinic) is none
}

fn on_b(run: MachineTest) -> MachineTest { MachineTest { ..run, machine: "B" } }

test accepts_tests {
  spore("05 09:00", :failed), spore("05 09:45", :passed)             => false
  spore("05 09:00", :passed), spore("05 09:45", :failed)             => false
  spore("05 10:10", :failed), spore("05 10:11", :passed)             => false
  spore("05 09:10", :failed), spore("05 09:10", :passed)             => true
  spore("05 08:59", :failed), spore("05 09:45", :passed)             => true
  spore("05 09:00", :failed), spore("05 09:46", :passed)             => true
  spore("05 09:45", :failed), spore("05 10:00", :passed)             => true
  spore("05 11:10", :failed), spore("05 11:11", :passed)             => true
  spore("05 09:10", :failed), spore("05 09:11", :failed)             => true
  spore("05 09:10", :failed), spore("05 09:11", :pending)            => true
  spore("05 09:10", :pending), spore("05 09:11", :passed)            => true
  spore("05 09:10", :failed), helix("05 09:11", :passed)             => true
  spore("05 09:10", :failed), on_b(spore("05 09:11", :passed))       => true
  on_b(spore("05 09:10", :failed)), on_b(spore("05 09:11", :passed)) => true
}

test "a pass and a failure that are seconds apart are named with their seconds" {
  failure = spore("05 09:10", :failed)
  var clinic = good_records()
  clinic.machine_tests += [
    failure,
    MachineTest { ..failure, at: failure.at + 1s, outcome: :passed },
  ]
  expect refusal_of(clinic)
    == "load L1: one spore test failed at 2027-01-05 09:10, and another passed at 2027-01-05 09:10:01: give tests from one load the same time"
}

// The spore example, with these tests in place of the unread one in load A-41.
fn with_vials(vials: List<MachineTest>) -> Records {
  var clinic = records.from_json(spores)
  clinic.machine_tests.retain(run => run.outcome != :pending)
  clinic.machine_tests += vials
  clinic
}

test "two vials from one load are refused if they differ in outcome and time" {
  pass_after = with_vials([spore("07 12:40", :failed), spore("07 12:41", :passed)])
  pass_before = with_vials([spore("07 12:39", :passed), spore("07 12:40", :failed)])
  (clinic, passed) = each((pass_after, "12:41"), (pass_before, "12:39"))
  expect refusal_of(clinic)
    == "load A-41: one spore test failed at 2027-01-07 12:40, and another passed at 2027-01-07 {passed}: give tests from one load the same time"
}

test "two vials with the same time hold every load until a pass outside theirs" {
  just_after = MachineTest { ..spore("07 13:15", :passed), at: january("07 13:15") + 1s }
  clinic = with_vials([spore("07 12:40", :failed), spore("07 12:40", :passed), just_after])
  expect report_on(clinic)
    .contains("since the pass at 2026-12-31 12:40, until the pass at 2027-01-07 13:15\n")
}

// Several mistakes at once

// One mistake for each refusal, in the order that they're looked for.
type Mistake =
  | test_on_unknown_machine
  | test_in_future
  | unknown_kit
  | machine_listed_twice
  | load_listed_twice
  | pack_listed_twice
  | kit_listed_twice
  | tests_out_of_order
  | readings_dont_fit
  | limit_of_zero
  | incubation_of_unlisted_kind
  | use_of_unknown_load
  | split_result

fn example_with(mistakes: [Mistake]) -> Records {
  var clinic = example()
  for mistake in mistakes {
    match mistake {
      :test_on_unknown_machine =>
        clinic.machine_tests.push(MachineTest { ..helix("07 09:00", :passed), machine: "C" })
      :test_in_future => clinic.machine_tests.push(helix("09 08:00", :passed))
      :unknown_kit => clinic.packs["P-104"].kit = "surgery"
      :machine_listed_twice => clinic.tables.machines["a"] = clinic.tables.machines["A"]
      :load_listed_twice => clinic.loads["a-41"] = clinic.loads["A-41"]
      :pack_listed_twice => clinic.packs["p-101"] = clinic.packs["P-101"]
      :kit_listed_twice => clinic.kits["Exam"] = clinic.kits["exam"]
      :tests_out_of_order => clinic.machine_tests[3].at -= 24h * 365
      :readings_dont_fit => clinic.loads["B-17"].readings.hold_seconds = 3601
      :limit_of_zero => clinic.tables.categories["hollow"].cycles["B134"].min_kpa = 0
      :incubation_of_unlisted_kind => clinic.tables.machines["B"].incubation_days["spore"] = 3
      :use_of_unknown_load => clinic.uses.push(use_of("V-1", "P-090", "B-71", "07 18:30"))
      :split_result =>
        clinic.machine_tests += [spore("07 12:40", :failed), spore("07 12:41", :passed)]
    }
  }

  clinic
}

test "of several mistakes, the one that's looked for first is reported" {
  first = each(0..Mistake.all.size)
  alone = refusal_of(example_with([Mistake.all[first]]))
  expect alone is not none
  expect refusal_of(example_with(Mistake.all[first..])) == alone
}

test "an unlisted kit, a reading and a use are each reported ahead of later mistakes" {
  expect refusal_of(example_with([:limit_of_zero, :tests_out_of_order, :unknown_kit]))
    == "pack P-104: kit surgery isn't listed"
  expect refusal_of(example_with([
    :incubation_of_unlisted_kind,
    :readings_dont_fit,
    :use_of_unknown_load,
  ]))
    == "load B-17: the holding and drying times can't be negative, or together longer than the load"
  expect refusal_of(example_with([:split_result, :use_of_unknown_load]))
    == "pack P-090 on visit V-1: load B-71 has no record"
}
