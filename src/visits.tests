import ./release
import ./report
import ./samples { incubating_records, january, load_at, use_of }

// The message that the records are refused with, if they have this use after a good one. Load A-41
// finished at 13:15 on the 7th.
fn refusal(use: Use) -> Text? {
  var clinic = incubating_records()
  clinic.loads["C-1"] = records.Load { ..load_at("07 09:00"), machine: "C" }
  clinic.uses = [use_of("V-0", "P-101", "A-41", "07 15:00"), use]
  _ = release.assess(clinic, january("08 08:30")) catch e { return report.describe_bad_record(e) }
  none
}

test refusal {
  use_of("V-1", "P-101", "A-41", "07 13:15")       => none
  use_of("V-1", "P-090", "A-41", "08 08:30")       => none
  use_of("V-1", "p-101", "A-41", "07 15:00")       => none
  use_of("V-10", "P-090", "B-71", "07 18:30")      => "pack P-090 on visit V-10: load B-71 has no record"
  use_of("V-1", "P-090", "C-1", "07 18:30")        => "pack P-090 on visit V-1: load C-1 ran in machine C, which isn't in the tables"
  use_of("V-11", "Ｐ－１０１", "A-41", "07 15:00") => `pack Ｐ－１０１ on visit V-11: "Ｐ－１０１" is spelled "P-101" in the packs`
  use_of("V-1", "P-101 ", "A-41", "07 15:00")      => `pack P-101  on visit V-1: "P-101 " is spelled "P-101" in the packs`
}

test "a use is refused a moment before its load finished, or a moment after the report" {
  use = use_of("V-1", "P-090", "A-41", "07 13:15")
  expect refusal(Use { ..use, at: use.at - 1us })
    == "pack P-090 on visit V-1: it's dated 2027-01-07 13:14:59.999999, but load A-41 didn't finish until 2027-01-07 13:15"
  expect refusal(Use { ..use, at: january("08 08:30") + 1us })
    == "pack P-090 on visit V-1: it's dated 2027-01-08 08:30:00.000001, which is after the time of this report"
}

// P-101 is in load A-41, which started at 12:30 on the 7th. Load A-40 was that morning's.
fn findings_after(uses: List<Use>, load: records.LoadId? = "A-41") -> Findings {
  var clinic = Records { ..incubating_records(), uses }
  clinic.loads["A-40"] = load_at("07 09:00")
  clinic.packs["P-101"].load = load
  release.assess(clinic, january("08 08:30")).packs["P-101"]
}

test "a pack has a reason for each use since its load started, in the order of the records" {
  later = use_of("V-2", "P-101", "A-41", "07 15:00")
  at_start = use_of("V-1", "P-101", "A-40", "07 12:30")
  just_before = Use { ..at_start, at: at_start.at - 1us }
  another_pack = use_of("V-3", "P-102", "A-41", "07 15:00")
  expect findings_after([later, just_before, another_pack, at_start])
    == Findings { faults: [:used(later), :used(at_start)] }
  expect findings_after([just_before, another_pack]).status() == :released
}

test "a used pack waits if there's no record of its load" {
  uses: List<Use> = [use_of("V-1", "P-101", "A-41", "07 15:00")]
  expect findings_after(uses, none) == Findings { gaps: [:no_load] }
  expect findings_after(uses, "A-42") == Findings { gaps: [:unknown_load("A-42")] }
}
