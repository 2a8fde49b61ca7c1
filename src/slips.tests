import ./records { Outcome, Records }
import ./release
import ./report
import ./samples { good_records, helix, january }

// The message that the records are refused with.
fn refusal(clinic: Records) -> Text? {
  _ = release.assess(clinic, january("08 08:00")) catch e { return report.describe_bad_record(e) }
  none
}

test "tests out of order are refused whatever their outcomes, and whatever is listed between them" {
  above = helix("06 08:00", each(Outcome.all))
  below = MachineTest { ..above, at: above.at - 1s, outcome: each(Outcome.all) }
  between = each(
    MachineTest { ..helix("01 08:00", :passed), kind: "spore" },
    MachineTest { ..helix("01 08:00", :passed), machine: "B" },
  )
  var clinic = good_records()
  clinic.tables.machines["B"] = clinic.tables.machines["A"]
  clinic.machine_tests += [above, between, below]
  expect refusal(clinic)
    == "helix test of machine A at 2027-01-06 07:59:59: it's listed after the one at 2027-01-06 08:00, but they must be oldest first"
}
