import ./answers { report_on }
import ./samples { clinic_tables, empty_shelf_example, good_pack, january, load_at, mirror_pack }
import ./tables { Wrapping }

fn check_at(now: Str, pack: Pack) -> Findings {
  check_wrapping(pack, load_at("05 08:30"), clinic_tables(), january(now))
}

test "a pack expires at midnight in Tokyo, counting the day that it was sterilized" {
  expect check_at("18 23:59", good_pack()).is_clear()
  expect check_at("19 00:00", good_pack())
    == Findings { faults: [:expired(sterilized: january("05 08:30"), shelf_days: 14)] }
}

test "the cycle has to suit the wrapping" {
  load = Load { ..load_at("05 09:00"), cycle: "N134" }
  expect check_wrapping(good_pack(), load, clinic_tables(), january("06 08:00"))
    == Findings { faults: [:wrapping_unsuited("N134", "pouch")] }
}

test "a wrapping that isn't recorded, or isn't in the tables, leaves a gap" {
  expect check_at("06 08:00", Pack { ..good_pack(), wrapping: none })
    == Findings { gaps: [:no_wrapping] }
  expect check_at("06 08:00", Pack { ..good_pack(), wrapping: "foil" })
    == Findings { gaps: [:unknown_wrapping("foil")] }
}

test "only intact wrapping passes" {
  expect check_condition(:intact).status() == :released
  expect check_condition(:unchecked).status() == :waiting
  expect check_condition(each(:torn, :wet, :opened)).status() == :reprocess
}

test "the report gives each wrapping its status, at the midnight after its load" {
  var clinic = empty_shelf_example()
  clinic.tables.wrappings["wrap"] = Wrapping { cycles: ["B134"], shelf_days: 2 }
  clinic.tables.wrappings["paper"] = Wrapping { cycles: ["B121"], shelf_days: 1 }
  clinic.packs["W-1"] = Pack { ..mirror_pack(), wrapping: "wrap" }
  clinic.packs["W-2"] = Pack { ..mirror_pack(), wrapping: "paper" }
  clinic.packs["W-3"] = Pack { ..mirror_pack(), condition: :torn }
  clinic.packs["W-4"] = Pack { ..mirror_pack(), condition: :wet }
  clinic.packs["W-5"] = Pack { ..mirror_pack(), condition: :opened }
  clinic.packs["W-6"] = Pack { ..mirror_pack(), condition: :unchecked }
  clinic.packs["W-7"] = Pack { ..mirror_pack(), wrapping: "foil" }
  clinic.packs["W-8"] = Pack { ..mirror_pack(), wrapping: none }
  expect report_on(clinic, january("08 00:00")) == """
    Instrument packs at 2027-01-08 00:00, Tokyo time

    Released (1)
      W-1

    Waiting (3)
      W-6
        - the wrapping hasn't been checked
      W-7
        - wrapping foil isn't in the tables
      W-8
        - no wrapping is recorded

    Due for reprocessing (4)
      W-2
        - cycle B134 isn't accepted for wrapping paper
        - expired: sterilized at 2027-01-07 12:30, and keeps for 1 day
      W-3
        - the wrapping is torn
      W-4
        - the wrapping is wet
      W-5
        - the wrapping is opened

    Incomplete kits (0)

    Failed machine tests (0)

    """
}
