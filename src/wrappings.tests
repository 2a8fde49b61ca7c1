import ./samples { clinic_tables, good_pack, january, load_at }

fn check_at(now: Str, pack: Pack) -> Findings {
  check_wrapping(pack, load_at("05 08:30"), clinic_tables(), january(now))
}

test "a pack expires at midnight in Tokyo, counting the day that it was sterilized" {
  expect check_at("18 23:59", good_pack()).is_clear()
  expect check_at("19 00:00", good_pack())
    == Findings { faults: [:expired(sterilized: january("05 08:30"), shelf_days: 14)] }
}

test "the cycle has to suit the wrapping" {
  load = Load { ..load_at("05 09:00"), cycle: "N134" }
  expect check_wrapping(good_pack(), load, clinic_tables(), january("06 08:00"))
    == Findings { faults: [:wrapping_unsuited("N134", "pouch")] }
}

test "a wrapping that isn't recorded, or isn't in the tables, leaves a gap" {
  expect check_at("06 08:00", Pack { ..good_pack(), wrapping: none })
    == Findings { gaps: [:no_wrapping] }
  expect check_at("06 08:00", Pack { ..good_pack(), wrapping: "foil" })
    == Findings { gaps: [:unknown_wrapping("foil")] }
}

test "only intact wrapping passes" {
  expect check_condition(:intact).status() == :released
  expect check_condition(:unchecked).status() == :waiting
  expect check_condition(each(:torn, :wet, :opened)).status() == :reprocess
}
