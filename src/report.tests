import ./samples { helix, january, morning, morning_report }

test "the example's report" {
  expect render(release.assess(records.from_json(morning), january("08 08:30"))) == morning_report
}

test "a hold with no pass before it, that has ended" {
  hold = Hold {
    failure: helix("06 08:00", :failed),
    last_pass: none,
    next_pass: january("06 08:40"),
  }

  expect hold_entry(hold).details
    == ["holds every load since the records began, until the pass at 2027-01-06 08:40"]
}

test "too much heat names the instrument that stands the least" {
  demand = cycles.Demand { instrument: "mirror", limit: 130 }
  expect describe_miss(Miss { measure: :highest_temperature, reading: 136.5, demand })
    == "the highest temperature was 136.5 °C, but mirror allows at most 130 °C"
}

test "an expired pack says when it was sterilized" {
  expect describe_fault(:expired(sterilized: january("05 08:30"), shelf_days: 1))
    == "expired: sterilized at 2027-01-05 08:30, and keeps for 1 day"
}
