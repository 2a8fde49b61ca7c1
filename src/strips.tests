import ./samples { clinic_tables, good_pack }

fn check_with(strips: [Strip]) -> Findings {
  check_strips(Pack { ..good_pack(), strips }, clinic_tables())
}

test "a pack needs each kind of strip that any of its instruments needs" {
  expect check_with(good_pack().strips).is_clear()
  expect check_with([]) == Findings { gaps: [:no_strip("type 4"), :no_strip("type 5")] }
  expect check_with([Strip { kind: "type 4", outcome: :passed }])
    == Findings { gaps: [:no_strip("type 5")] }
}

test "a failed or unread strip counts, even beside a pass, and even if it wasn't needed" {
  kind = StripKind(each("type 5", "spare"))
  passes = good_pack().strips
  expect check_with(passes + [Strip { kind, outcome: :failed }])
    == Findings { faults: [:strip_failed(kind)] }
  expect check_with(passes + [Strip { kind }]) == Findings { gaps: [:strip_pending(kind)] }
}
