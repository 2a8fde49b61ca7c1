import ./answers { json_error_in }
import ./samples { january, morning }

// Why the example is refused after an edit.
fn refusal(original: Str, edited: Str) -> Text {
  json_error_in(morning.replace(original, edited)).map(error => "{error.reason}") else "accepted"
}

test "the example is read exactly" {
  clinic = from_json(morning)
  expect clinic.packs.keys() == ["P-101", "P-102", "P-103", "P-104"]
  expect clinic.loads["A-41"].started == january("07 12:30")
  expect clinic.loads["A-41"].readings.lowest_celsius == 134.4
  expect clinic.loads["B-17"].readings.lowest_kpa is none
}

test refusal {
  `"P-102"`, `"P-101"`                        => "appears twice"
  `"B-17": {`, `"A-41": {`                    => "appears twice"
  `"failed"`, `"failed", "outcome": "passed"` => "appears twice"
  `"machine_tests"`, `"machine_test"`         => "line 34: machine_test isn't allowed here. Did you mean machine_tests?"
  `"failed"`, `"NG"`                          => "must be passed, failed or pending"
  `"P-101"`, `"P-101\nP-104"`                 => "its name must be one line, and start with a visible character"
  `"forceps": 2`, `"forceps": 0`              => "must be at least 1"
  "13:15:00+09:00", "13:15:00"                => "must be a date and time, such as 2026-01-02T03:04:05+09:00"
  "13:15", "12:15"                            => "can't finish before it starts"
  "134.4", "133.999"                          => "must have at most 2 digits after the point"
  "134.4", "136"                              => "has lowest_celsius above highest_celsius"
  "124", "120"                                => "has min_celsius above max_celsius"
  `{ "helix": 1 }`, `{}`                      => "needs a kind of test"
  `["type 5"]`, "[]"                          => "needs a kind of strip"
  "mirror", "ミラー"                          => "accepted"
}

fn incubation_refusal(days: Str) -> Text {
  refusal(`"spore": 7 }`, `"spore": 7 }, "incubation_days": { "spore": ` + days + " }")
}

test incubation_refusal {
  "1"    => "accepted"
  "30"   => "accepted"
  "0"    => "must be 1 to 30"
  "31"   => "must be 1 to 30"
  "2.5"  => "must be a whole number"
  "null" => "is null"
}
