import ./answers { json_error_in }
import ./samples { edit_example, january, morning }

test "the example is read exactly" {
  clinic = from_json(morning)
  expect clinic.packs.keys() == ["P-101", "P-102", "P-103", "P-104"]
  expect clinic.loads["A-41"].started == january("07 12:30")
  expect clinic.loads["A-41"].readings.lowest_celsius == 134.4
  expect clinic.loads["B-17"].readings.lowest_kpa is none
}

// The reason that `from_json` gives after this edit to the example, or none if it's still accepted.
fn reason_after(original: Str, edited: Str) -> Text? {
  json_error_in(edit_example(original, edited)).map(error => "{error.reason}")
}

test reason_after {
  `"P-102": {`, `"P-101": {`               => "appears twice"
  `"B-17": {`, `"A-41": {`                 => "appears twice"
  `"outcome": "failed"`, `"outcome": "failed", "outcome": "passed"` => "appears twice"
  `"machine_tests"`, `"machine_test"`      => "line 34: machine_test isn't allowed here. Did you mean machine_tests?"
  `"outcome": "failed"`, `"outcome": "NG"` => "must be passed, failed or pending"
  `"P-101": {`, `"P-101\nP-104": {`        => "its name must be one line, and start with a visible character"
  `"mirror"`, `"ミラー"`                   => none
}

// The same, for a new value of one field.
fn reason_for(field: Str, original: Str, edited: Str) -> Text? {
  reason_after("\"{field}\": {original}", "\"{field}\": {edited}")
}

test reason_for {
  "forceps", "2", "0"                  => "must be at least 1"
  "lowest_celsius", "134.4", "133.999" => "must have at most 2 digits after the point"
  "lowest_celsius", "134.4", "136"     => "has lowest_celsius above highest_celsius"
  "max_celsius", "124", "120"          => "has min_celsius above max_celsius"
  "tests", `{ "helix": 1 }`, `{}`      => "needs a kind of test"
  "strips", `["type 5"]`, "[]"         => "needs a kind of strip"
}

fn reason_for_finish(time: Str) -> Text? {
  reason_for("finished", `"2027-01-07T13:15:00+09:00"`, json.quote(time))
}

test reason_for_finish {
  "2027-01-07T13:15:00"       => "must be a date and time, such as 2026-01-02T03:04:05+09:00"
  "2027-01-07T12:15:00+09:00" => "can't finish before it starts"
}

fn reason_for_incubation_days(days: Str) -> Text? {
  reason_after(`"spore": 7 }`, `"spore": 7 }, "incubation_days": { "spore": ` + days + " }")
}

test reason_for_incubation_days {
  "1"    => none
  "30"   => none
  "0"    => "must be 1 to 30"
  "31"   => "must be 1 to 30"
  "2.5"  => "must be a whole number"
  "null" => "is null"
}
