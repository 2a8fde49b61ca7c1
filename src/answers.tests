// Asks the library about some records, for the tests that go through `assess` or `from_json`.
import json
import ./findings { Findings }
import ./records { PackId, Records }
import ./refusals { BadRecord }
import ./release
import ./report
import ./samples { opening }

pub fn findings_of(id: PackId, clinic: Records, now: Moment = opening) -> Findings {
  release.assess(clinic, now).packs[id]
}

pub fn report_on(clinic: Records, now: Moment = opening) -> Text {
  report.render(release.assess(clinic, now))
}

// Why `assess` refuses the records, or none if it accepts them.
pub fn bad_record_in(clinic: Records, now: Moment = opening) -> BadRecord? {
  _ = release.assess(clinic, now) catch e { return e }
  none
}

// The same, in words.
pub fn refusal_of(clinic: Records, now: Moment = opening) -> Text? {
  bad_record_in(clinic, now).map(report.describe_bad_record)
}

// Why `from_json` refuses the text, or none if it accepts it.
pub fn json_error_in(source: Str) -> json.Error? {
  _ = records.from_json(source) catch e { return e }
  none
}

// What follows the seconds in the time that a message suggests.
pub fn suggested_offset(message: Str) -> Text {
  suggestion = message.cut_text("such as ").1 else panic("no time is suggested")
  suggestion.words().list()[0]["2027-01-08T08:30:00".size..]
}
