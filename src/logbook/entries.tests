// Reads a printed report back into entries, which are compared with the model's.
import time

// An entry of the report. Its details are sorted, since their order follows the shuffled tests.
pub data Entry { title: Text, details: List<Text> }

// A time as an entry gives it. This is kept apart from `tokyo.format`, which it checks.
pub fn clock(at: Moment) -> Text { time.format(at + 9h).first_bytes(16).replace("T", " ") }

pub fn entries_under(heading: Str, printed: Str) -> List<Entry> {
  section = printed.split_text("\n\n").first_where(text => text.starts_with(heading))
    else panic("no such heading")
  lines = section.lines()
  var entries = List<Entry>()
  for line in lines[1..] {
    if line.strip_prefix("    - ") is some(detail) {
      entries[entries.size - 1].details.push(detail)
    } else {
      entries.push(Entry { title: line.trim_prefix("  "), details: [] })
    }
  }

  expect lines[0] == "{heading} ({entries.size})"
  for edit entry in entries { entry.details.sort() }
  entries
}

// The same, for a section that's left out when it's empty.
pub fn entries_if_any(heading: Str, printed: Str) -> List<Entry> {
  if not printed.contains(heading) { return [] }
  entries = entries_under(heading, printed)
  expect not entries.is_empty()
  entries
}
