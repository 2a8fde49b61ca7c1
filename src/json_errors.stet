// Rewords std's messages about JSON for the staff, who have to find each mistake and mend it.
import json

// std's own message suggests a time that ends in Z, and copying that moves a time by nine hours.
// The command gives this one for a bad `--at` too.
//
// It's a LogLine, as an error's `reason` is. A Text would be put in quotes on its way into one, and
// `stet add` refuses a library with a Literal unless the caller trusts it.
pub const time_needed: LogLine = "must be a date and time, such as 2026-01-02T03:04:05+09:00"

// Has the error for a bad time suggest one in Tokyo. std gives that error the same `cause` as any
// other bad value, so only its wording tells it apart. The tests will fail if std changes that.
pub fn with_tokyo_time(take error: json.Error) -> json.Error {
  if "{error.reason}".starts_with("must be a date and time") { error.reason = time_needed }
  error
}

// Puts back the ids and names that std hides, to keep them out of a log.
pub fn with_names(take error: json.Error, source: [u8]) -> json.Error {
  if error.logged_path().has('*') and error.offset is some(offset) {
    place = unmask(error.logged_path(), path_to(offset, source))
    return error.with_logged_path("{place}")
  }

  error
}

// The message as the command prints it. The error's own text would escape a quote or a backslash in
// an id. The command escapes each control character but a tab, so that one is escaped here.
pub fn describe(error: json.Error) -> Text {
  place = error.logged_path().replace("\t", `\x09`)
  if place.is_empty() { "{error}" } else { "\"{place}\": {error.reason}" }
}

// `masked` has * for each name, as in "packs.*.kit, line 57", or is one * for the whole path.
fn unmask(masked: Str, path: [Text]) -> Text {
  if masked == "*" { return path.join(".") }
  var parts = List<Text>()
  for depth, part in masked.split('.').list() {
    parts.push(if part.starts_with("*") { path[depth] + part[1..] } else { part })
  }

  parts.join(".")
}

// A member's name still has its quotes and escapes.
type Step = member([u8]) | item(Int)

// The members that lead to this byte, such as packs, P-101, strips[0] and kind. An error's own
// `path` won't do, since it cuts long names short and leaves their escapes in.
fn path_to(offset: Size, source: [u8]) -> List<Text> {
  var path = List<Text>()
  for step in steps_to(offset, source) {
    match step {
      :member(name) => path.push(json.unquote(name.utf8_lossy()) else panic("std has read it"))
      :item(index) => if edit path.last() is some(list) { list.add("[{index}]") }
    }
  }

  path
}

// std has read this far, so the syntax is sound.
fn steps_to(offset: Size, source: [u8]) -> List<Step> {
  var steps = List<Step>(), at = 0
  while at < offset {
    end = if source[at] == '"' { end_of_string(at, source) } else { at + 1 }
    match source[at] {
      '{' => steps.push(:member(`""`))
      '[' => steps.push(:item(0))
      '}' | ']' => _ = steps.pop()
      ',' => if edit steps.last() is some(:item(index)) { index += 1 }
      '"' => if source[end..].trim_start().starts_with(":") {
        steps[steps.size - 1] = :member(source[at..end])
      }
      else => {}
    }

    at = end
  }

  steps
}

fn end_of_string(start: Int, source: [u8]) -> Int {
  var at = start + 1
  while source[at] != '"' {
    at += if source[at] == '\\' { 2 } else { 1 }
  }

  at + 1
}
