import ./answers { json_error_in, suggested_offset }
import ./records { PackId }
import ./samples { edit_example, morning, spores }

test "a mistake is named in each part of the records that has names" {
  (original, edited, expected) = each(
    (`"spore": 7`, `"spore": 0`, `"tables.machines.A.tests.spore, line 4": must be at least 1`),
    (`"category": "hollow"`, "", `"tables.instruments.handpiece.category, line 11": is needed`),
    (
      `"max_celsius": 124`,
      `"max_celsius": null`,
      `"tables.categories.solid.cycles.B121.max_celsius, line 17": is null`,
    ),
    (
      `"shelf_days": 30`,
      `"shelf_days": 0`,
      `"tables.wrappings.pouch.shelf_days, line 31": must be at least 1`,
    ),
    (
      `"hold_seconds": 1200`,
      `"hold_seconds": 1e99`,
      `"loads.B-17.readings.hold_seconds, line 52": is out of range`,
    ),
    (
      `"finished": "2027-01-07T13:15`,
      `"finished": "2027-01-07T12:15`,
      `"loads.A-41, line 48": can't finish before it starts`,
    ),
    (
      `"outcome": "pending"`,
      `"outcome": null`,
      `"packs.P-103.strips[0].outcome, line 72": is null`,
    ),
    (`"forceps": 2`, `"forceps": 0`, `"packs.P-104.contents.forceps, line 75": must be at least 1`),
    (`"kit"`, `"kitt"`, `"packs.P-101": line 57: kitt isn't allowed here. Did you mean kit?`),
    (`"needs": { "mirror": 2 }`, "", `"kits.exam.needs, line 81": is needed`),
    (
      `"kind": "type 5"`,
      `"kind": "\ud800"`,
      `"packs.P-102.strips[1].kind": has half of a surrogate pair`,
    ),
    (`"P-102": {`, `"P-102\ud800": {`, "\"packs.P-102\u{fffd}\": has half of a surrogate pair"),
  )
  expect json_error_in(edit_example(original, edited)).map(error => "{error}") == expected
}

// Few random characters mean something in JSON or in a path, so these are drawn as often.
table Awkward | typed: Str {
  quote       | `"`
  backslash   | `\`
  star        | "*"
  dot         | "."
  brackets    | `]}:[{`
  line        | ", line 3"
  long        | "滅菌パック滅菌パック滅菌パック滅菌パック滅菌パック滅菌パック滅菌パック"
}

type Piece = awkward(Awkward) | other(Char)
type Pieces = List<Piece> where it.size <= 4

fn spell(pieces: Pieces) -> Text {
  var name = ""
  for piece in pieces {
    match piece {
      :awkward(awkward) => name.add(awkward.typed)
      :other(char) => name.push_char(char)
    }
  }

  name
}

test "any id and any name are given whole, as they were typed" (first: Pieces, second: Pieces) {
  id = spell(first)
  name = spell(second)
  source = morning
    .replace(`"P-104"`, json.quote(id))
    .replace(`{ "forceps": 2 }`, "\{ {json.quote(name)}: 0 }")

  // An id that isn't allowed is itself the first mistake.
  is_allowed = PackId.of(id) is not none
  error = json_error_in(source) else panic("those records were accepted")
  expect error.logged_path()
    == if is_allowed { "packs.{id}.contents.{name}, line 75" } else { "packs.{id}, line 74" }
}

test "whichever time in the records lacks its offset, the suggested one restores it" {
  pieces = spores.split_text("+09:00").list()
  cut = each(1..pieces.size)
  before = pieces[..cut].join("+09:00")
  after = pieces[cut..].join("+09:00")
  error = json_error_in(before + after) else panic("those records were accepted")
  expect before + suggested_offset("{error}") + after == spores
}
