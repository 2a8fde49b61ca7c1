// "Every pack has exactly one status", for a reader who can't see how an id was typed.
import unicode
import ./records { Kit, KitId, LoadId, PackId, Records }
import ./release
import ./samples { good_pack, good_records, january, load_at, use_of }
import ./tables { MachineId }

type Thing = machine | load | pack | kit

type Slip =
  | space_after
  | wide_space_after
  | doubled_space
  | wide_space
  | no_break_space
  | zero_width_space
  | variation_selector
  | full_width
  | half_width
  | separate_accent
  | hyphen
  | minus_sign
  | long_vowel_mark

type Slips = List<Slip> where it.size <= 6

fn Slip.apply(self, id: Str) -> Text {
  match self {
    :space_after => "{id} "
    :wide_space_after => "{id}\u{3000}"
    :doubled_space => id.replace(" ", "  ")
    :wide_space => id.replace(" ", "\u{3000}")
    :no_break_space => id.replace(" ", "\u{a0}")
    :zero_width_space => id.replace("ク", "ク\u{200b}")
    :variation_selector => "{id}\u{fe0f}"
    :full_width => id.replace("P", "Ｐ").replace("-", "－").replace("1", "１")
    :half_width => id.replace("パック", "ﾊﾟｯｸ")
    :separate_accent => unicode.nfd(id)
    :hyphen => id.replace("-", "\u{2010}")
    :minus_sign => id.replace("-", "\u{2212}")
    :long_vowel_mark => id.replace("-", "ー")
  }
}

fn typed(id: Str, slips: Slips) -> Text {
  var text = copy id
  for slip in slips { text = slip.apply(text) }
  text
}

fn is_accepted(thing: Thing, ids: [Text]) -> Bool {
  var clinic = good_records()
  for id in ids {
    match thing {
      :machine => clinic.tables.machines[MachineId(id)] = clinic.tables.machines["A"]
      :load => clinic.loads[LoadId(id)] = load_at("05 09:00")
      :pack => clinic.packs[PackId(id)] = good_pack()
      :kit => clinic.kits[KitId(id)] = Kit { needs: Map() }
    }
  }

  _ = release.assess(clinic, january("08 08:00")) catch _ { return false }
  true
}

test "nothing is listed under two spellings of its id" (thing: Thing, one: Slips, other: Slips) {
  first = typed("パック P-11", one)
  second = typed("パック P-11", other)
  expect is_accepted(thing, [first, "P-2", second]) == (first == second)
}

test "ids that read differently are accepted, however they're typed" (
  thing: Thing,
  one: Slips,
  other: Slips,
) {
  ids = [
    "パック P-12", "パック P-1 1", "パック P-1①", "パック P11", "パック p-11", "バック P-11",
    "ハック P-11",
  ]
  expect is_accepted(thing, [typed("パック P-11", one)] + ids.map(id => typed(id, other)))
}

test "a use has to spell its pack's id as the packs do" (one: Slips, other: Slips) {
  listed = PackId(typed("パック P-11", one))
  used = PackId(typed("パック P-11", other))
  var clinic = good_records()
  clinic.packs[listed] = good_pack()
  clinic.uses = [use_of("V-1", used, "L1", "05 10:00")]
  if used == listed {
    expect release.assess(clinic, january("08 08:00")) succeeds
  } else {
    expect release.assess(clinic, january("08 08:00")) fails :bad_use(_, :pack_misspelled(_))
  }
}
