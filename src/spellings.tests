// "Every pack has exactly one status", for a reader who can't see how an id was typed.
import unicode
import ./answers { bad_record_in }
import ./records { Kit, KitId, LoadId, PackId, Records }
import ./samples { good_pack, good_records, load_at, use_of }
import ./tables { MachineId }

type Thing = machine | load | pack | kit

type Slip =
  | space_after
  | wide_space_after
  | doubled_space
  | wide_space
  | no_break_space
  | zero_width_space
  | variation_selector
  | full_width
  | half_width
  | separate_accent
  | hyphen
  | minus_sign
  | long_vowel_mark
  | small_hyphen
  | small_dash
  | hyphen_bullet
  | box_line
  | wave_dash
  | lower_case
  | no_space
  | space_before_number
  | spacing_accent
  | braille_blank
  | object_mark

type Slips = List<Slip> where it.size <= 6

const usual_id = "ガーゼ～パック P-11"

fn Slip.apply(self, id: Str) -> Text {
  match self {
    :space_after => "{id} "
    :wide_space_after => "{id}\u{3000}"
    :doubled_space => id.replace(" ", "  ")
    :wide_space => id.replace(" ", "\u{3000}")
    :no_break_space => id.replace(" ", "\u{a0}")
    :zero_width_space => id.replace("ク", "ク\u{200b}")
    :variation_selector => "{id}\u{fe0f}"
    :full_width => id.replace("P", "Ｐ").replace("-", "－").replace("1", "１")
    :half_width => id.replace("パック", "ﾊﾟｯｸ")
    :separate_accent => unicode.nfd(id)
    :hyphen => id.replace("-", "\u{2010}")
    :minus_sign => id.replace("-", "\u{2212}")
    :long_vowel_mark => id.replace("-", "ー")
    :small_hyphen => id.replace("-", "\u{fe63}")
    :small_dash => id.replace("-", "\u{fe58}")
    :hyphen_bullet => id.replace("-", "\u{2043}")
    :box_line => id.replace("-", "\u{2500}")
    :wave_dash => id.replace("\u{ff5e}", "\u{301c}")
    :lower_case => unicode.lower(id)
    :no_space => id.replace(" ", "")
    :space_before_number => id.replace("-", "- ")
    :spacing_accent => unicode.nfd(id).replace("\u{3099}", "゛").replace("\u{309a}", "゜")
    :braille_blank => id.replace("1", "1\u{2800}")
    :object_mark => id.replace("1", "\u{fffc}1")
  }
}

fn typed(id: Str, slips: Slips) -> Text {
  var text = copy id
  for slip in slips { text = slip.apply(text) }
  text
}

fn is_accepted(thing: Thing, ids: [Text]) -> Bool {
  var clinic = good_records()
  for id in ids {
    match thing {
      :machine => clinic.tables.machines[MachineId(id)] = clinic.tables.machines["A"]
      :load => clinic.loads[LoadId(id)] = load_at("05 09:00")
      :pack => clinic.packs[PackId(id)] = good_pack()
      :kit => clinic.kits[KitId(id)] = Kit { needs: Map() }
    }
  }

  bad_record_in(clinic) is none
}

test "nothing is listed under two spellings of its id" (thing: Thing, one: Slips, other: Slips) {
  first = typed(usual_id, one)
  second = typed(usual_id, other)
  expect is_accepted(thing, [first, "P-2", second]) == (first == second)
}

test "ids that read differently are accepted, however they're typed" (
  thing: Thing,
  one: Slips,
  other: Slips,
) {
  changes = [
    ("11", "12"),
    ("11", "1\u{3000}1"),
    ("11", "1①"),
    ("-", ""),
    ("パ", "バ"),
    ("パ", "ハ"),
  ]
  ids = changes.map(((before, after)) => usual_id.replace(before, after))
  expect is_accepted(thing, [typed(usual_id, one)] + ids.map(id => typed(id, other)))
}

test "a use has to spell its pack's id as the packs do" (one: Slips, other: Slips) {
  listed = PackId(typed(usual_id, one))
  used = PackId(typed(usual_id, other))
  var clinic = good_records()
  clinic.packs[listed] = good_pack()
  clinic.uses = [use_of("V-1", used, "L1", "05 10:00")]
  if used == listed {
    expect bad_record_in(clinic) is none
  } else {
    expect bad_record_in(clinic) is some(:bad_use(_, :pack_misspelled(_)))
  }
}

fn read_alike(first: Str, second: Str) -> Bool {
  first == second or find_lookalikes([PackId(first), PackId(second)]) is not none
}

test read_alike {
  "P-1 11", "P-11 1"         => false
  "P-1 11", "P-111"          => false
  "P-１　１", "P-11"         => false
  "P-1 \u{2800}1", "P-11"    => false
  "P-1\u{200b} 1", "P-11"    => false
  "P-１\u{3000} １", "P-1 1" => true
  "P 1 a", "P1A"             => true
  "カ ゛", "ｶﾞ"              => true
  "P\u{301c}1", "P~1"        => true
  "P~1", "P-1"               => false
  "P101", "P-101"            => false
  "P-01", "P-1"              => false
  "がーぜ", "ガーゼ"         => false
  "㌔", "キロ"               => false
}

test "every letter reads the same in either case, and every space reads as none" {
  for code in 0..=0x10ffff {
    char = Char.of(u32(code)) else continue
    if char.is_space() and not char.is_unsafe_to_print() { expect read_alike("P{char}1", "P1") }
    if unicode.lower_char(char) != char { expect read_alike("{char}", unicode.lower("{char}")) }
  }
}

test "every ASCII character reads as its full-width form" {
  code = each(0x21..=0x7e)
  wide = Char.of(u32(code + 0xfee0)) else panic("that's a character")
  expect read_alike("{wide}", "{Char(u8(code))}")
}

// The pairs are those that UnicodeData.txt marks as <wide> or <narrow>.
test "every other half-width or full-width character reads as its usual form" {
  (forms, usual) = each(
    ("｟｠｡｢｣､･ｦｧｨｩｪｫｬｭｮｯｰｱ", "⦅⦆。「」、・ヲァィゥェォャュョッーア"),
    ("ｲｳｴｵｶｷｸｹｺｻｼｽｾｿﾀﾁﾂﾃﾄﾅﾆﾇ", "イウエオカキクケコサシスセソタチツテトナニヌ"),
    ("ﾈﾉﾊﾋﾌﾍﾎﾏﾐﾑﾒﾓﾔﾕﾖﾗﾘﾙﾚﾛﾜﾝ", "ネノハヒフヘホマミムメモヤユヨラリルレロワン"),
    ("ﾡﾢﾣﾤﾥﾦﾧﾨﾩﾪﾫﾬﾭﾮﾯ", "ㄱㄲㄳㄴㄵㄶㄷㄸㄹㄺㄻㄼㄽㄾㄿ"),
    ("ﾰﾱﾲﾳﾴﾵﾶﾷﾸﾹﾺﾻﾼﾽﾾ", "ㅀㅁㅂㅃㅄㅅㅆㅇㅈㅉㅊㅋㅌㅍㅎ"),
    ("ￂￃￄￅￆￇￊￋￌￍￎￏￒￓￔￕￖￗￚￛￜ", "ㅏㅐㅑㅒㅓㅔㅕㅖㅗㅘㅙㅚㅛㅜㅝㅞㅟㅠㅡㅢㅣ"),
    ("￠￡￢￣￤￥￦￨￩￪￫￬￭￮", "¢£¬¯¦¥₩│←↑→↓■○"),
  )
  for index, form in forms.char_list() { expect read_alike("{form}", "{usual.char_list()[index]}") }
}
