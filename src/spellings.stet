// Finds ids that differ only in how they were typed, which staff would take for the same one.
import unicode
import ./names { Name }

pub data Lookalikes { first: Text, second: Text }

pub spec fn has_lookalikes<T>(ids: [Name<T>]) -> Bool {
  opaque
  any first in ids {
    any second in ids { first != second and as_read(first) == as_read(second) }
  }
}

pub fn find_lookalikes<T>(ids: [Name<T>]) -> Lookalikes? {
  claim (result is not none) == has_lookalikes(ids)

  var seen = Map<Text, Name<T>>()
  for row, id in ids {
    invariant every done in ids[..row] { seen.get(as_read(done)) == done }
    invariant every key, done in seen { ids.has(done) and as_read(done) == key }

    first = seen.get_or_insert(as_read(id), id)
    if first != id { return Lookalikes { first: Text(first), second: Text(id) } }
  }

  none
}

// One of `ids` reads the same as `id`, but is spelled differently.
pub spec fn is_misspelled<T>(id: Name<T>, ids: [Name<T>]) -> Bool {
  opaque
  any other in ids { other != id and as_read(other) == as_read(id) }
}

// Some ids, by how they read.
pub type Index<T> { groups: Map<Text, List<Name<T>>> }

pub fn index<T>(ids: [Name<T>]) -> Index<T> {
  claim every id: Name<T> {
    (result.other_spelling(id) is not none) == is_misspelled(id, ids)
  }

  Index { groups: ids.group_by(id => as_read(id)) }
}

pub fn Index.other_spelling(self, id: Name<T>) -> Name<T>? {
  (try @groups.get(as_read(id))).first_where(other => other != id)
}

// Leaves out case, width, spaces, invisible characters, the choice of dash, and whether an accent
// was typed separately. One space stays between two digits, since 1 11 isn't 11 1.
fn as_read<T>(id: Name<T>) -> Text {
  var plain = "", follows_digit = false, follows_space = false
  for typed in Str(id).chars {
    if typed.is_space() {
      follows_space = true
    } else if not names.is_invisible(typed) {
      char = usual_mark(usual_width(typed))
      is_digit = unicode.is_digit(char)
      if is_digit and follows_digit and follows_space { plain.push(' ') }
      plain.push_char(char)
      follows_digit = is_digit
      follows_space = false
    }
  }

  unicode.name_key(plain)
}

// NFKC on the whole id would go too far, and take 1① for 11. It also goes past the usual forms of
// the macron and of Hangul's letters.
fn usual_width(char: Char) -> Char {
  match char {
    '￣' => '¯'
    '\u{ffa1}'..='\u{ffdc}' =>
      hangul_letters.chars.first_where(letter => nfkc(letter) == nfkc(char)) else char
    '\u{ff01}'..='\u{ffee}' => nfkc(char)
    else => char
  }
}

const hangul_letters = "ㄱㄲㄳㄴㄵㄶㄷㄸㄹㄺㄻㄼㄽㄾㄿㅀㅁㅂㅃㅄㅅㅆㅇㅈㅉㅊㅋㅌㅍㅎㅏㅐㅑㅒㅓㅔㅕㅖㅗㅘㅙㅚㅛㅜㅝㅞㅟㅠㅡㅢㅣ"

// A character that NFKC would turn into several stays as it is.
fn nfkc(char: Char) -> Char {
  [single] = unicode.nfkc("{char}").char_list() else return char
  single
}

fn usual_mark(char: Char) -> Char {
  match char {
    '\u{2010}'..='\u{2015}' | '\u{2043}' | '\u{2500}' | '\u{fe58}' | '\u{fe63}' => '-'
    // In Japanese input, the hyphen's key gives a minus sign or a long vowel mark.
    '\u{2212}' | 'ー' => '-'
    // A Mac types this wave dash where Windows types a full-width tilde.
    '\u{301c}' => '~'
    // The combining forms join the kana before them.
    '゛' => '\u{3099}'
    '゜' => '\u{309a}'
    else => char
  }
}
