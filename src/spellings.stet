// Finds ids that differ only in how they were typed, which staff would take for the same one.
import unicode
import ./names { Name }

pub data Lookalikes { first: Text, second: Text }

pub spec fn has_lookalikes<T>(ids: [Name<T>]) -> Bool {
  opaque
  any first in ids {
    any second in ids { first != second and as_read(first) == as_read(second) }
  }
}

pub fn find_lookalikes<T>(ids: [Name<T>]) -> Lookalikes? {
  claim (result is not none) == has_lookalikes(ids)

  var seen = Map<Text, Name<T>>()
  for row, id in ids {
    invariant every done in ids[..row] { seen.get(as_read(done)) == done }
    invariant every key, done in seen { ids.has(done) and as_read(done) == key }

    first = seen.get_or_insert(as_read(id), id)
    if first != id { return Lookalikes { first: Text(first), second: Text(id) } }
  }

  none
}

// One of `ids` reads the same as `id`, but is spelled differently.
pub spec fn is_misspelled<T>(id: Name<T>, ids: [Name<T>]) -> Bool {
  opaque
  any other in ids { other != id and as_read(other) == as_read(id) }
}

// Some ids, by how they read.
pub type Index<T> { groups: Map<Text, List<Name<T>>> }

pub fn index<T>(ids: [Name<T>]) -> Index<T> {
  claim every id: Name<T> {
    (result.other_spelling(id) is not none) == is_misspelled(id, ids)
  }

  Index { groups: ids.group_by(id => as_read(id)) }
}

pub fn Index.other_spelling(self, id: Name<T>) -> Name<T>? {
  (try @groups.get(as_read(id))).first_where(other => other != id)
}

// Leaves out width, spare spaces, invisible characters, the choice of dash, and whether an accent
// was typed separately. Case stays, since a reader can see it.
fn as_read<T>(id: Name<T>) -> Text {
  var plain = ""
  for char in Str(id).chars {
    if is_dash(char) {
      plain.push('-')
    } else if is_width_form(char) {
      // NFKC on the whole id would go too far, and take 1① for 11.
      plain.add(unicode.nfkc("{char}"))
    } else if not unicode.is_default_ignorable(char) {
      plain.push_char(char)
    }
  }

  unicode.nfc(unicode.words(plain).join(" "))
}

// In Japanese input, the hyphen's key gives a minus sign or a long vowel mark.
fn is_dash(char: Char) -> Bool { char is '\u{2010}'..='\u{2015}' | '\u{2212}' | 'ー' | 'ｰ' }

fn is_width_form(char: Char) -> Bool { char is '\u{ff01}'..='\u{ff9f}' }
