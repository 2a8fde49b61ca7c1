import unicode

// The name of a T. It's a different type for each T, so a load's id can't stand in for a pack's.
pub type Name<T> = distinct Text where is_name(it), "must be one line of text, and not blank"

// A line break or a terminal escape in a name could forge a line of the report.
fn is_name(text: Str) -> Bool {
  not unicode.trim(text).is_empty() and not text.chars.any(char => char.is_unsafe_to_print())
}

test is_name {
  "P-101"        => true
  "滅菌器 1号"   => true
  ""             => false
  "\u{3000}"     => false
  "\u{200b}"     => false
  "  - P-101"    => false
  "P-101\nP-102" => false
  "\u{1b}[2J"    => false
}
