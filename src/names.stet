import unicode

// The name of a T. It's a different type for each T, so a load's id can't stand in for a pack's.
pub type Name<T> = distinct Text
  where is_name(it), "must be one line, and start with a visible character"

// A line break, an indent or a terminal escape in a name could forge a line of the report.
fn is_name(text: Str) -> Bool {
  first = text.chars.first() else return false
  not first.is_space()
    and not is_invisible(first)
    and not text.chars.any(char => char.is_unsafe_to_print())
}

// Unicode's own list leaves out the blank Braille cell, and the mark left by a pasted object.
pub fn is_invisible(char: Char) -> Bool {
  unicode.is_default_ignorable(char) or char is '\u{2800}' | '\u{fffc}'
}

test is_name {
  "P-101"        => true
  "滅菌器 1号"   => true
  ""             => false
  "\u{3000}"     => false
  "\u{200b}"     => false
  "  - P-101"    => false
  "P-101\nP-102" => false
  "\u{1b}[2J"    => false
}
