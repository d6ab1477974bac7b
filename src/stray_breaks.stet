// Finds a character at which some editors end a line, but `lines` doesn't. A comment would run on
// past it, and hide a declaration that the file's author can see.

pub table StrayBreak  | message: LogLine {
  bare_return         | "a carriage return has to be directly followed by a line feed"
  vertical_tab        | "U+000B isn't allowed, since some editors end a line there"
  form_feed           | "U+000C isn't allowed, since some editors end a line there"
  next_line           | "U+0085 isn't allowed, since some editors end a line there"
  line_separator      | "U+2028 isn't allowed, since some editors end a line there"
  paragraph_separator | "U+2029 isn't allowed, since some editors end a line there"
}

spec fn is_at(text: [u8], at: Int, stray: StrayBreak) -> Bool {
  0 <= at < text.size and match stray {
    :bare_return => text[at..].starts_with("\r") and not text[at..].starts_with("\r\n")
    :vertical_tab => text[at..].starts_with("\u{b}")
    :form_feed => text[at..].starts_with("\u{c}")
    :next_line => text[at..].starts_with("\u{85}")
    :line_separator => text[at..].starts_with("\u{2028}")
    :paragraph_separator => text[at..].starts_with("\u{2029}")
  }
}

spec fn has_none_before(text: [u8], end: Int) -> Bool {
  every at in 0..end {
    every stray: StrayBreak { not is_at(text, at, stray) }
  }
}

pub spec fn has_none(text: [u8]) -> Bool { has_none_before(text, text.size) }

// It's the text's first stray break, and it's in this line, counted by line feeds.
pub spec fn is_first(text: [u8], line_number: Int, stray: StrayBreak) -> Bool {
  any at in 0..text.size {
    is_at(text, at, stray)
      and has_none_before(text, at)
      and line_number == text[..at].count(each => each == '\n') + 1
  }
}

// Returns the first stray break, after the number of its line.
pub fn find(text: [u8]) -> (Int, StrayBreak)? {
  claim match result {
    some((line_number, stray)) => is_first(text, line_number, stray)
    none => has_none(text)
  }

  for at in 0..text.size {
    if starting_at(text, at) is some(stray) {
      return (text[..at].count(each => each == '\n') + 1, stray)
    }
  }

  none
}

// The patterns are UTF-8, in which one character's bytes are never found inside others'.
fn starting_at(text: [u8], at: Size) -> StrayBreak? {
  claim every stray: StrayBreak { (result == stray) == is_at(text, at, stray) }

  match text[at..] {
    ['\r', '\n', ..] => none
    ['\r', ..] => :bare_return
    [0x0b, ..] => :vertical_tab
    [0x0c, ..] => :form_feed
    [0xc2, 0x85, ..] => :next_line
    [0xe2, 0x80, 0xa8, ..] => :line_separator
    [0xe2, 0x80, 0xa9, ..] => :paragraph_separator
    else => none
  }
}
