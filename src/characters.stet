// Steps over the characters that a person sees. A letter with its accents is one character, and so
// is a joined emoji, a flag or a CR LF. A boundary is an offset between two characters.

import unicode

pub fn is_boundary(text: Str, at: Int) -> Bool { unicode.grapheme_start(text, at) == at }

// Returns the end of the character that starts at the boundary `at`, or `at` if there's none.
pub fn next_boundary(text: Str, at: Size) -> Size {
  character = unicode.graphemes(text[at..]).first() else return at
  at + character.size
}

// Returns `at` if it's a boundary, and otherwise the end of the character that it's in.
pub fn round_up(text: Str, at: Size) -> Size {
  start = unicode.grapheme_start(text, at)
  if start == at { at } else { next_boundary(text, start) }
}
