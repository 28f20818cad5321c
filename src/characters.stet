// Steps over the characters that a person sees. A letter with its accents is one character, and so
// is a joined emoji, a flag or a CR LF. A boundary is an offset between two characters.

import unicode

pub type Direction = backward | forward

// Returns the offset on the other side of a character that's beside `at`.
pub fn Direction.past(self, at: Size, character: Str) -> Size {
  match self {
    :backward => at - character.size
    :forward => at + character.size
  }
}

pub fn is_boundary(text: Str, at: Int) -> Bool { unicode.grapheme_start(text, at) == at }

// Returns the character on one side of the boundary `at`, or none at that end of the text.
pub fn beside(text: Str, at: Size, direction: Direction) -> Str? {
  match direction {
    :backward => if at == 0 { none } else { text[unicode.grapheme_start(text, at - 1)..at] }
    :forward => unicode.graphemes(text[at..]).first()
  }
}

// Moves past one character, if there is one.
pub fn step(text: Str, from: Size, direction: Direction) -> Size {
  direction.past(from, beside(text, from, direction) else return from)
}

// Returns `at` if it's a boundary, and otherwise the end of the character that it's in.
pub fn round_up(text: Str, at: Size) -> Size {
  start = unicode.grapheme_start(text, at)
  if start == at { at } else { step(text, start, :forward) }
}
