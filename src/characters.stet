// Steps over the characters that a person sees. A letter with its accents is one character, and so
// is a joined emoji, a flag or a CR LF. A boundary is an offset between two characters.
//
// Flags are pairs of letters, so finding where one starts means counting back through its whole run
// of flags. These functions start from a known boundary, so that a long run doesn't take quadratic
// time.

import unicode

pub type Direction = backward | forward

// Returns the offset on the other side of a character that's beside `at`.
pub fn Direction.past(self, at: Size, character: Str) -> Size {
  match self {
    :backward => at - character.size
    :forward => at + character.size
  }
}

// Returns the character on one side of the boundary `at`, or none at that end of the text.
pub fn beside(text: Str, at: Size, direction: Direction) -> Str? {
  match direction {
    :backward if at == 0 => none
    :backward if is_amid_flags(text, at) => text[at - 2 * flag_letter_size..at]
    :backward => text[unicode.grapheme_start(text, at - 1)..at]
    :forward => unicode.graphemes(text[at..]).first()
  }
}

const flag_letter_size = 4

// A boundary with three flag letters before it and one after has a whole flag on its left.
fn is_amid_flags(text: Str, at: Size) -> Bool {
  window = text.slice(at - 3 * flag_letter_size, at + flag_letter_size) else return false
  for c in window.chars {
    if c is not '\u{1f1e6}'..='\u{1f1ff}' { return false }
  }

  true
}

// Moves past one character, if there is one.
pub fn step(text: Str, from: Size, direction: Direction) -> Size {
  direction.past(from, beside(text, from, direction) else return from)
}

// Returns the first boundary that's at or after both `at` and `known`, which has to be a boundary.
pub fn round_up(text: Str, known: Size, at: Size) -> Size {
  require at <= text.size

  if at <= known { return known }
  start = known + unicode.grapheme_start(text[known..], at - known)
  if start == at { at } else { step(text, start, :forward) }
}

// Returns the lowest of the offsets that isn't a boundary.
pub fn find_misplaced(text: Str, offsets: [Size]) -> Size? {
  var known: Size = 0
  for offset in offsets.sorted() {
    if offset > text.size or round_up(text, known, offset) != offset { return offset }
    known = offset
  }

  none
}
