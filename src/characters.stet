// Steps over the characters that a person sees. A letter with its accents is one character, and so
// is a joined emoji, a flag or a CR LF. A boundary is an offset between two characters. A byte
// order mark that starts the text isn't one of its characters, so the first boundary is after that.
//
// These functions all start from a known boundary, so that a long run of flags or the like doesn't
// take quadratic time. chains.stet says how going left avoids that.

import unicode
import ./chains

pub type Direction = backward | forward

// The size of the byte order mark that starts the text, or 0 if none does.
pub spec fn mark_size(text: [u8]) -> Size {
  if text.size >= 3 and text[0] == 0xef and text[1] == 0xbb and text[2] == 0xbf { 3 } else { 0 }
}

// What the proofs know of a boundary: it's in the text, isn't before its byte order mark, and cuts
// neither a code point nor a CR LF.
pub spec fn is_stop(text: [u8], at: Int) -> Bool {
  opaque

  claim if result { mark_size(text) <= at }

  mark_size(text) <= at
    and text.is_boundary(at)
    and not (0 < at < text.size and text[at - 1] == '\r' and text[at] == '\n')
}

// An end of the text is sure to be a boundary, and so is a place between printable ASCII
// characters.
pub spec fn is_plain_boundary(text: [u8], at: Int) -> Bool {
  at == mark_size(text)
    or at == text.size
    or (0 < at < text.size and 32 <= text[at - 1] < 127 and 32 <= text[at] < 127)
}

// Says that the bytes from `start` up to `end` are one LF or CR LF.
pub spec fn is_line_break(text: [u8], start: Int, end: Int) -> Bool {
  0 <= start < end <= text.size
    and text[end - 1] == '\n'
    and (end == start + 1 or (end == start + 2 and text[start] == '\r'))
}

pub spec fn is_within_line(text: [u8], start: Int, end: Int) -> Bool {
  0 <= start <= end <= text.size and every at in start..end { text[at] != '\n' }
}

// Says that the bytes are either one line break, or some of one line.
spec fn is_piece(text: [u8], start: Int, end: Int) -> Bool {
  start < end
    and is_stop(text, start)
    and is_stop(text, end)
    and (is_line_break(text, start, end) or is_within_line(text, start, end))
}

// Says that one character lies between the two offsets, or that there's none left to pass.
pub spec fn is_step(text: Str, from: Size, direction: Direction, to: Size) -> Bool {
  opaque
  first = mark_size(text)
  is_stop(text, from) and match direction {
    :backward if from == first => to == first
    :backward => first <= to and chains.is_start_before(text[first..], from - first, to - first)
    :forward => to == from + (unicode.graphemes(text[from..]).first()?.size else 0)
  }
}

// Says that a step in this direction gets somewhere if it can, and that it either stays in its line
// or passes just one line break.
pub spec fn is_short_step(text: Str, from: Size, direction: Direction, to: Size) -> Bool {
  (start, end) = if direction == :backward { (to, from) } else { (from, to) }
  if from == edge_of(text, direction) { to == from } else { is_piece(text, start, end) }
}

// Returns the offset on the other side of a character that's beside `at`.
pub fn Direction.past(self, at: Size, character: Str) -> Size {
  match self {
    :backward => at - character.size
    :forward => at + character.size
  }
}

// Returns the character on one side of the boundary `at`, or none at that end of the text.
pub fn beside(text: Str, at: Size, direction: Direction) -> Str? {
  proved require is_stop(text, at)

  claim if result is some(character) { is_step(text, at, direction, direction.past(at, character)) }
  claim (result is none) == (at == edge_of(text, direction))
  claim if result is some(character) {
    (start, end) = if direction == :backward {
      (at - character.size, at)
    } else {
      (at, at + character.size)
    }

    is_piece(text, start, end) and character.bytes == text.bytes[start..end]
  }

  character = match direction {
    :backward => {
      first = first_boundary(text)
      if at == first { return none }
      text[first + chains.start_before(text[first..], at - first)..at]
    }
    :forward => try unicode.graphemes(text[at..]).first()
  }

  if character.size > 1 and character != "\r\n" and character.has('\n') { misread_line_break() }
  if cuts_line_break(text, direction.past(at, character)) { misread_line_break() }
  character
}

const byte_order_mark = "\u{feff}"

// Returns where the text starts, which is after its byte order mark if it has one.
pub fn first_boundary(text: Str) -> Size {
  claim result == mark_size(text) and is_stop(text, result)

  if text.starts_with(byte_order_mark) { byte_order_mark.size } else { 0 }
}

pub fn edge_of(text: Str, direction: Direction) -> Size {
  if direction == :backward { first_boundary(text) } else { text.size }
}

fn cuts_line_break(text: Str, at: Size) -> Bool {
  0 < at < text.size and text[at - 1] == '\r' and text[at] == '\n'
}

// Unicode's rules make each line break a character of its own, and the proofs rely on that. The
// unicode package doesn't claim it, so its answers are checked.
pub fn misread_line_break() -> never { panic("a line break is a character of its own") }

// Moves past one character, if there is one.
pub fn step(text: Str, from: Size, direction: Direction) -> Size {
  proved require is_stop(text, from)

  claim is_stop(text, result)
  claim is_step(text, from, direction, result) and is_short_step(text, from, direction, result)

  direction.past(from, beside(text, from, direction) else return from)
}

// Says that `rounded` is `at`, or else the end of a character that `at` is inside, or of the byte
// order mark that it's before.
pub spec fn rounds_to(text: Str, at: Int, rounded: Size) -> Bool {
  opaque
  rounded == at or (at < rounded and rounded == mark_size(text)) or any start: Size {
    start < at < rounded and is_step(text, start, :forward, rounded)
  }
}

// Returns the first boundary that's at or after both `at` and `known`, which has to be a boundary.
pub fn round_up(text: Str, known: Size, at: Size) -> Size {
  require at <= text.size
  proved require is_stop(text, known)

  claim is_stop(text, result) and known <= result and at <= result
  claim if known <= at and is_plain_boundary(text, at) { result == at }
  claim if at <= known { result == known } else { rounds_to(text, at, result) }

  if at <= known { return known }
  var boundary: Size = known + unicode.grapheme_start(text[known..], at - known)
  if cuts_line_break(text, boundary) { misread_line_break() }
  while boundary < at {
    decreases text.size - boundary

    boundary = step(text, boundary, :forward)
  }

  boundary
}

// Returns the lowest of the offsets that isn't a boundary.
pub fn find_misplaced(text: Str, offsets: [Size]) -> Size? {
  claim if result is none {
    every offset in offsets { is_stop(text, offset) }
  }

  claim if result is some(offset) { offsets.has(offset) and not is_plain_boundary(text, offset) }

  var known = first_boundary(text)
  sorted = offsets.sorted()
  for index, offset in sorted {
    invariant is_stop(text, known)
      and known == if index == 0 { mark_size(text) } else { sorted[index - 1] }

    // The prover can find this by itself, but only in a long search.
    invariant every done in 0..index { is_stop(text, sorted[done]) }

    if offset > text.size or round_up(text, known, offset) != offset { return offset }
    known = offset
  }

  none
}
