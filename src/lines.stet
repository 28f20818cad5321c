// Finds lines. A line ends with LF or CR LF, or at the end of the text.

import ./characters { Direction }

// The offsets of a line's text, without its line break.
pub data Line { start: Size, end: Size }

pub fn around(text: Str, at: Size) -> Line {
  Line { start: start_of(text, at), end: end_of(text, at) }
}

pub fn Line.has(self, at: Size) -> Bool { @start <= at <= @end }

// Returns the line above or below, if there is one.
pub fn Line.neighbor(self, text: Str, direction: Direction) -> Line? {
  edge = if direction == :backward { @start } else { @end }
  line_break = try characters.beside(text, edge, direction)
  around(text, direction.past(edge, line_break))
}

// Returns the start of the line that `at` is in.
pub fn start_of(text: Str, at: Size) -> Size {
  if text.bytes[..at].find_last('\n') is some(feed) { feed + 1 } else { 0 }
}

// Returns the end of the line that `at` is in, before its line break.
pub fn end_of(text: Str, at: Size) -> Size {
  end = at + text.bytes[at..].find_or_end('\n')
  if at < end < text.size and text[end - 1] == '\r' { end - 1 } else { end }
}
