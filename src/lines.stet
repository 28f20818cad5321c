// Finds lines. A line ends with LF or CR LF, or at the end of the text.

import ./characters { Direction, first_boundary, is_line_break, is_stop, is_within_line, mark_size }

// The offsets of a line's text, without its line break or the text's byte order mark.
pub data Line { start: Size, end: Size }

pub spec fn is_start(text: [u8], at: Size) -> Bool {
  is_stop(text, at) and (at == mark_size(text) or is_line_break(text, at - 1, at))
}

pub spec fn is_end(text: [u8], at: Size) -> Bool {
  is_stop(text, at)
    and (at == text.size or is_line_break(text, at, at + 1) or is_line_break(text, at, at + 2))
}

// Says that this is one whole line of the text.
pub spec fn Line.is_in(self, text: [u8]) -> Bool {
  is_start(text, @start) and is_within_line(text, @start, @end) and is_end(text, @end)
}

// Says that `lower` is on the line after the one that `upper` is on.
pub spec fn are_neighbors(text: [u8], upper: Size, lower: Size) -> Bool {
  any feed in upper..lower {
    is_within_line(text, upper, feed)
      and is_line_break(text, feed, feed + 1)
      and is_within_line(text, feed + 1, lower)
  }
}

pub fn around(text: Str, at: Size) -> Line {
  proved require is_stop(text, at)

  claim result.is_in(text) and result.has(at)

  Line { start: start_of(text, at), end: end_of(text, at) }
}

// Returns the line with this number, counted from 0, or else the first or last line.
pub fn nearest(text: Str, number: Int) -> Line {
  claim result.is_in(text)

  var start = first_boundary(text)
  for _ in 0..number {
    feed = text.bytes[start..].find('\n') else break
    start += feed + 1
  }

  around(text, start)
}

// Returns the lines from the nearest to `top` through the nearest to `bottom`.
pub fn between(text: Str, top: Int, bottom: Int) -> List<Line> {
  claim result.size > 0 and every line in result { line.is_in(text) }

  var line = nearest(text, top), found: List<Line> = [line]
  for _ in max(top, 0)..bottom {
    line = line.neighbor(text, :forward) else break
    found.push(line)
  }

  found
}

pub fn Line.has(self, at: Size) -> Bool { @start <= at <= @end }

pub spec fn Line.has_neighbor(self, text: [u8], direction: Direction, neighbor: Line?) -> Bool {
  match (neighbor, direction) {
    (none, :backward) => @start == mark_size(text)
    (none, :forward) => @end == text.size
    (some(line), :backward) => line.is_in(text) and is_line_break(text, line.end, @start)
    (some(line), :forward) => line.is_in(text) and is_line_break(text, @end, line.start)
  }
}

// Returns the line above or below, if there is one.
pub fn Line.neighbor(self, text: Str, direction: Direction) -> Line? {
  proved require @is_in(text)

  claim @has_neighbor(text, direction, result)

  edge = if direction == :backward { @start } else { @end }
  line_break = try characters.beside(text, edge, direction)
  around(text, direction.past(edge, line_break))
}

// Returns the start of the line that `at` is in.
pub fn start_of(text: Str, at: Size) -> Size {
  proved require is_stop(text, at)

  claim is_start(text, result) and is_within_line(text, result, at)

  if text.bytes[..at].find_last('\n') is some(feed) { feed + 1 } else { first_boundary(text) }
}

// Returns the end of the line that `at` is in, before its line break.
pub fn end_of(text: Str, at: Size) -> Size {
  proved require is_stop(text, at)

  claim is_end(text, result) and is_within_line(text, at, result)

  end = at + text.bytes[at..].find_or_end('\n')
  if at < end < text.size and text[end - 1] == '\r' { end - 1 } else { end }
}
