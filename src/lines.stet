// Finds lines. A line ends with LF or CR LF, or at the end of the text.

// Returns the start of the line that `at` is in.
pub fn start_of(text: Str, at: Size) -> Size {
  if text.bytes[..at].find_last('\n') is some(feed) { feed + 1 } else { 0 }
}

// Returns the end of the line that `at` is in, before its line break.
pub fn end_of(text: Str, at: Size) -> Size {
  end = at + text.bytes[at..].find_or_end('\n')
  if at < end < text.size and text[end - 1] == '\r' { end - 1 } else { end }
}
