// Deals a paste out to the carets, and writes copied text so that it's dealt out the same way.

// Returns what each caret gets. A single caret gets the whole paste, with its line break.
pub fn deal(pasted: Str, carets: Size) -> List<Str> {
  claim result.size == carets
  claim if carets > 1 and pasted.bytes.line_list().size == carets {
    every index, piece in result { piece.bytes == pasted.bytes.line_list()[index] }
  } else {
    every piece in result { piece == pasted }
  }

  // Str.lines would drop a byte order mark.
  lines = pasted.bytes.lines()
  if carets <= 1 or lines.size != carets { return List.filled(carets, pasted) }
  proof lines_are_utf8(pasted.bytes)
  lines.map(line => line.utf8() else panic("text that's cut at line breaks is still UTF-8"))
}

proof fn lines_are_utf8(bytes: [u8]) {
  require is_utf8(bytes)
  claim every line in bytes.line_list() { is_utf8(line) }

  feed = bytes.find_or_end('\n')
  if feed < bytes.size { lines_are_utf8(bytes[feed + 1..]) }
}

// Says that each piece is one or more lines, each with its line break.
pub spec fn are_whole_lines(pieces: [Text]) -> Bool {
  every piece in pieces { piece.size > 0 and piece[piece.size - 1] == '\n' }
}

// The pieces one after another, with nothing between them.
pub spec fn end_to_end(pieces: [Text]) -> [u8] { pieces.flat_map(piece => piece.bytes) }

// Starts each piece on a line of its own, or returns none if no piece has any text.
pub fn text_of(pieces: [Text]) -> Text? {
  claim if are_whole_lines(pieces) { (result else "").bytes == end_to_end(pieces) }

  if pieces.all(piece => piece.is_empty()) { return none }
  if pieces is [only] { return only }
  var joined = ""
  for index, piece in pieces {
    joined.add(piece)
    if piece.ends_with("\n") { continue }

    // An empty last line only counts if it has a line break.
    if index == pieces.size - 1 and not piece.is_empty() { break }

    // With a bare LF, a piece's own CR would be read as part of the line break.
    joined.add(if piece.ends_with("\r") { "\r\n" } else { "\n" })
  }

  joined
}
