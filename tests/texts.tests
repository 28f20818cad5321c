// Reads a text plainly, with no help from the package or the model.

import unicode

// A byte order mark.
pub const mark = "\u{feff}"

pub fn boundaries_of(text: Str) -> List<Size> {
  var boundaries: List<Size> = [0]
  for character in unicode.graphemes(text) {
    boundaries.push(boundaries[boundaries.size - 1] + character.size)
  }

  boundaries
}

pub fn lines_in(text: Str) -> List<Text> {
  text.replace("\r\n", "\n").split('\n').map(line => copy line)
}
