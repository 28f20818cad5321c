// Turns selections into edits, and applies those to the text in one pass.

import ./characters
import ./selections { Selection, SelectionSet }

// Replaces the bytes from `start` up to `end` with `text`. The offsets of all of a command's edits
// are in the text as it was before that command, so apply them from the last to the first.
pub data Edit { start: Size, end: Size, text: Text }

// Replaces each selection with its piece, and leaves a caret after each piece.
pub fn replace_selections(
  edit text: Text,
  edit selections: SelectionSet,
  pieces: [Str],
) -> List<Edit> {
  require pieces.size == selections.items.size

  var edits = List.filled_by(pieces.size, index => {
    selection = selections.items[index]
    Edit { start: selection.start(), end: selection.end(), text: pieces[index] }
  })

  ends = splice(edit text, edits)

  // An edit can join characters, as when a letter is typed before an accent.
  carets = ends.map(end => Selection.caret(characters.round_up(text, end)))
  selections = SelectionSet(carets, selections.primary)
  edits.retain(change => change.start < change.end or not change.text.is_empty())
  edits
}

// Applies the edits, and returns the offset at which each one's text ends afterward.
fn splice(edit text: Text, edits: [Edit]) -> List<Size> {
  var spliced = "", ends = List<Size>(), copied_to: Size = 0
  spliced.reserve(text.size + edits.sum(change => change.text.size))
  for change in edits {
    spliced.add(text[copied_to..change.start])
    spliced.add(change.text)
    ends.push(spliced.size)
    copied_to = change.end
  }

  spliced.add(text[copied_to..])
  text = spliced
  ends
}
