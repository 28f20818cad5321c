// The harms that no command may do, stated with no help from the model.

import carets { Editor, Outcome }
import ./texts { boundaries_of, mark }

pub fn check_rules(before: Str, outcome: Outcome, editor: Editor) {
  var mirror = copy before, is_deleted = List.filled(before.size, false)
  for change in reverse outcome.edits {
    mirror.replace_range(change.start, change.end, change.text)
    for at in change.start..change.end { expect not replace(edit is_deleted[at], true) }
  }

  expect mirror == editor.text

  boundaries = Set.of(boundaries_of(editor.text))
  expect outcome.selections == editor.selections()
  expect outcome.selections.all(each => boundaries.has(each.anchor) and boundaries.has(each.head))

  if before.starts_with(mark) {
    expect editor.text.starts_with(mark) and outcome.edits.all(change => change.start > 0)
  }

  if editor.text.starts_with(mark) { expect outcome.selections.all(each => each.start() > 0) }

  var repasted = copy editor
  copied = repasted.apply(:copy_selected).copied
  repasted.apply(:paste_pieces(copied))
  expect repasted.text == editor.text
}
