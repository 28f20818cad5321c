import carets { Edit, Editor, InvalidSelections, Selection }
import ./pictures { after, editor_of, picture_of }

test "a keystroke lands at every caret, and replaces what's selected" {
  expect after("a|\n^bb|\n«cc»d", [:insert("é"), :insert("!")]) == "aé!|\né!|\né!|d"
  expect after("", [:insert("a\n")]) == "a\n|"
}

test "the edits are in the old text's offsets, and the selections in the new one's" {
  var editor = editor_of("^one| |two")
  outcome = editor.apply(:insert("xy"))
  expect outcome.edits
    == [Edit { start: 0, end: 3, text: "xy" }, Edit { start: 4, end: 4, text: "xy" }]
  expect outcome.selections == [Selection.caret(2), Selection.caret(5)]
  expect editor.primary() == 1
}

test "selections that touch each get the keystroke, and their carets merge if nothing parts them" {
  expect after("^ab|^ab|", [:insert("x")]) == "x|x|"
  expect after("^ab|^ab|", [:insert("")]) == "|"
}

test "an edit that does nothing isn't reported" {
  var editor = editor_of("a|b^c|")
  expect editor.apply(:insert("")).edits == [Edit { start: 2, end: 3, text: "" }]
}

test "a caret steps out of a character that an edit forms around it" {
  expect after("|\u{301}x", [:insert("e")]) == "e\u{301}|x"
  expect after("\r^a|\nb", [:insert("")]) == "\r\n|b"
}

test "selections that are set overlapping are merged before they're typed over" {
  var editor = Editor("abcdef")
  editor.set_selections([Selection { anchor: 2, head: 5 }, Selection { anchor: 1, head: 3 }])
  editor.apply(:insert("x"))
  expect picture_of(editor) == "ax|f"
}

test "a misplaced selection is refused, and changes nothing" {
  var editor = editor_of("é\r\n|e\u{301}")
  offset = each(1, 3, 5, 8, 1 << 56)
  bad = each(Selection { anchor: offset, head: 0 }, Selection { anchor: 0, head: offset })
  expect editor.set_selections([Selection.caret(0), bad]) fails :misplaced(offset)
  expect picture_of(editor) == "é\r\n|e\u{301}"
}

test "there has to be a primary selection" {
  var editor = Editor("a")
  expect editor.set_selections([]) fails :no_primary
  expect editor.set_selections([Selection.caret(0)], 1) fails :no_primary
}

test "a refusal says why" {
  expect "{InvalidSelections.no_primary}" == "there's no selection at the primary index"
  expect "{InvalidSelections.misplaced(3)}" == "offset 3 is inside a character or outside the text"
}
