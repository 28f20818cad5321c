import carets { Edit, Selection }
import ./pictures { after, editor_of, picture_of }

test "a keystroke lands at every caret, and replaces what's selected" {
  expect after("a|\n^bb|\n«cc»d", [:insert("é"), :insert("!")]) == "aé!|\né!|\né!|d"
  expect after("", [:insert("a\n")]) == "a\n|"
}

test "the edits are in the old text's offsets, and the selections in the new one's" {
  var editor = editor_of("^one| |two")
  outcome = editor.apply(:insert("xy"))
  expect outcome.edits
    == [Edit { start: 0, end: 3, text: "xy" }, Edit { start: 4, end: 4, text: "xy" }]
  expect outcome.selections == [Selection.caret(2), Selection.caret(5)]
  expect editor.primary() == 1
}

test "selections that touch each get the keystroke, and their carets merge if nothing parts them" {
  expect after("^ab|^ab|", [:insert("x")]) == "x|x|"
  expect after("^ab|^ab|", [:insert("")]) == "|"
}

test "an edit that does nothing isn't reported" {
  var editor = editor_of("a|b^c|")
  expect editor.apply(:insert("")).edits == [Edit { start: 2, end: 3, text: "" }]
}

test "a caret steps out of a character that an edit forms around it" {
  expect after("|\u{301}x", [:insert("e")]) == "e\u{301}|x"
  expect after("\r^a|\nb", [:insert("")]) == "\r\n|b"
}
