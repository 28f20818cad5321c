import carets { Edit }
import ./pictures { after, editor_of, picture_of }

test "a paste with one line for each caret is dealt out in order" {
  pasted = each("1\n\n3", "1\n\n3\n", "1\r\n\r\n3\r\n")
  expect after("a|\n«b»\nc|", [:paste(pasted)]) == "a1|\n|\nc3|"
}

test "lines are dealt in the text's order, however the carets were added" {
  expect after("a\nb|", [:add_above, :paste("1\n2")]) == "a1|\nb2|"
}

test "any other paste goes whole to each caret" {
  pasted = each("", "1", "1\n2", "1\n2\n", "1\n2\n3\n\n", "1\n2\n3\n4", "1\r2\r3")
  expect after("a|b|c|", [:paste(pasted)]) == "a{pasted}|b{pasted}|c{pasted}|"
}

test "a single caret gets a line with its line break" {
  expect after("a|b", [:paste("1\n")]) == "a1\n|b"
}

test "typed lines are never dealt out" { expect after("a|b|", [:insert("1\n2")]) == "a1\n2|b1\n2|" }

test "a copy returns each selection's text, and changes nothing" {
  var editor = editor_of("^ab| | «c\nd»")
  outcome = editor.apply(:copy_selected)
  expect outcome.copied == ["ab", "", "c\nd"] and outcome.edits.is_empty()
  expect outcome.clipboard_text() == "ab\n\nc\nd"
  expect picture_of(editor) == "^ab| | «c\nd»"
}

test "a single selection goes to the clipboard as it is" {
  piece = each("a", "a\n", "a\r", "a\nb")
  var editor = editor_of("^{piece}|")
  expect editor.apply(:copy_selected).clipboard_text() == piece
}

test "a cut deletes only what's selected" {
  var editor = editor_of("^ab| x|")
  outcome = editor.apply(:cut_selected)
  expect outcome.copied == ["ab", ""] and outcome.edits == [Edit { start: 0, end: 2, text: "" }]
  expect picture_of(editor) == "| x|"
}

test "there's nothing for the clipboard unless text was copied" {
  var carets_only = editor_of("a|b|"), selected = editor_of("^ab|")
  expect carets_only.apply(:copy_selected).clipboard_text() is none
  expect selected.apply(:insert("x")).clipboard_text() is none
}

test "pasting what was cut puts each piece back" {
  first = each("", "a", "\u{feff}a", "a\r")
  last = each("", "b", "b\r")
  var editor = editor_of("^{first}|-^mid|-^{last}|")
  text = editor.apply(:cut_selected).clipboard_text() else panic("mid was cut")
  editor.apply(:paste(text))
  expect picture_of(editor) == "{first}|-mid|-{last}|"
}
