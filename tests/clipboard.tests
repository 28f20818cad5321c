import carets { Edit, Outcome }
import random
import ./generators { text_of }
import ./pictures { after, editor_of, picture_of, press }
import ./texts { lines_in }

test "a paste with one line for each caret is dealt out in order" {
  pasted = each("1\n\n3", "1\n\n3\n", "1\r\n\r\n3\r\n")
  expect after("a|\n«b»\nc|", [:paste(pasted)]) == "a1|\n|\nc3|"
}

test "lines are dealt in the text's order, however the carets were added" {
  expect after("a\nb|", [:add_above, :paste("1\n2")]) == "a1|\nb2|"
}

test "any other paste goes whole to each caret" {
  pasted = each("", "1", "1\n2", "1\n2\n", "1\n2\n3\n\n", "1\n2\n3\n4", "1\r2\r3")
  expect after("a|b|c|", [:paste(pasted)]) == "a{pasted}|b{pasted}|c{pasted}|"
}

test "a single caret gets a line with its line break" {
  expect after("a|b", [:paste("1\n")]) == "a1\n|b"
}

test "typed lines are never dealt out" { expect after("a|b|", [:insert("1\n2")]) == "a1\n2|b1\n2|" }

test "a copy returns each selection's text, and changes nothing" {
  var editor = editor_of("^ab| | «c\nd»")
  outcome = editor.apply(:copy_selected)
  expect outcome.copied == ["ab", "", "c\nd"] and outcome.edits.is_empty()
  expect outcome.clipboard_text() == "ab\n\nc\nd"
  expect picture_of(editor) == "^ab| | «c\nd»"
}

test "a single selection goes to the clipboard as it is" {
  piece = each("a", "a\n", "a\r", "a\nb")
  var editor = editor_of("^{piece}|")
  expect editor.apply(:copy_selected).clipboard_text() == piece
}

test "a cut deletes only what's selected" {
  var editor = editor_of("^ab| x|")
  outcome = editor.apply(:cut_selected)
  expect outcome.copied == ["ab", ""] and outcome.edits == [Edit { start: 0, end: 2, text: "" }]
  expect picture_of(editor) == "| x|"
}

test "there's nothing for the clipboard unless text was copied" {
  var carets_only = editor_of("a|b|"), selected = editor_of("^ab|")
  expect carets_only.apply(:copy_selected).clipboard_text() is none
  expect selected.apply(:insert("x")).clipboard_text() is none
}

test "pasting what was cut puts each piece back" {
  lead = each("", "-")  // A byte order mark is only cut if it doesn't start the text.
  first = each("", "a", "\u{feff}a", "a\r")
  last = each("", "b", "b\r")
  var editor = editor_of("{lead}^{first}|-^mid|-^{last}|")
  text = editor.apply(:cut_selected).clipboard_text() else panic("mid was cut")
  editor.apply(:paste(text))
  expect picture_of(editor) == "{lead}{first}|-mid|-{last}|"
}

fn cut_and_pasted(picture: Str) -> Text {
  var editor = editor_of(picture)
  copied = editor.apply(:cut_selected).copied
  editor.apply(:paste_pieces(copied))
  picture_of(editor)
}

test "pasting the pieces that were cut puts each back, with its line breaks" {
  expect cut_and_pasted("x^a| y^b\n|c") == "xa| yb\n|c"
  expect cut_and_pasted("^a\n|-\n^b\n|-") == "a\n|-\nb\n|-"

  first = each("", "a", "\n", "a\r\n", "a\r", "a\nb")
  last = each("", "\n\n", "b\r\n", "\u{feff}b")
  expect cut_and_pasted("^{first}|-«{last}»") == "{first}|-{last}|"
}

test "pieces are edits like any other paste's, and an empty one deletes its selection" {
  var editor = editor_of("^a|-|-|")
  expect editor.apply(:paste_pieces(["", "", "b\n"])).edits
    == [Edit { start: 0, end: 1, text: "" }, Edit { start: 3, end: 3, text: "b\n" }]
  expect picture_of(editor) == "|-|-b\n|" and editor.primary() == 2
}

test "any other number of pieces is a paste of their clipboard text" {
  expect after("|1\n|2\n|3", [:paste_pieces(["a", "b"])]) == "a\nb|1\na\nb|2\na\nb|3"
  expect after("|1\n|2\n|3", [:paste_pieces(["a\nb", "c"])]) == "a|1\nb|2\nc|3"
  expect after("|1", [:paste_pieces(["a", ""])]) == "a\n\n|1"
}

test "pieces with no clipboard text are an empty paste" {
  expect after("^a|-|", [:paste_pieces(List.filled(each(0, 1, 3), ""))]) == "|-|"
}

test "selections that touch leave one caret when they're cut, which gets a line for each" {
  expect cut_and_pasted("^a|^b|") == "a\nb|"
}

test "whole lines that are cut and pasted elsewhere gain no blank lines" {
  var editor = editor_of("|one\ntwo\nsix\nten")
  editor.apply(:add_below)
  editor.apply(:extend(:down))
  cut = editor.apply(:cut_selected)
  expect picture_of(editor) == "|six\nten" and cut.clipboard_text() == "one\ntwo\n"

  editor.apply(:move(:down))
  editor.apply(each(:paste_pieces(cut.copied), :paste("one\ntwo\n")))
  expect picture_of(editor) == "six\none\ntwo\n|ten"
}

fn clipboard_text_of(copied: List<Text>) -> Text? {
  Outcome { edits: [], selections: [], copied }.clipboard_text()
}

test "a piece that ends with a line break gets no other after it" {
  expect clipboard_text_of(["a\r\n", "b\r\n"]) == "a\r\nb\r\n"
  expect clipboard_text_of(["a\n", "b"]) == "a\nb"
  expect clipboard_text_of(["a\n\n", "b"]) == "a\n\nb"
  expect clipboard_text_of(["a\n", ""]) == "a\n\n"
}

test "whole lines go one to each caret, or else all of them to each" {
  expect after("|1\n|2", [:paste_pieces(["a\n", "b\n"])]) == "a\n|1\nb\n|2"
  expect after("|1\n|2\n|3", [:paste_pieces(["a\n", "b\n"])]) == "a\nb\n|1\na\nb\n|2\na\nb\n|3"
}

// Pieces may be empty, or hold any number of line breaks, with or without one at the end.
test "the clipboard text has each piece's lines, and no others" (seed: u64) {
  var rng = random.new(seed)
  copied = List.filled_by(2 + rng.below(4), _ => text_of(edit rng, rng.below(4)))
  text = clipboard_text_of(copied)
  expect (text is none) == copied.all(piece => piece.is_empty())
  if text is some(joined) {
    expect pasted_lines_in(joined) == copied.flat_map(piece => pasted_lines_in(piece))
  }
}

// A final line break doesn't start another line, but an empty text is one.
fn pasted_lines_in(text: Str) -> List<Text> {
  var lines = lines_in(text)
  if text.ends_with("\n") { lines.pop() }
  lines
}

test "the first example in README.md" {
  var editor = editor_of("red\ngreen\nblue")
  press(edit editor, [:add_below, :add_below, :paste("1\n2\n3")])
  expect editor.apply(:insert(". ")).edits.size == 3 and editor.text == "1. red\n2. green\n3. blue"
  editor.apply(:extend(:word_right))
  expect editor.apply(:copy_selected).copied == ["red", "green", "blue"]
}
