import carets { Edit }
import ./pictures { after, editor_of, picture_of }

test "each caret deletes one character, and a selection deletes only itself" {
  expect after("ab| c^d|e\r\n|f", [:delete(:left)]) == "a| c|e|f"
  expect after("a|b c^d|e|\r\nf", [:delete(:right)]) == "a| c|e|f"
}

test "neighboring carets delete one character each, and merge" {
  expect after("ab|c|d|e", [:delete(:left)]) == "a|e"
}

test "carets in one word merge before it's deleted" {
  var editor = editor_of("an ele|pha|nt")
  expect editor.apply(:delete(:word_left)).edits == [Edit { start: 3, end: 9, text: "" }]
  expect picture_of(editor) == "an |nt"
}

test "a caret that deletes over a selection merges with it" {
  var editor = editor_of("a|b^cd\ne|f")
  expect editor.apply(:delete(:line_end)).edits == [Edit { start: 1, end: 6, text: "" }]
  expect picture_of(editor) == "a|f"
}

test "a caret with nothing to delete makes no edit, and survives" {
  var editor = editor_of("|ab|")
  expect editor.apply(:delete(:left)).edits == [Edit { start: 1, end: 2, text: "" }]
  expect picture_of(editor) == "|a|"
}

test "deleting down or up removes the text as far as the caret's column on the next line" {
  var editor = editor_of("a|bc\nde|f\nghi\njkl")
  expect editor.apply(:delete(:down)).edits
    == [Edit { start: 1, end: 5, text: "" }, Edit { start: 6, end: 10, text: "" }]
  expect picture_of(editor) == "a|e|i\njkl"
  expect after("ab|c\ndef\ng|hi", [:delete(:up)]) == "|c\nd|hi"
}

test "Backspace removes one flag at a time, and then one of the Chinese characters before them" {
  var editor = editor_of("{"漢".repeat(12)}🇫🇷🇩🇪|")
  for left in ["{"漢".repeat(12)}🇫🇷|", "{"漢".repeat(12)}|", "{"漢".repeat(11)}|"] {
    editor.apply(:delete(:left))
    expect picture_of(editor) == left
  }
}
