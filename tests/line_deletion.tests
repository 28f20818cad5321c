import carets { Command, Edit }
import ./pictures { after, editor_of, picture_of }

const press = Command.delete_lines
const mark = "\u{feff}"

fn removal(start: Size, end: Size) -> Edit { Edit { start, end, text: "" } }

test "each caret deletes its line, keeps its column and copies nothing" {
  var editor = editor_of("o|ne\ntwo\nsi|x\nten")
  outcome = editor.apply(press)
  expect picture_of(editor) == "t|wo\nte|n" and editor.primary() == 1
  expect outcome.edits == [removal(0, 4), removal(8, 12)] and outcome.copied.is_empty()
}

test "deleting the lines of all matches ends the search" {
  var editor = editor_of("a = 1\n|log(a)\nb = 2\n\tlog(b)\nreturn b\n")
  editor.apply(:add_all_matches)
  editor.apply(press)
  expect picture_of(editor) == "a = 1\nb =| 2\nreturn |b\n" and editor.primary() == 0

  before = copy editor
  editor.apply(:take_back)
  expect editor == before
}

test "a selection deletes every line that it's on, whichever way it faces" {
  expect after("one\nt^wo\nsi|x\nten", [press]) == "one\nte|n"
  expect after("one\nt«wo\nsi»x\nten", [press]) == "one\nt|en"
}

test "a selection isn't on a line if it ends at the very start of it" {
  expect after("one\n^two\n|six\nten", [press]) == "one\n|six\nten"
  expect after("one\n«two\n»six\nten", [press]) == "one\n|six\nten"
  expect after("one^\r\n|two", [press]) == "|two"
  expect after("one\n^two\n|", [press]) == "one\n|"
  expect after("^one\n|^t|wo\nsix", [press]) == "|s|ix"
}

test "if every line goes, one empty line is left" {
  var editor = editor_of("one\ntw|o")
  editor.apply(press)
  expect picture_of(editor) == "on|e"
  editor.apply(press)
  expect picture_of(editor) == "|"
  expect editor.apply(press).edits.is_empty()
  expect picture_of(editor) == "|"
}

test "after a final line break comes an empty last line" {
  expect after("one\ntw|o\n", [press]) == "one\n|"
  expect after("one\ntwo\n|", [press]) == "one\n|two"
}

test "if the last line goes, the one that's now last loses just its line break" {
  expect after("one\r\nt|wo\r\nsi|x", [press]) == "o|n|e"
  expect after("one\r\r\n|two", [press]) == "|one\r"
  expect after("one\n\n|two", [press]) == "one\n|"
  expect after("|one\n\n|two", [press]) == "|"
}

test "a caret stays in its column through several presses" {
  picture = "abcde|f\nx\n\tyz\nabcdef"
  expect after(picture, [press]) == "x|\n\tyz\nabcdef"
  expect after(picture, [press, press]) == "\ty|z\nabcdef"
  expect after(picture, [press, press, :move(:down)]) == "\tyz\nabcde|f"
}

test "a caret goes to the column that it already preferred" {
  expect after("abcd|ef\nx\nabcdef", [:move(:down), press]) == "abcdef\nabcd|ef"
}

test "neighboring lines go in one edit, and their carets pass them all" {
  var editor = editor_of("a|b|c\n|def\nghi\njkl")
  expect editor.apply(press).edits == [removal(0, 8)]
  expect picture_of(editor) == "|g|h|i\njkl" and editor.primary() == 0
}

test "of carets that land on one place, the first keeps its column" {
  expect after("abc|d\nab|cd\nx\nabcd", [press, press]) == "abc|d"
}

test "a byte order mark stays, even if a deleted line brings it to the start" {
  expect after("{mark}a|b\ncd", [press]) == "{mark}c|d"
  expect after("{mark}a|b\ncd", [press, press, press]) == "{mark}|"
  expect after("|ab\n{mark}cd", [press]) == "{mark}|cd"
  expect after("ab\n{mark}c|d", [press]) == "a|b"
}
