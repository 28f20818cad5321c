import carets { Edit, Editor, Selection }
import random
import ./generators { document_of, selections_of }
import ./pictures { after, editor_of, picture_of }
import ./texts { boundaries_of, lines_in, mark }
import ./twins { Twins }

fn removal(start: Size, end: Size) -> Edit { Edit { start, end, text: "" } }

test "each caret deletes its line, keeps its column and copies nothing" {
  var editor = editor_of("o|ne\ntwo\nsi|x\nten")
  outcome = editor.apply(:delete_lines)
  expect picture_of(editor) == "t|wo\nte|n" and editor.primary() == 1
  expect outcome.edits == [removal(0, 4), removal(8, 12)] and outcome.copied.is_empty()
}

test "deleting the lines of all matches ends the search" {
  var editor = editor_of("a = 1\n|log(a)\nb = 2\n\tlog(b)\nreturn b\n")
  editor.apply(:add_all_matches)
  editor.apply(:delete_lines)
  expect picture_of(editor) == "a = 1\nb =| 2\nreturn |b\n" and editor.primary() == 0

  before = copy editor
  editor.apply(:take_back)
  expect editor == before
}

test "a selection deletes every line that it's on, whichever way it faces" {
  expect after("one\nt^wo\nsi|x\nten", [:delete_lines]) == "one\nte|n"
  expect after("one\nt«wo\nsi»x\nten", [:delete_lines]) == "one\nt|en"
}

test "a selection isn't on a line if it ends at the very start of it" {
  expect after("one\n^two\n|six\nten", [:delete_lines]) == "one\n|six\nten"
  expect after("one\n«two\n»six\nten", [:delete_lines]) == "one\n|six\nten"
  expect after("one^\r\n|two", [:delete_lines]) == "|two"
  expect after("one\n^two\n|", [:delete_lines]) == "one\n|"
  expect after("^one\n|^t|wo\nsix", [:delete_lines]) == "|s|ix"
}

test "if every line goes, one empty line is left" {
  var editor = editor_of("one\ntw|o")
  editor.apply(:delete_lines)
  expect picture_of(editor) == "on|e"
  editor.apply(:delete_lines)
  expect picture_of(editor) == "|"
  expect editor.apply(:delete_lines).edits.is_empty()
  expect picture_of(editor) == "|"
}

test "after a final line break comes an empty last line" {
  expect after("one\ntw|o\n", [:delete_lines]) == "one\n|"
  expect after("one\ntwo\n|", [:delete_lines]) == "one\n|two"
}

test "if the last line goes, the one that's now last loses just its line break" {
  expect after("one\r\nt|wo\r\nsi|x", [:delete_lines]) == "o|n|e"
  expect after("one\r\r\n|two", [:delete_lines]) == "|one\r"
  expect after("one\n\n|two", [:delete_lines]) == "one\n|"
  expect after("|one\n\n|two", [:delete_lines]) == "|"
}

test "a caret stays in its column through several presses" {
  picture = "abcde|f\nx\n\tyz\nabcdef"
  expect after(picture, [:delete_lines]) == "x|\n\tyz\nabcdef"
  expect after(picture, [:delete_lines, :delete_lines]) == "\ty|z\nabcdef"
  expect after(picture, [:delete_lines, :delete_lines, :move(:down)]) == "\tyz\nabcde|f"
}

test "a caret goes to the column that it already preferred" {
  expect after("abcd|ef\nx\nabcdef", [:move(:down), :delete_lines]) == "abcdef\nabcd|ef"
}

test "neighboring lines go in one edit, and their carets pass them all" {
  var editor = editor_of("a|b|c\n|def\nghi\njkl")
  expect editor.apply(:delete_lines).edits == [removal(0, 8)]
  expect picture_of(editor) == "|g|h|i\njkl" and editor.primary() == 0
}

test "of carets that land on one place, the first keeps its column" {
  expect after("abc|d\nab|cd\nx\nabcd", [:delete_lines, :delete_lines]) == "abc|d"
}

test "a byte order mark stays, even if a deleted line brings it to the start" {
  expect after("{mark}a|b\ncd", [:delete_lines]) == "{mark}c|d"
  expect after("{mark}a|b\ncd", [:delete_lines, :delete_lines, :delete_lines]) == "{mark}|"
  expect after("|ab\n{mark}cd", [:delete_lines]) == "{mark}|cd"
  expect after("ab\n{mark}c|d", [:delete_lines]) == "a|b"
}

// The harms of deleting lines, stated with no help from the model.
fn check_line_deletion(before: Editor, after: Editor) {
  start = if before.text.starts_with(mark) { mark.size } else { 0 }
  var is_touched = List.filled(before.text.count("\n") + 1, false)
  for each in before.selections() {
    for at in each.start()..max(each.end(), each.start() + 1) {
      is_touched[before.text.bytes[..at].count(byte => byte == '\n')] = true
    }
  }

  var kept = List<Text>()
  for number, line in lines_in(before.text[start..]) {
    if not is_touched[number] { kept.push(line) }
  }

  expect lines_in(after.text[start..]) == if kept.is_empty() { [""] } else { kept }
}

fn delete_lines_of(text: Str, wanted: [Selection], primary: Size) {
  var twins = Twins(text)
  twins.set_selections(wanted, primary)
  for _ in 0..2 {
    before = copy twins.editor
    twins.apply(:delete_lines)
    check_line_deletion(before, twins.editor)
  }
}

test "deleting lines removes those that any selections are on, and keeps the rest" (seed: u64) {
  var rng = random.new(seed)
  text = document_of(edit rng, rng.below(60))
  wanted = selections_of(edit rng, text)
  delete_lines_of(text, wanted, rng.below(wanted.size))
}

test "it does so for every selection and caret in a few short lines" {
  text = each("a\n\nb\r\nc", "\n\r\n\n", "a\r\r\n\nb\r", "{mark}\n{mark}a\n{mark}")
  boundaries = boundaries_of(text)
  for anchor in boundaries {
    for head in boundaries {
      for other in boundaries {
        delete_lines_of(text, [Selection { anchor, head }, Selection.caret(other)], 0)
      }
    }
  }
}
