// Searches: whole words, all matches, drops, skips and taking back, and what ends a search.

import carets { Command, Editor, Point, Region, Selection }
import random
import ./generators {
  command_of, document_of, document_with_invisibles, repetitive_document_of, search_command_of,
  selections_of,
}
import ./pictures { after, after_with_primary, editor_of, picture_of, press }
import ./twins { Twins }

const next = Command.add_next_match
const all = Command.add_all_matches
const skip = Command.skip_match
const back = Command.take_back

fn drop(line: Int, column: Int) -> Command { :drop(Point { line, column }) }

test "from a caret, a search takes only whole words, even after a copy" {
  var editor = editor_of("i|d valid id_2 (id) idé")
  expect press(edit editor, [next, :copy_selected, next, next]).0 == "^id| valid id_2 (^id|) idé"
  expect press(edit editor, [:insert("key")]).0 == "key| valid id_2 (key|) idé"
}

test "a whole word may be beside a mark, a line break or an end of the text" {
  expect after("\u{feff}id\r\n|id\nid", [next, next, next]) == "\u{feff}^id|\r\n^id|\n^id|"
}

test "extending ends the search for whole words" {
  expect after("|id valid id", [next, :extend(:left), :extend(:right), next]) == "^id| val^id| id"
}

test "a command ends the search even if it changes nothing" {
  line = Region.range(Point { line: 0, column: 0 }, Point { line: 0, column: 2 })
  command = each(Command.keep_primary, :add_above, :add_below, :select(line), :add(line))
  expect after("|id valid id", [next, command, next]) == "^id| val^id| id"
}

test "setting the selections ends the search, unless it's refused" {
  var editor = editor_of("|id valid id")
  editor.apply(next)

  var reset = copy editor
  reset.set_selections(editor.selections())
  reset.apply(next)
  expect picture_of(reset) == "^id| val^id| id"

  expect editor.set_selections([Selection.caret(99)]) fails :misplaced(99)
  expect editor.set_selections([]) fails :no_primary
  editor.apply(next)
  expect picture_of(editor) == "^id| valid ^id|"
}

test "all matches keeps the primary selection" {
  expect after_with_primary("n + len(|n)\n\tn2 = n", [all]) == ("^n| + len(^n|)\n\tn2 = ^n|", 1)
  expect after_with_primary("aaa^aa|aa", [all]) == ("^aa|a^aa|^aa|", 1)
  expect after_with_primary("a|b ab «ab» ab", [all]) == ("^ab| ^ab| «ab» ^ab|", 2)
}

test "all matches only selects words if the primary caret has none" {
  expect after_with_primary("|a a + | a", [all]) == ("^a| a + | a", 1)
}

test "a dropped match stays out of the search" {
  var editor = editor_of("|id = 1\n\t// id\nf(id)")
  expect press(edit editor, [all, drop(1, 8), all]) == ("^id| = 1\n\t// id\nf(^id|)", 0)
  expect press(edit editor, [:insert("n")]) == ("n| = 1\n\t// id\nf(n|)", 0)
  expect press(edit editor, [back]) == ("n| = 1\n\t// id\nf(n|)", 0)
}

test "a drop takes the later of two that touch, but never the only selection" {
  expect after_with_primary("^ab|^ab|", [drop(0, 2)]) == ("^ab|ab", 0)
  expect after_with_primary("^ab|^ab|", [drop(0, 2), drop(0, 1)]) == ("^ab|ab", 0)
  expect after_with_primary("^ab| ab", [drop(0, 1), next, drop(0, 9), next]) == ("^ab| ab", 0)
}

test "a drop takes a bare caret only at its own place" {
  expect after_with_primary("|a\n|b\n|c", [drop(2, 0)]) == ("|a\n|b\nc", 1)
  expect after_with_primary("|a\n|b\n|c", [drop(2, 0), drop(0, 1)]) == ("|a\n|b\nc", 1)
  expect after_with_primary("|a\n|b\n|c", [drop(2, 0), drop(0, 1), back]) == ("|a\n|b\n|c", 2)
}

test "a drop takes a caret that's drawn at its place, across invisible characters" {
  var editor = editor_of("a|\u{200b}|b\nc|d")
  expect press(edit editor, [drop(0, 1)]).0 == "a|\u{200b}b\nc|d"
  expect press(edit editor, [drop(0, 1)]).0 == "a\u{200b}b\nc|d"
  expect press(edit editor, [back]).0 == "a|\u{200b}b\nc|d"
  expect after("\u{1b}|[1m\n|cd", [drop(0, 0)]) == "\u{1b}[1m\n|cd"
}

test "a match that's dropped where its end is drawn stays out of the search" {
  expect after_with_primary("|id\u{200b} id id", [all, drop(0, 2), all])
    == ("id\u{200b} ^id| ^id|", 1)
}

test "a drop prefers what's at the place of a click, and then the last that's drawn there" {
  expect after("|\u{1b}|\u{1b}|a", [drop(0, 0)]) == "\u{1b}|\u{1b}|a"
  expect after("\u{1b}|\u{1b}|a", [drop(0, 0)]) == "\u{1b}|\u{1b}a"
  expect after("|a\n\u{1b}^b|", [drop(1, 0)]) == "|a\n\u{1b}b"
}

test "a drop goes by the column of a click's place, and not that of the point" {
  expect after("|\t\u{1b}|b", [drop(0, 3)]) == "|\t\u{1b}b"
  expect after("|a|\u{1b}", [drop(9, 9)]) == "|a\u{1b}"
}

test "a drop where a caret is drawn removes one selection, unless it's the only one" (seed: u64) {
  var rng = random.new(seed)
  text = if rng.below(4) == 0 {
    document_of(edit rng, 30)
  } else {
    document_with_invisibles(edit rng)
  }

  var editor = Editor(text, 1 + rng.below(5))
  editor.set_selections(selections_of(edit rng, text))
  for point in editor.caret_points() {
    var trial = copy editor
    left = trial.apply(:drop(point)).selections
    expect left.size == max(editor.selections().size - 1, 1)
    expect left.all(each => editor.selections().has(each))
  }
}

test "the model agrees on a drop at any point among invisible characters" (seed: u64) {
  var rng = random.new(seed)
  text = document_with_invisibles(edit rng)
  var twins = Twins(text)
  twins.set_selections(selections_of(edit rng, text))
  for _ in 0..20 {
    point = Point { line: rng.below(4), column: rng.below(8) - 1 }
    twins.apply(if rng.below(4) == 0 { :take_back } else { :drop(point) })
  }
}

test "the primary selection stays if another is dropped, and otherwise goes to the one before" {
  expect after_with_primary("x ^x| x", [all, drop(0, 0)]) == ("x ^x| ^x|", 0)
  expect after_with_primary("x ^x| x", [all, drop(0, 5)]) == ("^x| ^x| x", 1)
  expect after_with_primary("x ^x| x", [all, drop(0, 3)]) == ("^x| x ^x|", 0)
  expect after_with_primary("^x| x x", [all, drop(0, 1)]) == ("x ^x| ^x|", 1)
}

test "no match overlaps even part of dropped text, until the search ends" {
  expect after_with_primary("a^b| ab ^ab|", [drop(0, 1), all]) == ("ab ^ab| ^ab|", 1)
  expect after_with_primary("a^b| ab ^ab|", [drop(0, 1), :keep_primary, all])
    == ("^ab| ^ab| ^ab|", 2)
}

test "dropping a bare caret passes over no text" {
  expect after_with_primary("a|b ^ab|", [drop(0, 1), next]) == ("^ab| ^ab|", 0)
}

test "a caret selects its whole word, even if part of that was dropped" {
  expect after_with_primary("^va|lid| valid", [drop(0, 0), all]) == ("^valid| ^valid|", 0)
}

test "any caret that selects a word starts the search for whole words" {
  expect after_with_primary("|id valid id + |", [next, drop(0, 99), all])
    == ("^id| valid ^id| + ", 0)
  expect after_with_primary("^id| valid id + |", [next, drop(0, 99), all])
    == ("^id| val^id| ^id| + ", 0)
}

test "in a search for whole words, a match of symbols has no word beside it either" {
  var editor = editor_of("|a ^+| b+c + d")
  editor.set_selections(copy editor.selections(), primary: 0)
  expect press(edit editor, [next, drop(0, 0), all]).0 == "a ^+| b+c ^+| d"
}

test "a skipped match stays out of the search, even after wrapping around" {
  var editor = editor_of("^x| x x x")
  expect press(edit editor, [next, skip]) == ("^x| x ^x| x", 1)
  expect press(edit editor, [next, next, all]) == ("^x| x ^x| ^x|", 2)
  expect press(edit editor, [:insert("y")]) == ("y| x y| y|", 2)
}

test "the last match can be skipped, but not the only selection" {
  expect after_with_primary("x ^x| x", [next, next, skip]) == ("x ^x| ^x|", 1)
  expect after_with_primary("^x| y", [skip]) == ("^x| y", 0)
  expect after_with_primary("^x| x x", List.filled(each(2, 3), skip)) == ("x x ^x|", 0)
}

test "a skip drops its own selection, and not one that touches it" {
  expect after_with_primary("^x|xx", [next, skip]) == ("^x|x^x|", 1)
}

test "from a bare caret, a skip only selects words" {
  expect after_with_primary("|id valid id", [skip]) == ("^id| valid id", 0)
  expect after_with_primary("|id valid id", [skip, skip]) == ("id valid ^id|", 0)
  expect after_with_primary("+| +|", [skip]) == ("+| +|", 1)
}

// This states the harm with no help from the model.
test "text that was skipped or dropped is never matched again" (seed: u64) {
  var rng = random.new(seed)
  var editor = Editor(repetitive_document_of(edit rng))
  editor.set_selections(selections_of(edit rng, editor.text))
  var is_unwanted = List.filled(editor.text.size, false)
  for _ in 0..30 {
    command = search_command_of(edit rng)
    if command == :take_back { continue }

    // What a bare caret selects is its word, which isn't a match.
    if editor.selections()[editor.primary()].is_empty() { editor.apply(:add_next_match) }
    before = selected_bytes(editor)
    editor.apply(command)
    for at, is_selected in selected_bytes(editor) {
      if is_selected and not before[at] { expect not is_unwanted[at] }
      if before[at] and not is_selected { is_unwanted[at] = true }
    }
  }
}

fn selected_bytes(editor: Editor) -> List<Bool> {
  List.filled_by(editor.text.size, at => {
    editor.selections().any(each => each.start() <= at < each.end())
  })
}

test "take back goes a step at a time, as far as the start of the search" {
  var editor = editor_of("|x x x")
  expect press(edit editor, [next, next, skip]) == ("^x| x ^x|", 1)
  expect press(edit editor, [next]) == ("^x| x ^x|", 1)
  expect press(edit editor, [back]) == ("^x| ^x| x", 1)
  expect press(edit editor, [all]) == ("^x| ^x| ^x|", 1)
  expect press(edit editor, [back]) == ("^x| ^x| x", 1)
  expect press(edit editor, [back]) == ("^x| x x", 0)
  expect press(edit editor, [back]) == ("|x x x", 0)
  expect press(edit editor, [back]) == ("|x x x", 0)
}

test "take back restores absorbed carets, directions and preferred columns" {
  selections = [
    Selection { anchor: 1, head: 1, preferred_column: 7 },
    Selection { anchor: 5, head: 3, preferred_column: 9 },
  ]

  var editor = Editor("ab ab")
  primary = each(0, 1)
  editor.set_selections(selections, primary)
  expect editor.apply(each(next, all, skip, drop(0, 1), drop(0, 4))).selections != selections
  expect editor.apply(back).selections == selections and editor.primary() == primary
}

test "taking back a caret's word ends the search for whole words" {
  expect after_with_primary("^id| valid |x", [next, drop(0, 9), all]) == ("^id| valid x", 0)
  expect after_with_primary("^id| valid |x", [next, back, drop(0, 9), all]) == ("^id| val^id| x", 0)
}

test "take back passes a copy, but not the end of a search" {
  expect after_with_primary("^x| x", [next, :copy_selected, back]) == ("^x| x", 0)
  expect after_with_primary("^x| x", [next, :add_above, back]) == ("^x| ^x|", 1)
}

test "take back retraces a search to its start" (seed: u64) {
  var rng = random.new(seed)
  var editor = Editor(repetitive_document_of(edit rng)), past = List<Editor>()
  editor.set_selections(selections_of(edit rng, editor.text))
  commands = List.filled_by(30, _ => search_command_of(edit rng))
  for command in commands + List.filled(30, Command.take_back) {
    before = copy editor
    editor.apply(command)
    if command == :take_back {
      expect editor == (past.pop() else before)
    } else if editor.selections() != before.selections() {
      past.push(before)
    }
  }
}

test "a kept copy of an editor has its own search" {
  var editor = editor_of("|x x x")
  press(edit editor, [next, next])
  var kept = copy editor
  expect press(edit editor, [skip, :insert("y")]) == ("y| x y|", 1)
  expect press(edit kept, [all]) == ("^x| ^x| ^x|", 1)
  expect press(edit kept, [back, back, back]) == ("|x x x", 0)
}

fn check_all_matches(editor: Editor) {
  var at_once = copy editor, one_by_one = copy editor
  loop {
    before = copy one_by_one.selections()
    if one_by_one.apply(:add_next_match).selections == before { break }
  }

  expect at_once.apply(:add_all_matches).selections == one_by_one.selections()
}

// Generated sessions seldom go far without ending a search.
test "the model agrees all through a long search" (seed: u64) {
  var rng = random.new(seed)
  text = repetitive_document_of(edit rng)
  var twins = Twins(text)
  twins.set_selections(selections_of(edit rng, text))
  for _ in 0..20 {
    command = if rng.below(12) == 0 { command_of(edit rng, 1) } else { search_command_of(edit rng) }
    twins.apply(command)
    check_all_matches(twins.editor)
  }
}

test "the rename in README.md" {
  var editor = Editor("id = next()\n// A new id.\nif valid(id): save('id', id)")
  press(edit editor, [next, next, skip, all, drop(2, 26), back, drop(2, 21), :insert("key")])
  expect editor.text == "key = next()\n// A new id.\nif valid(key): save('id', key)"
}
