// Runs generated editing sessions, and compares the package with the model after each command.

import carets { Command, Editor, Motion, Outcome, Point, Region, Selection }
import random
import ./generators {
  command_of, document_of, document_with_invisibles, point_of, repetitive_document_of,
  search_command_of, selections_of, text_of,
}
import ./rules { check_rules }
import ./texts { boundaries_of, lines_in, mark }
import ./twins { Twins }

test "the editor agrees with the model" (seed: u64) {
  var rng = random.new(seed)
  text = document_of(edit rng, rng.below(40))
  var twins = Twins(text, tab_width: 1 + rng.below(5))
  for _ in 0..30 {
    twins.apply(command_of(edit rng, twins.editor.selections().size))
  }
}

test "it agrees from any selections that are set, with any preferred columns" (seed: u64) {
  var rng = random.new(seed)
  text = document_of(edit rng, rng.below(40))
  wanted = selections_of(edit rng, text)
  var twins = Twins(text)
  twins.set_selections(wanted, primary: rng.below(wanted.size))
  for motion in Motion.all {
    for command in [Command.move(motion), :extend(motion), :delete(motion)] {
      var trial = copy twins
      trial.apply(command)
    }
  }
}

// Pieces may be empty, or hold any number of line breaks, with or without one at the end.
test "the clipboard text has each piece's lines, and no others" (seed: u64) {
  var rng = random.new(seed)
  copied = List.filled_by(2 + rng.below(4), _ => text_of(edit rng, rng.below(4)))
  text = Outcome { edits: [], selections: [], copied }.clipboard_text()
  expect (text is none) == copied.all(piece => piece.is_empty())
  if text is some(joined) {
    expect pasted_lines_in(joined) == copied.flat_map(piece => pasted_lines_in(piece))
  }
}

// A final line break doesn't start another line, but an empty text is one.
fn pasted_lines_in(text: Str) -> List<Text> {
  var lines = lines_in(text)
  if text.ends_with("\n") { lines.pop() }
  lines
}

// The harms of deleting lines, stated with no help from the model.
fn check_line_deletion(before: Editor, after: Editor) {
  start = if before.text.starts_with(mark) { mark.size } else { 0 }
  var is_touched = List.filled(before.text.count("\n") + 1, false)
  for each in before.selections() {
    for at in each.start()..max(each.end(), each.start() + 1) {
      is_touched[before.text.bytes[..at].count(byte => byte == '\n')] = true
    }
  }

  var kept = List<Text>()
  for number, line in lines_in(before.text[start..]) {
    if not is_touched[number] { kept.push(line) }
  }

  expect lines_in(after.text[start..]) == if kept.is_empty() { [""] } else { kept }
}

fn delete_lines_of(text: Str, wanted: [Selection], primary: Size) {
  var twins = Twins(text)
  twins.set_selections(wanted, primary)
  for _ in 0..2 {
    before = copy twins.editor
    twins.apply(:delete_lines)
    check_line_deletion(before, twins.editor)
  }
}

test "deleting lines removes those that any selections are on, and keeps the rest" (seed: u64) {
  var rng = random.new(seed)
  text = document_of(edit rng, rng.below(60))
  wanted = selections_of(edit rng, text)
  delete_lines_of(text, wanted, rng.below(wanted.size))
}

test "it does so for every selection and caret in a few short lines" {
  text = each("a\n\nb\r\nc", "\n\r\n\n", "a\r\r\n\nb\r", "{mark}\n{mark}a\n{mark}")
  boundaries = boundaries_of(text)
  for anchor in boundaries {
    for head in boundaries {
      for other in boundaries {
        delete_lines_of(text, [Selection { anchor, head }, Selection.caret(other)], 0)
      }
    }
  }
}

test "a selection can be set at every boundary, and nowhere else" (seed: u64) {
  var rng = random.new(seed)
  text = document_of(edit rng, rng.below(20))
  boundaries = boundaries_of(text)
  for head in 0..text.size + 2 {
    var twins = Twins(text)
    wanted = [Selection { anchor: boundaries[rng.below(boundaries.size)], head }]
    if boundaries.has(head) {
      twins.set_selections(wanted)
    } else {
      expect twins.set_selections(wanted) fails :misplaced(head)
    }
  }
}

test "every way into column 0 ends where :line_start does" (seed: u64) {
  var rng = random.new(seed)
  row = ["", "\u{1b}", "\u{200f}", "\r", "\u{301}", mark][rng.below(6)] + text_of(edit rng, 3)
  var editor = Editor("{row.replace("\n", "")}\n".repeat(3))
  (line, column) = (rng.below(3), -rng.below(3))
  (inside, edge) = (Point { line, column: rng.below(6) }, Point { line, column })
  editor.apply(:select(:caret(inside)))
  start = editor.apply(:move(:line_start)).selections[0].head

  for region in [Region.caret(edge), :range(inside, edge), :rectangle(inside, edge)] {
    expect editor.apply(:select(region)).selections[0].head == start
  }

  for region in [Region.range(edge, inside), :rectangle(edge, inside)] {
    expect editor.apply(:select(region)).selections[0].anchor == start
  }

  for (command, lines) in [
    (Command.move(:up), 1),
    (:add_above, 1),
    (:move(:down), -1),
    (:add_below, -1),
  ] {
    if line + lines < 0 { continue }
    neighbor = Point { line: line + lines, column }
    editor.apply(:select(:rectangle(neighbor, neighbor)))
    expect editor.apply(command).selections.any(each => each.head == start)
  }
}

// Long near-matches are rare in the sessions above, so this text mostly repeats itself.
test "it agrees on the next match in a text that repeats" (seed: u64) {
  var rng = random.new(seed)
  (first, second) = [("e", "\u{301}"), ("🇫", "🇷"), ("\r", "\n"), ("a", "b")][rng.below(4)]
  text =
    List.filled_by(24, _ => if rng.below(5) == 0 { copy first } else { first + second }).join("")
  boundaries = boundaries_of(text)
  start = rng.below(boundaries.size - 1)
  end = min(start + 1 + rng.below(5), boundaries.size - 1)
  var twins = Twins(text)
  twins.set_selections([Selection { anchor: boundaries[start], head: boundaries[end] }])
  for _ in 0..4 { twins.apply(:add_next_match) }
}

fn check_all_matches(editor: Editor) {
  var at_once = copy editor, one_by_one = copy editor
  loop {
    before = copy one_by_one.selections()
    if one_by_one.apply(:add_next_match).selections == before { break }
  }

  expect at_once.apply(:add_all_matches).selections == one_by_one.selections()
}

// The sessions above seldom go far without ending a search.
test "it agrees all through a long search" (seed: u64) {
  var rng = random.new(seed)
  text = repetitive_document_of(edit rng)
  var twins = Twins(text)
  twins.set_selections(selections_of(edit rng, text))
  for _ in 0..20 {
    command = if rng.below(12) == 0 { command_of(edit rng, 1) } else { search_command_of(edit rng) }
    twins.apply(command)
    check_all_matches(twins.editor)
  }
}

test "a drop where a caret is drawn removes one selection, unless it's the only one" (seed: u64) {
  var rng = random.new(seed)
  text = if rng.below(4) == 0 {
    document_of(edit rng, 30)
  } else {
    document_with_invisibles(edit rng)
  }

  var editor = Editor(text, 1 + rng.below(5))
  editor.set_selections(selections_of(edit rng, text))
  for point in editor.caret_points() {
    var trial = copy editor
    left = trial.apply(:drop(point)).selections
    expect left.size == max(editor.selections().size - 1, 1)
    expect left.all(each => editor.selections().has(each))
  }
}

test "it agrees on a drop at any point among invisible characters" (seed: u64) {
  var rng = random.new(seed)
  text = document_with_invisibles(edit rng)
  var twins = Twins(text)
  twins.set_selections(selections_of(edit rng, text))
  for _ in 0..20 {
    point = Point { line: rng.below(4), column: rng.below(8) - 1 }
    twins.apply(if rng.below(4) == 0 { :take_back } else { :drop(point) })
  }
}

test "it agrees on any rectangle among invisible characters" (seed: u64) {
  var rng = random.new(seed)
  text = document_with_invisibles(edit rng)
  var twins = Twins(text, tab_width: 1 + rng.below(5))
  for _ in 0..20 {
    rectangle = Region.rectangle(point_of(edit rng), point_of(edit rng))
    twins.apply(:select(rectangle))
  }
}

// This and the next test state the harms of a search, with no help from the model.
test "text that was skipped or dropped is never matched again" (seed: u64) {
  var rng = random.new(seed)
  var editor = Editor(repetitive_document_of(edit rng))
  editor.set_selections(selections_of(edit rng, editor.text))
  var is_unwanted = List.filled(editor.text.size, false)
  for _ in 0..30 {
    command = search_command_of(edit rng)
    if command == :take_back { continue }

    // What a bare caret selects is its word, which isn't a match.
    if editor.selections()[editor.primary()].is_empty() { editor.apply(:add_next_match) }
    before = selected_bytes(editor)
    editor.apply(command)
    for at, is_selected in selected_bytes(editor) {
      if is_selected and not before[at] { expect not is_unwanted[at] }
      if before[at] and not is_selected { is_unwanted[at] = true }
    }
  }
}

fn selected_bytes(editor: Editor) -> List<Bool> {
  List.filled_by(editor.text.size, at => {
    editor.selections().any(each => each.start() <= at < each.end())
  })
}

test "take back retraces a search to its start" (seed: u64) {
  var rng = random.new(seed)
  var editor = Editor(repetitive_document_of(edit rng)), past = List<Editor>()
  editor.set_selections(selections_of(edit rng, editor.text))
  commands = List.filled_by(30, _ => search_command_of(edit rng))
  for command in commands + List.filled(30, Command.take_back) {
    before = copy editor
    editor.apply(command)
    if command == :take_back {
      expect editor == (past.pop() else before)
    } else if editor.selections() != before.selections() {
      past.push(before)
    }
  }
}

// Each insert is made at every caret, so long ones, or many of them, grow the text to megabytes.
type Keystroke = Command where inserted_size(it) <= 32
type Session = List<Keystroke> where it.size <= 16

fn inserted_size(command: Command) -> Size {
  match command {
    :insert(text) | :paste(text) => text.size
    :paste_pieces(pieces) => pieces.join("\n").size
    else => 0
  }
}

test "any commands on any text keep the rules" (has_mark: Bool, text: Text, commands: Session) {
  var editor = Editor(if has_mark { mark + text } else { text })
  for command in commands {
    before = copy editor.text
    check_rules(before, editor.apply(command), editor)
  }
}
