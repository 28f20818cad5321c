// Runs generated editing sessions, and compares the package with the model after each command.

import carets { Command, Editor, Motion, Outcome, Point, Region }
import random
import unicode
import ./model { Model }

// Few enough that matches are common, and including some that join into one character.
const plain: List<Text> = ["a", "a", "b", "ab", "_", " ", "+", "\t", "\n", "\n", "\n"]
const awkward: List<Text> = ["\r\n", "\r", "日", "\u{301}", "\u{feff}", "\u{200d}", "🇫", "👩"]

fn text_of(edit rng: random.Rng, pieces: Size) -> Text {
  var text = ""
  for _ in 0..pieces {
    from = if rng.below(4) == 0 { awkward[..] } else { plain[..] }
    text.add(from[rng.below(from.size)])
  }

  text
}

fn point_of(edit rng: random.Rng) -> Point {
  Point { line: rng.below(9) - 1, column: rng.below(9) - 1 }
}

fn region_of(edit rng: random.Rng) -> Region {
  (from, to) = (point_of(edit rng), point_of(edit rng))
  match rng.below(4) {
    0 => :range(from, to)
    1 => :rectangle(from, to)
    else => :caret(from)
  }
}

// Commands that add carets are favored, and so are short motions, or few carets would survive.
fn command_of(edit rng: random.Rng, carets: Size) -> Command {
  motion = Motion.all[rng.below(if rng.below(3) == 0 { Motion.all.size } else { 4 })]
  match rng.below(24) {
    0 | 1 => :insert(text_of(edit rng, rng.below(3)))
    2 => :paste(text_of(edit rng, rng.below(5)))
    3 => :paste(List.filled_by(carets, _ => text_of(edit rng, rng.below(2))).join("\n"))
    4 => :copy_selected
    5 => :cut_selected
    6 | 7 => :delete(motion)
    8..=10 => :move(motion)
    11..=13 => :extend(motion)
    14 => :add_above
    15 => :add_below
    16 => :select(region_of(edit rng))
    17..=19 => :add(region_of(edit rng))
    20..=22 => :add_next_match
    else => :keep_primary
  }
}

// These are the harms, stated with no help from the model.
fn check_rules(before: Str, outcome: Outcome, editor: Editor) {
  var mirror = copy before, is_deleted = List.filled(before.size, false)
  for change in reverse outcome.edits {
    mirror.replace_range(change.start, change.end, change.text)
    for at in change.start..change.end { expect not replace(edit is_deleted[at], true) }
  }

  expect mirror == editor.text

  var boundaries = Set.of([0]), offset = 0
  for character in unicode.graphemes(editor.text) {
    offset += character.size
    boundaries.add(offset)
  }

  expect outcome.selections == editor.selections()
  expect outcome.selections.all(each => boundaries.has(each.anchor) and boundaries.has(each.head))
}

test "the editor agrees with the model" (seed: u64) {
  var rng = random.new(seed)
  text = text_of(edit rng, rng.below(40))
  tab_width = 1 + rng.below(5)
  var editor = Editor(text, tab_width), model = Model { text, tab_width }
  for _ in 0..30 {
    command = command_of(edit rng, editor.selections().size)
    before = copy editor.text
    outcome = editor.apply(command)
    check_rules(before, outcome, editor)
    model.apply(command)
    expected = Outcome { edits: model.edits, selections: model.selections, copied: model.copied }
    expect outcome == expected
    expect editor.text == model.text and editor.primary() == model.primary
    expect editor.caret_points() == model.caret_points()
  }
}

// Each insert is made at every caret, so long ones, or many of them, grow the text to megabytes.
type Keystroke = Command where inserted_size(it) <= 32
type Session = List<Keystroke> where it.size <= 16

fn inserted_size(command: Command) -> Size {
  if command is :insert(text) | :paste(text) { text.size } else { 0 }
}

test "any commands on any text keep the rules" (text: Text, commands: Session) {
  var editor = Editor(text)
  for command in commands {
    before = copy editor.text
    check_rules(before, editor.apply(command), editor)
  }
}
