// Runs each kind of command at a great many carets, and prints how long it took. A command that
// took quadratic time here would run for minutes, and fail.

import carets { Command, Editor, Motion, Outcome, Point, Selection }
import ./helpers { Stopwatch, searching }

const count = 200_000
const row = "\tlet naïve_total = price * 12;"

// This is about fifty times what the slowest command needs.
const time_limit = 15s

data WrongResult { what: Text }

fn check(what: Str, is_right: Bool) {
  if not is_right { fail WrongResult { what } }
}

fn timed(
  edit editor: Editor,
  name: Str,
  command: Command,
  limit: Duration = time_limit,
) -> Outcome {
  watch = Stopwatch(limit)
  outcome = editor.apply(command)
  Console.print("  {name}: {watch.check(name)}")
  outcome
}

fn try_each_motion(editor: Editor) {
  for motion in Motion.all {
    var trial = copy editor
    _ = timed(edit trial, "delete {motion}", :delete(motion))
    check("deleting {motion}", trial.text.size < editor.text.size)
  }
}

fn many_lines() {
  Console.print("A caret on each of {count} lines")
  var editor = Editor("{row}\n".repeat(count))
  in_tabs = (Point { line: 0, column: 2 }, Point { line: count - 1, column: 1 })
  tabs = timed(edit editor, "rectangle in tabs", :select(:rectangle(in_tabs.0, in_tabs.1)))
  check("selecting tabs", tabs.selections.count(each => each.anchor == each.head + 1) == count)

  corners = (Point { line: 0, column: 8 }, Point { line: count - 1, column: 13 })
  _ = timed(edit editor, "rectangle", :select(:rectangle(corners.0, corners.1)))
  _ = timed(edit editor, "next match", :add_next_match)

  var repasted = copy editor
  pieces = repasted.apply(:copy_selected).copied
  _ = timed(edit repasted, "paste pieces", :paste_pieces(pieces))
  check("pasting pieces", repasted.text == editor.text)

  cut = timed(edit editor, "cut", :cut_selected).clipboard_text() else ""
  check("cutting", cut + "\n" == "naïve\n".repeat(count))

  try_each_motion(editor)
  _ = timed(edit editor, "paste", :paste(cut))
  _ = timed(edit editor, "type", :insert("r"))
  check("typing", editor.text == "\tlet naïver_total = price * 12;\n".repeat(count))

  _ = timed(edit editor, "add below", :add_below)
  check("adding", editor.caret_points().last() == Point { line: count, column: 0 })
}

fn one_word() {
  Console.print("{count} carets in each of two words, each a line long")
  word = "acgt".repeat(count)
  var editor = Editor("{word}\n{word}")
  editor.set_selections(List.filled_by(count, index => Selection.caret(4 * index)))
  _ = timed(edit editor, "add below", :add_below)
  check("adding", editor.caret_points().size == 2 * count)

  try_each_motion(editor)
  check("selecting words", timed(edit editor, "words", :add_next_match).selections.size == 2)
}

fn flags() {
  Console.print("A run of {count} flags")
  flag = "🇫🇷"
  var editor = Editor("🇷🇫 {flag.repeat(count)}")
  editor.apply(:extend(:right))
  check("matching", timed(edit editor, "next match", :add_next_match).selections.size == 1)

  editor.apply(:move(:text_end))
  check("moving", timed(edit editor, "word left", :move(:word_left)).selections[0].head == 9)

  editor.set_selections(
    List.filled_by(count / 2, index => Selection.caret(9 + 2 * index * flag.size))
  )
  try_each_motion(editor)
}

// Where each of these characters starts depends on the one before it.
fn leftward_through(character: Str, is_word: Bool) {
  repeats = count / 2
  Console.print("Going left through {repeats} times {character}")
  text = character.repeat(repeats)
  boundaries = List.filled_by(repeats + 1, index => Selection.caret(index * character.size))
  var at_end = Editor(text), after_each = Editor(text)
  at_end.apply(:move(:text_end))
  after_each.set_selections(boundaries[1..])

  word = Selection { anchor: if is_word { 0 } else { text.size }, head: text.size }
  check_quick(at_end, :move(:word_left), text, boundaries[..1])
  check_quick(at_end, :add_next_match, text, [word])
  check_quick(at_end, :delete(:word_left), "", boundaries[..1])
  check_quick(after_each, :move(:left), text, boundaries[..repeats])
  check_quick(after_each, :delete(:left), "", boundaries[..1])
}

// Checks that the command leaves this text and these selections, in less than a second.
fn check_quick(take editor: Editor, command: Command, text: Str, selections: [Selection]) {
  outcome = timed(edit editor, "{command}", command, limit: 1s)
  check("{command}", editor.text == text and outcome.selections == selections)
}

// The selection is a run of `unit` and then `start`, which is the first part of a unit. So it
// nearly matches all along a longer run, and really matches only at that run's end.
fn near_matches(unit: Str, start: Str) {
  repeats = 5 * count
  Console.print("Near-matches of {repeats} times {unit}")
  wanted = unit.repeat(repeats) + start
  var editor = Editor("{wanted} {unit.repeat(2 * repeats)}{wanted}")
  editor.set_selections([Selection { anchor: 0, head: wanted.size }])
  found = timed(edit editor, "next match", :add_next_match).selections.last()
  size = editor.text.size
  check("matching", found == Selection { anchor: size - wanted.size, head: size })
}

fn small_gaps() {
  Console.print("A long selection, and {count} small gaps to search for it")
  word = "ab".repeat(5 * count)
  var editor = Editor("{word}{" ab".repeat(count)} {word}")
  small = List.filled_by(count, index => {
    Selection { anchor: word.size + 3 * index + 1, head: word.size + 3 * index + 2 }
  })

  editor.set_selections([Selection { anchor: 0, head: word.size }] + small)
  check("matching", timed(edit editor, "next match", :add_next_match).selections.size == count + 2)
}

fn many_matches() {
  Console.print("A name on each of {count} lines, beside a longer one")
  var editor = Editor("id = valid\n".repeat(count))
  editor.apply(:select(:caret(Point { line: count / 2, column: 1 })))
  before = copy editor.selections()

  both = Stopwatch(1s)
  check("matching", timed(edit editor, "all matches", :add_all_matches).selections.size == count)
  var undone = copy editor
  check("taking back", timed(edit undone, "take back", :take_back).selections == before)
  both.check("all matches and take back")

  _ = timed(edit editor, "skip", :skip_match)
  _ = timed(edit editor, "drop", :drop(Point { line: count - 1, column: 0 }))
  _ = timed(edit editor, "next match", :add_next_match)
  check("passing over", editor.apply(:add_all_matches).selections.size == count - 2)
  check("taking back", timed(edit editor, "take back", :take_back).selections.size == count - 1)

  _ = timed(edit editor, "type", :insert("key"))
  check("renaming", editor.text.count("key = valid\n") == count - 1)
}

fn alternate_lines() {
  Console.print("A match on every other one of {2 * count} lines")
  var editor = Editor("\tlog(price)\r\n{row}\n".repeat(count))
  editor.apply(:select(:caret(Point { line: 0, column: 4 })))
  editor.apply(:add_all_matches)
  _ = timed(edit editor, "delete lines", :delete_lines)
  check("deleting", editor.text == "{row}\n".repeat(count))
  check(
    "landing",
    editor.caret_points() == List.filled_by(count, line => Point { line, column: 7 }),
  )

  check("joining", timed(edit editor, "delete the rest", :delete_lines).edits.size == 1)
  check("emptying", editor.text == "")
}

// Every caret lands on the one line that stays, from a long line above it or a short one below.
fn onto_one_line() {
  Console.print("{2 * count} carets whose lines go, and one long line that stays")
  line = "a".repeat(2 * count)
  var editor = Editor("{line}\n{line}{"\nb".repeat(count)}")
  editor.set_selections(List.filled_by(2 * count, index => {
    at = if index < count { index } else { editor.text.size - 2 * (index - count) }
    Selection { ..Selection.caret(at), preferred_column: 2 * count - index }
  }))

  check("landing", timed(edit editor, "delete lines", :delete_lines).selections.size == 2 * count)
  check("deleting", editor.text == line)
}

// The selected word occurs at every character of a longer word, and stands alone only after that.
fn parts_of_a_word(letter: Str) {
  repeats = 5 * count
  Console.print("A word of {repeats} times {letter}, inside a longer one")
  word = letter.repeat(repeats)
  var editor = Editor("{word} {word}{word} {word}")
  check("matching", timed(edit editor, "all matches", :add_all_matches).selections.size == 2)
}

// Whole words look at each match's neighbors, and finding where a flag starts can mean a long scan.
fn flags_as_whole_words() {
  Console.print("A search for whole words in a run of {count} flags")
  var editor = searching("a {"🇫🇷".repeat(count)}", Selection { anchor: 2, head: 10 })
  check("matching", timed(edit editor, "all matches", :add_all_matches).selections.size == count)
}

fn awkward_columns() {
  Console.print("{count} carets that prefer their columns in reverse")
  line = "a".repeat(count)
  var editor = Editor("{line}\n{line}\n{"\u{1100}".repeat(count)}")
  editor.set_selections(List.filled_by(count, index => {
    Selection { ..Selection.caret(index), preferred_column: count - index }
  }))

  check("moving", timed(edit editor, "down", :move(:down)).selections.size == count)

  // The Hangul letters join into one character, which is twice as wide as the line above it.
  moved = timed(edit editor, "down into one character", :move(:down))
  check("merging", moved.selections.size == 1 and editor.caret_points()[0].column == 0)
}

fn invisible_line() {
  Console.print("{count} carets that are all drawn in column 0")
  var editor = Editor("\u{1b}".repeat(count) + "\tb")
  carets = List.filled_by(count, index => Selection.caret(index + 1))
  editor.set_selections(carets)
  dropped = timed(edit editor, "drop", :drop(Point { line: 0, column: 0 }))
  check("dropping", dropped.selections == carets[..count - 1])

  corners = (Point { line: 0, column: 0 }, Point { line: 0, column: 1 })
  dragged = timed(edit editor, "rectangle", :select(:rectangle(corners.0, corners.1)))
  check("selecting", dragged.selections[0].anchor == 0 and dragged.selections[0].head == count + 1)
}

// The proofs rely on the unicode package to keep a line break whole, and apart from its neighbors.
fn every_code_point() {
  Console.print("Every code point, on both sides of a line break")
  var text = "", ends = List<Selection>(), starts = List<Selection>()
  for code in 0..=0x10_ffff {
    c = Char.of(u32(code)) else continue
    if c is '\r' | '\n' { continue }
    for line_break in ["\n", "\r\n"] {
      text.push_char(c)
      ends.push(Selection.caret(text.size))
      text.add(line_break)
      starts.push(Selection.caret(text.size))
      text.push_char(c)
      text.push('\t')
    }
  }

  var editor = Editor(text)
  editor.set_selections(ends)
  check("crossing", editor.apply(:move(:right)).selections == starts)
  editor.apply(:move(:right))
  editor.apply(:move(:left))
  check("crossing back", editor.apply(:move(:left)).selections == ends)
  editor.apply(:move(:left))
  check("returning", editor.apply(:move(:right)).selections == ends)
}

fn main() {
  many_lines()
  one_word()
  flags()
  for syllable in ["कु", "কু", "কা", "ကို", "កុ"] { leftward_through(syllable, is_word: true) }
  leftward_through("👩\u{200d}\u{200d}", is_word: false)
  near_matches("e\u{301}", "e")
  near_matches("🇫🇷", "🇫")
  small_gaps()
  many_matches()
  alternate_lines()
  onto_one_line()
  parts_of_a_word("a")
  parts_of_a_word("e\u{301}")
  flags_as_whole_words()
  awkward_columns()
  invisible_line()
  every_code_point()
}
