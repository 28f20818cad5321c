// Times the commands on long texts that repeat a few code points, for every such pattern. Finding
// where a character starts can depend on those before it, and that mustn't take quadratic time.

import carets { Command, Editor, Motion, Point, Selection }
import unicode
import ./helpers { Stopwatch, searching }

// One of each kind that Unicode's rules for characters, or the rules for words, treat differently.
const kinds: List<Text> = [
  "a",
  "\n",
  "\u{200b}",  // An invisible character
  "\u{600}",   // A sign that joins the character after it
  "\u{1100}",  // A Hangul letter that joins itself
  "क",         // An Indic consonant
  "\u{941}",   // A vowel sign that takes no space
  "\u{93f}",   // One that does
  "\u{94d}",   // A sign that links two consonants
  "\u{200d}",  // A joiner
  "👩",
  "🇫",
]

const repeats = 5_000

// A command needs a few milliseconds here, and would need about 400 in quadratic time.
const time_limit = 150ms

// A command is slow only if it is on every try, since a busy machine can stall any one of them.
fn check_command(pattern: Str, editor: Editor, command: Command) {
  for attempt in 1..=3 {
    var trial = copy editor
    watch = Stopwatch(time_limit)
    trial.apply(command)
    _ = trial.caret_points()
    watch.check("{command} at {editor.selections().size} carets in {pattern}") catch too_slow {
      if attempt < 3 { continue }
      fail too_slow
    }

    return
  }
}

fn check_pattern(pattern: Str) {
  text = "b {pattern.repeat(repeats)}"
  var carets = List<Selection>(), at: Size = 0
  for character in unicode.graphemes(text) {
    at += character.size
    carets.push(Selection.caret(at))
  }

  last = Selection { anchor: carets[carets.size - 2].head, head: text.size }
  check_command(pattern, searching(text, last), :add_all_matches)

  var at_end = Editor(text), after_each = Editor(text)
  at_end.apply(:move(:text_end))
  after_each.set_selections(carets)
  check_command(pattern, at_end, :move(:word_left))
  for motion in [Motion.left, :right, :word_left, :word_right, :up] {
    check_command(pattern, after_each, :delete(motion))
  }

  (top, bottom) = (Point { line: 0, column: 1 }, Point { line: 3 * repeats, column: repeats })
  for command in [
    Command.insert(pattern),
    :add_next_match,
    :drop(bottom),
    :add(:rectangle(top, bottom)),
    :delete_lines,
  ] {
    check_command(pattern, after_each, command)
  }
}

fn main() {
  // Starting a pattern at another of its code points gives much the same text, so each starts with
  // its earliest kind.
  for index, first in kinds {
    for second in kinds[index..] {
      check_pattern(first + second)
      for third in kinds[index + 1..] { check_pattern(first + second + third) }
    }
  }
}
