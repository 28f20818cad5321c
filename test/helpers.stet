// What the scripts in this folder share. It has no main, so it isn't run as one.

import carets { Editor, Point, Selection }

pub data TooSlow { what: Text, elapsed: Duration }

// Times whatever is done between its making and `check`.
pub type Stopwatch { start: MonotonicTime, limit: Duration }

pub fn Stopwatch.new(limit: Duration) -> Stopwatch { Stopwatch { start: Clock.monotonic(), limit } }

// Returns the time so far, and fails unless that's under the limit.
pub fn Stopwatch.check(self, what: Str) -> ignorable Duration {
  elapsed = Clock.monotonic() - @start
  if elapsed >= @limit { fail TooSlow { what, elapsed } }
  elapsed
}

// Returns an editor that's searching for `wanted` as a whole word. The text has to start with a
// word.
pub fn searching(text: Str, wanted: Selection) -> Editor {
  var editor = Editor(text)
  editor.set_selections([Selection.caret(0), wanted])
  editor.apply(:add_next_match)
  editor.apply(:drop(Point { line: 0, column: 0 }))
  editor
}
