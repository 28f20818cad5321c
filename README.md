# carets

A Stet package for editing multiline text at many carets at once. Give it a text and a command for each keystroke, and it returns the edits, the surviving selections and the text copied from each. It draws nothing and uses no ports.

Add it with `stet add PATH/TO/carets local/carets`.

```stet
import local/carets { Editor }

fn main() {
  var editor = Editor("red\ngreen\nblue", tab_width: 4)
  editor.apply(:add_below)
  editor.apply(:add_below)                // There's now a caret on each line.
  editor.apply(:paste("1\n2\n3"))         // Each gets one line.

  outcome = editor.apply(:insert(". "))
  Console.print(editor.text)              // 1. red, 2. green and 3. blue
  Console.print("{outcome.edits.size}")   // 3

  editor.apply(:extend(:word_right))
  Console.print(editor.apply(:copy_selected).copied.join(" "))  // red green blue
}
```

demo/main.stet shows more, with the text after each step: `stet build demo/main.stet -o tmp/demo && tmp/demo`.

## Commands
| `editor.apply(…)` | What it does |
|-|-|
| `:insert(text)` | Types at every caret, in place of what's selected. |
| `:paste(text)` | Deals the lines out in order if there's exactly one for each caret. Otherwise each gets the whole text. |
| `:copy_selected`, `:cut_selected` | Returns each selection's text. A cut also deletes it. |
| `:delete(motion)` | Deletes what each selection holds, and what each caret would move over. Backspace is `:delete(:left)`. |
| `:move(motion)`, `:extend(motion)` | Moves every caret, or extends every selection as Shift does. |
| `:add_above`, `:add_below` | Each caret adds another on the next line, in its preferred column. |
| `:select(region)`, `:add(region)` | Selects a region, in place of the other selections or as well as them. |
| `:add_next_match` | Also selects the next match of the primary selection. If that's only a caret, each caret selects its word. |
| `:keep_primary` | Drops every selection but the primary one, which is the one added last. |

A motion is `:left`, `:right`, `:up`, `:down`, `:word_left`, `:word_right`, `:line_start`, `:line_end`, `:text_start` or `:text_end`. A region is `:caret(point)`, `:range(from, to)` or `:rectangle(from, to)`.

Every command returns an `Outcome`:
- `edits` are in order, and all of their offsets are in the text as it was before the command. If you keep your own copy of the text, apply them from the last to the first.
- `selections` are in order, in the new text. Each has an `anchor`, and a `head` where its caret is.
- `copied` has each selection's text, after a copy or a cut. `clipboard_text()` joins those with line breaks, or returns none if no text was copied.

An Editor also has `text`, `selections()`, `primary()`, and `caret_points()` for drawing. `set_selections(selections, primary)` sets them by offset, and fails if one is outside the text or inside a character. An Editor is an ordinary value, so for undo you can keep a copy.

## Offsets and columns
An offset counts bytes of UTF-8. A `Point { line, column }` is a place on a fixed-width screen, counted from 0. A tab runs to the next tab stop, and a wide character takes two columns. Lines end with LF or CR LF, and aren't wrapped. A character is what a person sees as one, such as a letter with its accents, or a flag.

A command takes time roughly in proportion to the text and the carets. On one machine, a keystroke took 30 ms at 200,000 carets in 6 MB of text, and 70 ms at one caret in 100 MB, since an edit rebuilds the text.

## What's proved
These hold for every call that returns.
- There's always at least one selection, and the selections are in order and never overlap, before an edit and after it.
- Merging selects exactly the text that was selected before, and leaves the selections alone if they're in order and none collide.
- A command's edits never overlap, so no character is deleted twice. Applying them to the old text gives the editor's new text.
- Typing, pasting and cutting replace each selection once, and edit nothing else. Deleting inserts nothing, and the other commands don't change the text.
- With two or more carets, a paste with exactly one line for each is dealt out in order. Any other paste goes whole to each.
- A copy or a cut returns exactly the text of each selection.
- If `set_selections` fails, it changes nothing.

## What's only tested
- Where the carets go, by motions, preferred columns, tabs, rectangles and matches, and after an edit. Generated sessions in tests/ compare this with a plain model.
- Which text a delete removes, and that a caret is never outside the text or inside a character, by the same sessions.
- That pasting `clipboard_text()` gives each caret its own piece back, if no piece has a line break.
- That no command panics. Offsets are checked at run time.
- Large inputs, which test/large.stet runs.
