# carets

This is a Stet package for editing multiline text at many carets at once, as a code editor does. You give it a text and a command for each keystroke. It returns the edits, the surviving selections and the text copied from each. It draws nothing and uses no ports.

Add it to your project with `stet add PATH/TO/carets local/carets`. This program numbers three lines, and then copies a word from each.

```stet
import local/carets { Editor }

fn main() {
  var editor = Editor("red\ngreen\nblue", tab_width: 4)
  editor.apply(:add_below)
  editor.apply(:add_below)                // There's now a caret on each line.
  editor.apply(:paste("1\n2\n3"))         // Each gets one line.

  outcome = editor.apply(:insert(". "))
  Console.print(editor.text)
  Console.print("{outcome.edits.size} edits")

  editor.apply(:extend(:word_right))
  Console.print(editor.apply(:copy_selected).copied.join(" "))
}
```

Save that as main.stet, and `stet run main.stet` prints:

```text
1. red
2. green
3. blue
3 edits
red green blue
```

In this folder, `stet run demo/main.stet` shows a longer session, with the text after each step.

## Commands
| `editor.apply(…)` | What it does |
|-|-|
| `:insert(text)` | Types at every caret, in place of what's selected. |
| `:paste(text)` | Deals the lines out in order if there's exactly one for each caret. Otherwise each gets the whole text. |
| `:paste_pieces(pieces)` | Gives each selection its own piece, line breaks and all, if there's exactly one for each. Otherwise it pastes their clipboard text. |
| `:copy_selected`, `:cut_selected` | Returns each selection's text. A cut also deletes it. |
| `:delete(motion)` | Deletes what each selection holds, and what each caret would move over. Backspace is `:delete(:left)`. |
| `:delete_lines` | Deletes every line that a caret or a selection is on, and keeps each caret in its column. |
| `:move(motion)`, `:extend(motion)` | Moves every caret, or extends every selection as Shift does. |
| `:add_above`, `:add_below` | Adds a caret above or below each one, in its preferred column. |
| `:select(region)`, `:add(region)` | Selects a region, in place of the other selections or as well as them. |
| `:add_next_match` | Also selects the next match of the primary selection. If that's only a caret, each caret selects its word, and later matches have to be whole words. |
| `:add_all_matches` | Adds every match at once, and keeps the primary selection. |
| `:skip_match` | Adds the next match, if there is one, and drops the selection that was primary. From a bare caret, it only selects words. |
| `:drop(point)` | Removes the selection or caret at the point, unless it's the only one. |
| `:take_back` | Undoes the search's latest step that changed the selections. Given again, it goes further back. |
| `:keep_primary` | Drops every selection but the primary one, which is usually the one added last. |

A motion is `:left`, `:right`, `:up`, `:down`, `:word_left`, `:word_right`, `:line_start`, `:line_end`, `:text_start` or `:text_end`. A region is `:caret(point)`, `:range(from, to)` or `:rectangle(from, to)`.

Every command returns an `Outcome`:
- `edits` are in order, with offsets in the text as it was before the command. Apply them to your own copy from the last to the first.
- `selections` are in order, in the new text. Each has an `anchor`, and a `head` where its caret is.
- `copied` has each selection's text, after a copy or a cut. `clipboard_text()` starts each piece on a line of its own, or returns none if no text was copied.

An Editor also has `text`, `selections()`, `primary()`, and `caret_points()` for drawing. `set_selections(selections, primary)` sets them by offset, and fails if one is outside the text or inside a character. An Editor is an ordinary value, so for undo you can keep a copy. [NOTES.md](NOTES.md) has the finer rules, such as those for ties and invisible characters.

## Renaming
This renames the variable `id`, and leaves alone the `id` in `valid`, in the comment and in the quotes.

```stet
import local/carets { Editor, Point }

fn main() {
  var editor = Editor("id = next()\n// A new id.\nif valid(id): save('id', id)")
  editor.apply(:add_next_match)   // The caret selects its word.
  editor.apply(:add_next_match)   // The next match is in the comment,
  editor.apply(:skip_match)       // so pass over it, and take the one in valid(id).
  editor.apply(:add_all_matches)  // This adds the last two.

  editor.apply(:drop(Point { line: 2, column: 26 }))  // That's the wrong one,
  editor.apply(:take_back)                            // so bring it back,
  editor.apply(:drop(Point { line: 2, column: 21 }))  // and drop the one in quotes.

  editor.apply(:insert("key"))
  Console.print(editor.text)
  // key = next()
  // // A new id.
  // if valid(key): save('id', key)
}
```

A *search* is an unbroken run of next match, all matches, skip, drop and take back. Until it ends, it remembers its steps, whether it takes only whole words, and the text that you skipped or dropped. Any other command but a copy ends it, even if nothing changes, and so does a `set_selections` that succeeds.

## Choosing a paste
The system's clipboard holds plain text, which can't tell a piece's own line breaks from those between pieces. So keep the outcome of the last copy or cut, and paste its pieces for as long as the clipboard still holds its text.

```stet
import local/carets { Command, Outcome }

// `last_copy` is the latest outcome whose `clipboard_text()` you put on the clipboard.
fn paste_command(clipboard: Str, last_copy: Outcome?) -> Command {
  if last_copy is some(outcome) and outcome.clipboard_text() == clipboard {
    :paste_pieces(outcome.copied)
  } else {
    :paste(clipboard)  // Another program has copied something since.
  }
}
```

## Offsets and columns
An offset counts bytes of UTF-8, including a byte order mark that starts the text, though carets stay after that mark. A `Point { line, column }` is a place on a fixed-width screen, counted from 0. A tab runs to the next tab stop, and a wide character takes two columns. Lines end with LF or CR LF, and aren't wrapped. A character is what a person sees as one, such as a letter with its accents, or a flag.

## Speed
A command takes time roughly in proportion to the text and the carets, whatever the characters are. These times are from one machine.

| Command | Time |
|-|-|
| A keystroke at 200,000 carets in 6 MB of text | 30 ms |
| A keystroke at one caret in 100 MB, since an edit rebuilds the text | 70 ms |
| Selecting all of 200,000 matches | 30 ms |
| Taking that back | Under 1 ms |
| Deleting their lines | 60 ms |

## Limits
- `$` and `-` end a word, so renaming `id` also finds `$id` and `my-id`. Skip or drop the matches that you don't want.
- A byte order mark that an edit brings to the start of the text can't be deleted.
- A rectangle that's wholly to the right of the text puts a caret at each line's end, where Backspace deletes as usual.
- After a straight drag down, Backspace at the caret on an empty line removes that line.
- Cutting selections that touch leaves one caret. If you paste the pieces back there, whole lines return as they were, but "ab" and "ab" get a line break between them.
- What's inserted counts once for each caret, and has no limit. Pasting 100 KB whole at 5,000 carets made 500 MB of text, and took 1.4 GB of memory.
- Tabs are 4 columns wide unless you set a width from 1 to 10,000. Passing any other width, or a negative offset, panics, so test one from outside with `TabWidth.of` or `Size.of`.

## What's proved
`stet prove` proves these for every call that returns. The exact claims are in carets.stet and proved.stet.
- **Selections never overlap.** There's always at least one, and they're in order and inside the text. Those that collide merge before any edit, and merging neither drops nor adds selected text.
- **No character is deleted twice.** A command's edits never overlap, and applying them to the old text gives the editor's text.
- **A command edits only what it should.** Typing, pasting and cutting replace each selection once. A delete removes just what's selected or moved over. Deleting lines removes just the lines that selections are on, and never cuts a line short or joins two. Nothing deletes or moves a leading byte order mark.
- **A paste is dealt out in order** if there are several carets and exactly one line for each, and otherwise goes whole to each.
- **Copied text comes back unchanged.** Pasting a copy's pieces straight back leaves the text as it was. Whole lines reach the clipboard, and a single caret, exactly as they were copied.
- **A match has exactly the primary selection's text,** and overlaps nothing that's selected, or that the search has skipped or dropped. A drop removes the selection where a click would go, unless it's the only one. Take back leaves the editor exactly as it was before the step.
- **Carets go where they're sent.** Right passes one character, as the unicode package counts them, and so does Left outside a chain (see below). The ends of lines and of the text are exact. Up and down reach the next line, and keep the preferred column. Adding carets or matches never loses a selection.
- **Every command ends, and none panics** unless memory runs out or one of two checks fails.

Those two checks run on every call, and no input is known to fail them. One is that a line's width and a text's size don't overflow. The other is that the unicode package reads each line break as a character of its own, which the rules above rely on to keep a caret from between a CR and its LF.

## What's only tested
`stet test --scripts` tests the rest, mostly by comparing generated sessions with a plain model.
- **Columns.** This covers where in its line a caret lands, and so that it comes back to its column after a short line or a tab. It also covers `caret_points`, what a click, a drag or a rectangle selects, and which selection a drop finds beside invisible characters.
- **Characters of several code points.** It's tested that no caret is ever inside one, and that `set_selections` accepts every boundary and nothing else.
- **Going left in a chain,** which is a run of flags, or 32 bytes or more of code points that each might join the one before, as in unbroken Indic syllables or joined emoji. Left takes a shortcut there. The tests also check which text counts as a chain, and that Chinese doesn't.
- **Words.** This covers where a word ends, and which matches are whole words.
- **Finding matches.** It's tested that next match finds the next one, and that all matches selects what repeating it would.
- **Smaller rules.** These are the carets that deleting lines leaves, the direction and preferred column of a merged selection, and the clipboard text of pieces that aren't whole lines.
- **Time and memory.** The scripts in test/ fail if a command is slow on large or awkward text. It's tested that a search's steps keep only what they changed, but memory itself was only measured by hand.
