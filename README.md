# carets

A Stet package for editing multiline text at many carets at once. Give it a text and a command for each keystroke, and it returns the edits, the surviving selections and the text copied from each. It draws nothing and uses no ports.

Add it with `stet add PATH/TO/carets local/carets`.

```stet
import local/carets { Editor }

fn main() {
  var editor = Editor("red\ngreen\nblue", tab_width: 4)
  editor.apply(:add_below)
  editor.apply(:add_below)                // There's now a caret on each line.
  editor.apply(:paste("1\n2\n3"))         // Each gets one line.

  outcome = editor.apply(:insert(". "))
  Console.print(editor.text)              // 1. red, 2. green and 3. blue
  Console.print("{outcome.edits.size}")   // 3

  editor.apply(:extend(:word_right))
  Console.print(editor.apply(:copy_selected).copied.join(" "))  // red green blue
}
```

demo/main.stet shows more, with the text after each step: `stet build demo/main.stet -o tmp/demo && tmp/demo`.

## Commands
| `editor.apply(…)` | What it does |
|-|-|
| `:insert(text)` | Types at every caret, in place of what's selected. |
| `:paste(text)` | Deals the lines out in order if there's exactly one for each caret. Otherwise each gets the whole text. |
| `:paste_pieces(pieces)` | Gives each selection its own piece, line breaks and all, if there's exactly one for each. Otherwise it's a `:paste` of the pieces' clipboard text, or of "" if they have none. |
| `:copy_selected`, `:cut_selected` | Returns each selection's text. A cut also deletes it. |
| `:delete(motion)` | Deletes what each selection holds, and what each caret would move over. Backspace is `:delete(:left)`. |
| `:delete_lines` | Deletes every line that a caret or a selection is on, and keeps each caret in its column. See [Deleting lines](#deleting-lines). |
| `:move(motion)`, `:extend(motion)` | Moves every caret, or extends every selection as Shift does. |
| `:add_above`, `:add_below` | Each caret adds another on the next line, in its preferred column. |
| `:select(region)`, `:add(region)` | Selects a region, in place of the other selections or as well as them. |
| `:add_next_match` | Also selects the next match of the primary selection. If that's only a caret, each caret selects its word, and the rest of the search takes only whole words. |
| `:add_all_matches` | Adds every match that repeating `:add_next_match` would, in one step. The primary selection stays the primary one. |
| `:skip_match` | Does what `:add_next_match` does, and then drops the selection that was primary, even if there was no next match. From a bare caret, it only selects words. |
| `:drop(point)` | Removes the selection or bare caret where a click on the point would go. A selection's ends count as in it, and of two that touch, the later one goes. If none is there, it removes the last one with an end that's drawn at the same line and column as that place, as beside an invisible character. |
| `:take_back` | Undoes the search's latest step that changed the selections. Given again, it goes further back, as far as the start of the search. |
| `:keep_primary` | Drops every selection but the primary one, which is usually the one added last. |

A motion is `:left`, `:right`, `:up`, `:down`, `:word_left`, `:word_right`, `:line_start`, `:line_end`, `:text_start` or `:text_end`. A region is `:caret(point)`, `:range(from, to)` or `:rectangle(from, to)`.

Every command returns an `Outcome`:
- `edits` are in order, and all of their offsets are in the text as it was before the command. If you keep your own copy of the text, apply them from the last to the first.
- `selections` are in order, in the new text. Each has an `anchor`, and a `head` where its caret is.
- `copied` has each selection's text, after a copy or a cut. `clipboard_text()` joins those with line breaks, or returns none if no text was copied. A piece that already ends with a line break gets no other after it.

An Editor also has `text`, `selections()`, `primary()`, and `caret_points()` for drawing. `set_selections(selections, primary)` sets them by offset, and fails if one is outside the text or inside a character. An Editor is an ordinary value, so for undo you can keep a copy.

## Renaming
This renames the variable `id`, and leaves alone the `id` in `valid`, in the comment and in the quotes.

```stet
import local/carets { Editor, Point }

fn main() {
  var editor = Editor("id = next()\n// A new id.\nif valid(id): save('id', id)")
  editor.apply(:add_next_match)   // The caret selects its word.
  editor.apply(:add_next_match)   // The next match is in the comment,
  editor.apply(:skip_match)       // so pass over it, and take the one in valid(id).
  editor.apply(:add_all_matches)  // This adds the last two.

  editor.apply(:drop(Point { line: 2, column: 26 }))  // That's the wrong one,
  editor.apply(:take_back)                            // so bring it back,
  editor.apply(:drop(Point { line: 2, column: 21 }))  // and drop the one in quotes.

  editor.apply(:insert("key"))
  Console.print(editor.text)
  // key = next()
  // // A new id.
  // if valid(key): save('id', key)
}
```

A *search* is an unbroken run of `:add_next_match`, `:add_all_matches`, `:skip_match`, `:drop` and `:take_back`, none of which edits the text. A copy doesn't end it, nor does a `set_selections` that fails. Any other command ends it, and so does setting the selections, even if nothing changes. A kept copy of an editor has its own search. Until it ends, a search remembers:
- **Whether it takes only whole words.** It does once a caret has selected its word, and then no match has a character of a word directly before or after it. If you start from a selection instead, a match may be part of a longer word.
- **The text that was skipped or dropped.** No later match overlaps that, even after wrapping around. A caret's own word isn't a match, and is always selected whole.
- **Its steps,** for `:take_back`, which restores the two things above as well as the selections. Only what each step changed is kept, so the memory grows with the steps plus the matches.

Neither a skip nor a drop removes the only selection. If the primary one is removed and no new match takes its place, the one before it becomes primary, or the last if it was the first.

## Deleting lines
`:add_all_matches` and then `:delete_lines` remove every line that has a match.
- **Which lines go.** A selection is on every line from its start to its end, whichever way it faces. But if it holds text and ends at the very start of a line, it isn't on that one.
- **Line breaks.** A line goes with its line break. The text's last line has none, so if it goes, the line that's now last loses its own. After a final line break comes an empty last line. If every line goes, one empty line is left.
- **Carets.** Each selection becomes a bare caret on the first remaining line below the lines that it was on, or on the last line if there's none. It goes to its preferred column, or else to the column that its caret was in, and still prefers that column afterward. The primary selection's caret stays the primary one.

## Choosing a paste
The system's clipboard holds plain text, which can't tell a piece's own line breaks from those between pieces. So keep the outcome of the last copy or cut, and paste its pieces for as long as the clipboard still holds its text.

```stet
import local/carets { Command, Outcome }

// `last_copy` is the latest outcome whose `clipboard_text()` you put on the clipboard.
fn paste_command(clipboard: Str, last_copy: Outcome?) -> Command {
  if last_copy is some(outcome) and outcome.clipboard_text() == clipboard {
    :paste_pieces(outcome.copied)
  } else {
    :paste(clipboard)  // Another program has copied something since.
  }
}
```

A cut can leave fewer carets than pieces, since selections that touch leave just one. Pasting those pieces back is then an ordinary paste of their clipboard text. So at one caret, whole lines come back as they were, but "ab" and "ab" get a line break between them.

## Offsets and columns
An offset counts bytes of UTF-8. A `Point { line, column }` is a place on a fixed-width screen, counted from 0. A tab runs to the next tab stop, and a wide character takes two columns. Lines end with LF or CR LF, and aren't wrapped. A character is what a person sees as one, such as a letter with its accents, or a flag.

A byte order mark at the very start of the text stays in the text and counts in offsets, but the text and its first line start after it, so no caret or anchor is ever before it. In `set_selections`, offset 0 stands for the place after it. That also goes for a mark that an edit brings to the start. Anywhere else, it's an ordinary invisible character.

A command takes time roughly in proportion to the text and the carets, whatever the characters are. On one machine, a keystroke took 30 ms at 200,000 carets in 6 MB of text, and 70 ms at one caret in 100 MB, since an edit rebuilds the text. Selecting all of 200,000 matches took 30 ms, and taking that back under 1 ms. Deleting their lines took 60 ms. What's inserted counts once for each caret, and has no limit: 100 KB pasted whole at 5,000 carets made 500 MB of text, and took 1.4 GB of memory.

## Limits
- `$` and `-` end a word, so renaming `id` also finds `$id` and `my-id`. Skip or drop the matches that you don't want.
- A byte order mark that an edit brings to the start of the text can't be deleted.
- A rectangle that's wholly to the right of the text puts a caret at each line's end, where Backspace deletes as usual.

## What's proved
These hold for every call that returns. The claims are on `Editor` and its methods in carets.stet, on the functions in src/ that those claims name, and in proved.stet.

The proofs leave out columns, apart from column 0. So it's only tested that a caret comes back to its column after a short line or a tab, and that a click or a drag selects the right place.

**Selections**
- There's always at least one selection, and the selections are in order and never overlap, before an edit and after it.
- Every selection is inside the text, and never cuts a code point in two. That it's never between a CR and its LF is [checked on every call](#whats-checked-at-run-time).
- No caret or anchor is before a byte order mark that starts the text, and no command deletes or moves that mark.
- After merging, exactly the same text is selected. Each caret is still there, or is part of a selection that it touched, and none is added. Two selections of text that only touch aren't joined, and one that collides with no other is left as it is.
- `set_selections` either fails and changes nothing, or sets the selections that you gave, merged and kept after a leading byte order mark. The one that you named is then primary, or has merged into the primary one.
- If the primary index is in range, `set_selections` accepts any offsets that are at an end of the text or between printable ASCII characters.

**Edits**
- A command's edits never overlap, so no character is deleted twice. Applying them to the old text gives the editor's new text.
- Typing, pasting and cutting replace each selection once, and edit nothing else. The other commands, apart from `:delete` and `:delete_lines`, don't change the text.
- A `:delete` inserts nothing, and removes exactly what's selected and what each bare caret would move over by that motion. How far that is, for a word or for up or down, is only tested.
- `:delete_lines` inserts nothing, and removes every line that a caret or a selection is on, with its line break. Every other line keeps its text, and keeps its line break unless no line remains after it. No line is cut short or joined to another.
- With two or more carets, a `:paste` with exactly one line for each is dealt out in order. Any other `:paste` goes whole to each.
- Pasted pieces replace their selections exactly, if there's one for each. Any other number is pasted as their clipboard text is.
- If every piece ends with a line break, the clipboard text is exactly those pieces, and so is what pasting them at one caret inserts. How other pieces are joined is only tested.
- A copy or a cut returns exactly the text of each selection. Pasting a copy's pieces straight back leaves the text as it was.

**Which selections survive**
- An edit other than `:delete_lines` leaves a caret at the end of what replaced each selection, and no others. A caret only goes further to get past a character that has formed around that place, or a byte order mark that now starts the text. The primary selection's caret stays the primary one.
- `:delete_lines` leaves only bare carets, each with a preferred column. That each selection leaves one, and where it lands, is only tested.
- A copy changes nothing, and `:keep_primary` keeps just the primary selection.
- Moving or extending takes each caret where the motion goes, and then merges those that collide. Moving left or right takes a selection to its own start or end instead.
- Adding carets, a region or a match never loses a selection, though it may merge into another.
- `:add_above` and `:add_below` add a caret on the next line for each one that has such a line, and no others.

**Searches**
- A match that's added has exactly the primary selection's text, and overlaps no text that's selected. Finding the matches, and keeping to whole words, is only tested.
- No match overlaps text that was skipped or dropped, until that step is taken back or the search ends. The search remembers no other text as skipped or dropped.
- If the primary selection is a bare caret, next match and skip can only grow bare carets into selections, each within its line. All matches does that first. That each caret gets its word is only tested.
- After that, all matches adds nothing but matches, changes no selection that holds text, and keeps the primary one.
- If the primary selection holds text, a skip is a next match, and then a drop of the selection that was primary.
- A drop removes just the selection that's where a click would go, or the later of two that touch there, and never the only one. If none is there, it removes at most one, which has an end on the same line. That it's the last one drawn in that column is only tested. If it removes the primary one, the one before it becomes primary, or the last if it was the first.
- After a step that changes the selections, take back leaves the editor exactly as it was before that step, with all that its search remembered. A step that doesn't change them changes nothing, and nor does a take back at the start of a search.
- A copy or a refused `set_selections` keeps the search. After any other command that isn't part of one, or setting the selections, nothing of it is remembered.

**Where a motion goes**
- Left and right pass one character, as the unicode package counts them, unless the text ends there. Going left takes a shortcut in a run of flags, and in a run of 32 bytes or more in which each code point might join the one before, as in Indic syllables and joined emoji. That it finds the same characters there is only tested.
- The start and end of a line or of the text are exact.
- Up and down go to the next line, or from the first or last line to that end of the text. After them a caret prefers the same column as before, or gets a preferred column if it had none. Other motions forget it.
- A click in column 0, or left of it, goes to the start of a line, and so does such an end of a `:range`. That it's the right line is only tested.
- A caret that prefers column 0, or one left of it, goes to the start of the next line when it moves or is added there.
- A word motion gets somewhere unless the text ends there, and either stays in its line or passes just one line break.

**Panics.** Every command ends, as do `set_selections` and `caret_points`. No call panics, except for running out of memory, or at the checks below. But your own code panics if it passes a negative offset, or a tab width that isn't from 1 to 10,000, so test one from outside with `Size.of` or `TabWidth.of`.

## What's checked at run time
A failed check would panic. No input is known to fail one.
- That the unicode package reads each line break as one character of its own. Unicode says so, but the package doesn't claim it, so its answers are checked on every call. The rules above on where carets go and what's deleted rely on this wherever there's a line break. test/large.stet tries every code point beside a line break.
- That a line's width and the size of an edited text don't overflow, which would take a text far too large for memory.

## What's only tested
Generated sessions in tests/ compare the first nine with a plain model, or with the unicode package.
- That a caret is never inside a character of several code points, such as a flag, and that `set_selections` accepts every boundary and nothing else.
- Where in its line a word ends, and so what a caret selects as its word, and how much deleting a word removes. Every assigned code point is tried inside a word.
- Columns, apart from the rule for column 0 above: where in its line a caret lands by moving up or down or by being added, what a click, a drag or a rectangle selects, which place a `:drop`'s point stands for, and `caret_points`. For a rectangle, even column 0 is only tested.
- The carets after `:delete_lines`: that each selection leaves one, the line and column that it lands in, the column that it prefers, and which is the primary one.
- That a drop at the point where a caret is drawn removes a selection, unless there's only one.
- That a rectangle selects some of the visible text in its columns, on every line that has any. Every pair of columns is also tried on short lines of tabs and narrow, wide and invisible characters.
- That next match finds a match if there is one, and that it's the next one. So it's also only tested that all matches selects exactly what repeating next match would.
- When a search takes only whole words, and which matches those are.
- Which way a merged selection faces, and which preferred column it keeps.
- That the clipboard text has each piece's lines and no others, and that pasting it gives each caret its own piece back, if no piece has a line break.
- That a search's steps keep only what they changed. Every pair of short lists of selections is tried, and the memory itself was only measured by hand.
- The time that a command takes. test/large.stet runs large and awkward inputs, and test/patterns.stet runs texts that repeat up to three kinds of code point. Each fails if a command is slow.
