# Reviews

## 2027-01-07, after "Delete whole lines"
**No bug found.** All of this was run through a program outside the package.
- 300,000 generated commands of every kind, against a new model in Python with its own reading of characters and words. Only the width of a single character came from the package. The texts mixed tabs, CR LF, lone CRs, byte order marks, emoji, flags, Hangul, Indic and Thai letters, and unusual blanks. The text, selections, preferred columns, primary selection and `caret_points` always agreed.
- Runs of 36 kinds of character, with up to 240,000 carets, through motions, edits, searches and `:delete_lines`. None took quadratic time, and the slowest command took about 150 ms. Deleting the lines of 2 million matches took 1 s.
- An empty text, the smallest and largest points, tabs 10,000 wide, the demo and README.md's three examples.

### For the owner to decide
Each of these does what README.md or NOTES.md says, but could hurt a user. The worst is first. `|` is a caret, and `^` an anchor.
1. **Cutting selections that touch, and pasting them back, adds line breaks.** On `^one\n|^two\n|six`, a cut and then `:paste_pieces` of what it copied give `one\n\ntwo\nsix`. Likewise `^ab|^ab|` becomes `ab\nab`. Someone who moves neighboring whole lines this way gets a blank line between each pair.
2. **A rename from a caret also changes names that hold a symbol.** On `|id $id my-id`, all matches and typing `key` give `key $key my-key`. In JavaScript or CSS those are other names, and a caller can't say what belongs in a word.
3. **An edit can make a byte order mark that nothing deletes.** Pasting U+FEFF and `x` at the start of `ab`, and pressing Backspace twice, leaves the invisible mark before `ab`. So does deleting line 0 when line 1 starts with a mark, as it can in two files that were joined. Cutting everything leaves it too.
4. **A caret just before an invisible character can't be dropped where it's drawn.** With carets at `a|`, U+200B, `b` and on the next line, `caret_points` gives line 0, column 1 for the first. `:drop` of that point changes nothing, so the next keystroke still lands there.
5. **A rectangle can select an invisible character in place of the visible one.** Columns 0 to 1 of ESC, a tab and `b` select just the escape, so Backspace removes that and leaves the tab.

These gaps are already settled by the owner, and still behave as described:
- A plain `:paste` of the clipboard text loses a line break if the pieces were `a` and `b\n`.
- After a straight drag down `abcd\n\nabcd` in column 2, Backspace also removes the empty line.
- A paste has no size limit: 100 KB at 5,000 carets took 1.4 GB.

## 2027-01-07, a second look
**One bug found, in speed.** No wrong answer was found. All of this was run through a separate project that added the package with `stet add`.
- Every repeating pattern of one to three code points, from 19 kinds, which made 2,508 texts. Each was timed through motions, edits and searches. That found the bug.
- 311 real Python and C files, with LF or CR LF, with or without a byte order mark or a final line break, and with three tab widths. Renaming, deleting the lines of all matches, dealing out a paste, rectangles and `caret_points` agreed with Python's regular expressions and `expandtabs`. Repeating next match gave all matches, and take back undid it.
- The width of each of 282,227 code points, against the C library's `wcwidth`, and 27 sequences by eye. Only 148 code points differ, and they're rare ones, such as trigrams and Arabic's number signs. Each was also tried inside a word.
- Searches of 10,000 next matches, skips or drops among 20,000 matches, taken all the way back. Each came back to its start, within 3 s and 15 MB.

### Bug: going left through a long run of some Indic syllables takes quadratic time
**Input.** `कु` is U+0915 and U+0941. This text is 600 KB, with one caret.
```stet
var editor = Editor("कु".repeat(100_000))
editor.apply(:move(:text_end))
editor.apply(:move(:word_left))
```

**The right answer** is a caret at the start within milliseconds, since README.md says that a command takes time roughly in proportion to the text and the carets. `:move(:word_right)` across the same text takes 2 ms, and `:move(:word_left)` across as many of `कि` takes 6 ms.

**What it did.** That one keystroke took **152 s**. With 10,000, 20,000 and 40,000 syllables it took 1.5 s, 6 s and 26 s.
- Other commands are as slow. With 20,000 syllables, each of these took about 6 s: `:delete(:word_left)` or `:add_next_match` from a caret at the end, and `:move(:left)` or Backspace with a caret after every syllable. `:move(:right)` at those carets took 1 ms.
- The syllables needn't be the same. 20,000 random Devanagari consonants, each with one of the signs U+0941, U+0942, U+0947, U+0948 and U+0902, took 5 s.
- Runs of Bengali `কু`, Gujarati `કુ`, Telugu `కి`, Malayalam `കു`, Burmese `ကို`, Khmer `កុ`, Javanese `ꦏꦸ` and Balinese `ᬓᬸ` grow in the same way. So does a run of 👩 with two U+200D after each.

It takes an unbroken run of thousands, as in pasted spam or generated data. It was fast with a space after every ten syllables, and so were a Sanskrit, a Burmese and a Khmer sentence, each repeated 10,000 times with no spaces.

### For the owner to decide
Both do what NOTES.md says. The five in the review above are still open.
1. **A rectangle that's wholly to the right of the text lets Backspace delete outside it.** On `ab\ncd\nef`, a drag from line 0, column 5 to line 2, column 9, and then Backspace, give `a\nc\ne`. If one of the lines reaches the rectangle, the short ones are left alone. The settled case above is a straight drag, but this one has width.
2. **A subscript, a superscript or a numeral that isn't a decimal digit ends a word.** On `|x x₁ x²`, all matches and typing `y` give `y y₁ y²`, though in Julia those are three names. A caret at the start of the year `二〇二七年` selects only `二`. This goes with item 2 above.
