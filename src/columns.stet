// Converts between offsets and the columns that a fixed-width screen shows, counted from 0.

import unicode
import ./characters { is_stop }
import ./lines { Line }

// The upper limit keeps the columns of the longest possible line within an Int.
pub type TabWidth = Int where 1 <= it <= 10_000

// Measures one line. It carries on from where it last stopped, so measuring any number of carets
// from left to right takes one pass.
pub type Ruler {
  pub readonly text: Str,
  pub readonly line: Line,
  tab_width: TabWidth,
  at: Size,
  column: Int,

  // The character at `at`, if it has been measured. One character can be as long as a line.
  ahead: Glyph? = none,
}
  claim @line.is_in(@text) and @line.has(@at) and @text.is_boundary(@at) and @column >= 0
  claim if @ahead is some(glyph) {
    @at + glyph.size <= @line.end and @text.is_boundary(@at + glyph.size)
  }

data Glyph { size: Size, width: Int }

// The text between two boundaries.
pub data Span { start: Size, end: Size }

pub fn Ruler.new(text: Str, line: Line, tab_width: TabWidth) -> Ruler {
  proved require line.is_in(text)

  Ruler { text, line, tab_width, at: line.start, column: 0 }
}

// Returns the column of a boundary in the line.
pub fn Ruler.column_of(edit self, offset: Size) -> Int {
  require @line.start <= offset <= @line.end
  proved require @text.is_boundary(offset)

  if offset < @at { @rewind() }
  for character in unicode.graphemes(@text[@at..offset]) {
    @column = add_columns(@column, @width_of(character))
  }

  @at = offset
  @ahead = none
  @column
}

// Returns the line's nearest boundary to the column. The middle of a tab or a wide character goes
// to its left side. Column 0, or any left of it, is the start of the line, and any other is on the
// far side of the invisible characters in it.
pub fn Ruler.offset_at(edit self, column: Int) -> Size {
  claim is_stop(@text, result) and @line.has(result)
  claim if column <= 0 { result == @line.start }

  if column <= 0 { return @line.start }
  @seek(column)
  if @ahead is some(glyph) and column - @column > glyph.width / 2 { @at + glyph.size } else { @at }
}

// Returns the character that fills the column, if the line reaches it.
pub fn Ruler.character_in(edit self, column: Int) -> Span? {
  require column >= 0

  claim if result is some(character) {
    is_stop(@text, character.start)
      and is_stop(@text, character.end)
      and @line.has(character.start)
      and @line.has(character.end)
  }

  @seek(column)
  glyph = try @ahead
  Span { start: @at, end: @at + glyph.size }
}

// Says whether any of the text between two boundaries takes a column.
pub fn Ruler.shows_any(self, start: Size, end: Size) -> Bool {
  proved require start <= end and @text.is_boundary(start) and @text.is_boundary(end)

  for character in unicode.graphemes(@text[start..end]) {
    if @is_visible(character) { return true }
  }

  false
}

// Returns the invisible characters on both sides of a boundary, which may be none. Every boundary
// among them is drawn in the same column.
pub fn Ruler.invisible_run_at(self, offset: Size) -> Span {
  require @line.has(offset)
  proved require @text.is_boundary(offset)

  claim @line.start <= result.start <= offset <= result.end <= @line.end

  var run = Span { start: @line.start, end: offset }, at = @line.start
  for character in unicode.graphemes(@text[@line.start..offset]) {
    at += character.size
    if @is_visible(character) { run.start = at }
  }

  for character in unicode.graphemes(@text[offset..@line.end]) {
    if @is_visible(character) { break }
    run.end += character.size
  }

  run
}

// Stops before the character that fills the column, or else at the end of the line.
fn Ruler.seek(edit self, column: Int) {
  require column >= 0

  if column < @column { @rewind() }
  if column - @column >= (@ahead?.width else 0) { @advance_to(column) }
}

// Passes each character that ends at or before the column.
fn Ruler.advance_to(edit self, column: Int) {
  require @column <= column

  @ahead = none
  for character in unicode.graphemes(@text[@at..@line.end]) {
    invariant _rest.rest.bytes == @text.bytes[@at..@line.end]

    width = @width_of(character)
    if column - @column < width {
      @ahead = Glyph { size: character.size, width }
      return
    }

    @at += character.size
    @column += width
  }
}

fn Ruler.rewind(edit self) {
  @at = @line.start
  @column = 0
  @ahead = none
}

// Returns the width of the character that the ruler has reached. A tab runs to the next tab stop.
fn Ruler.width_of(self, character: Str) -> Int {
  if character == "\t" {
    @tab_width - @column % @tab_width
  } else {
    unicode.display_width(character)
  }
}

// A tab takes at least one column wherever it is, so this holds for any character of the line.
fn Ruler.is_visible(self, character: Str) -> Bool { @width_of(character) > 0 }

// Nothing that fits in memory is wide enough to overflow this, but the unicode package doesn't
// claim that a character's width is limited by its size.
pub fn add_columns(column: Int, width: Int) -> Int { column + width }
