import carets { Point, Region }
import random
import ./generators { document_with_invisibles, point_of }
import ./pictures { after, editor_of, picture_of }
import ./twins { Twins }

fn at(line: Int, column: Int) -> Point { Point { line, column } }

fn dragged(text: Str, from: Point, to: Point) -> Text {
  after(text, [:select(:rectangle(from, to))])
}

test "a click or a drag replaces the selections, or adds to them" {
  expect after("a|b\n\tc", [:select(:caret(at(1, 4)))]) == "ab\n\t|c"
  expect after("a|b\n\tc", [:add(:caret(at(1, 4)))]) == "a|b\n\t|c"
  expect after("|ab\ncd|", [:add(:range(at(1, 1), at(0, 0)))]) == "«ab\nc»d|"
  expect after("|ab\ncd", [:add(:rectangle(at(0, 1), at(1, 2)))]) == "|a^b|\nc^d|"
}

test "a rectangle selects the same columns of each line, and faces the way of the drag" {
  expect dragged("abcd\r\nefgh\nijkl", at(0, 1), at(1, 3)) == "a^bc|d\r\ne^fg|h\nijkl"
  expect dragged("abcd\r\nefgh\nijkl", at(2, 3), at(1, 1)) == "abcd\r\ne«fg»h\ni«jk»l"
}

test "a rectangle goes by columns on the screen" {
  expect dragged("\tab\n日本語\n012345", at(0, 4), at(2, 6)) == "\t^ab|\n日本^語|\n0123^45|"
}

test "a rectangle leaves out a line that doesn't reach it, so Backspace stays inside it" {
  rectangle: Region = :rectangle(at(0, 2), at(3, 4))
  expect after("abcde\nx\nxy\nabc", [:select(rectangle)]) == "ab^cd|e\nx\nxy\nab^c|"
  expect after("abcde\nx\nxy\nabc", [:select(rectangle), :delete(:left)]) == "ab|e\nx\nxy\nab|"
}

test "a rectangle selects a tab that it only partly covers, and doesn't skip the line" {
  rectangle: Region = :rectangle(at(0, 0), at(3, 2))
  text = "    a\n\tb\n\n    c"
  expect after(text, [:select(rectangle)]) == "^  |  a\n^\t|b\n\n^  |  c"
  expect after(text, [:select(rectangle), :insert("x")]) == "x|  a\nx|b\n\nx|  c"
}

test "a rectangle selects a wide character that it only partly covers" {
  expect dragged("abcd\n日本\nabcd", at(0, 0), at(2, 1)) == "^a|bcd\n^日|本\n^a|bcd"
}

test "of two characters that a rectangle partly covers, it selects the left one" {
  expect dragged("\t\tb", at(0, 5), at(0, 3)) == "«\t»\tb"
  expect dragged("\t\tb", at(0, 3), at(0, 5)) == "^\t|\tb"
}

test "a rectangle has its left edge's column, and not its right edge's" {
  expect dragged("\t\tb", at(0, 4), at(0, 5)) == "\t^\t|b"
  expect dragged("\t\tb", at(0, 3), at(0, 4)) == "^\t|\tb"
  expect dragged("\t\tb", at(0, -2), at(0, 1)) == "^\t|\tb"
  expect dragged("\t\tb", at(0, each(-2, 0)), at(0, 0)) == "|\t\tb"
  expect dragged("\t\tb", at(0, 1), at(0, 1)) == "|\t\tb"
}

test "a rectangle's edges stay at their nearer sides if anything visible is between them" {
  expect dragged("\ta\tb", at(0, 3), at(0, 6)) == "\t^a|\tb"
}

test "a rectangle that holds only invisible characters takes in a visible one too" {
  rectangle: Region = :rectangle(at(0, 0), at(0, 1))
  expect after("\u{1b}\tb", [:select(rectangle)]) == "^\u{1b}\t|b"
  expect after("\u{1b}\tb", [:select(rectangle), :delete(:left)]) == "|b"
  expect dragged("\t\u{200b}b", at(0, 4), at(0, 3)) == "«\t\u{200b}»b"
  expect dragged("\t\u{200b}\tb", at(0, 3), at(0, 5)) == "^\t\u{200b}|\tb"
}

test "a line with no visible character in a rectangle's columns keeps its invisible ones" {
  expect dragged("ab\n\u{200b}日本\n\u{1b}\nab", at(0, 0), at(3, 1))
    == "^a|b\n^\u{200b}日|本\n^\u{1b}|\n^a|b"
}

test "a rectangle with no text in it puts a caret on every line" {
  expect dragged("abc\n\nabc", at(0, 2), at(2, 2)) == "ab|c\n|\nab|c"
  expect dragged("abc\n\na", at(0, 7), at(2, 9)) == "abc|\n|\na|"
}

test "after a rectangle that's wholly to the right of the text, Backspace deletes as usual" {
  expect after("ab\ncd\nef", [:select(:rectangle(at(0, 5), at(2, 9))), :delete(:left)])
    == "a|\nc|\ne|"
}

test "after a straight drag down, Backspace removes an empty line" {
  expect after("abcd\n\nabcd", [:select(:rectangle(at(0, 2), at(2, 2))), :delete(:left)])
    == "a|cd|\na|cd"
}

test "a rectangle's carets prefer its column" {
  expect after("abc\nx\nabc", [:select(:rectangle(at(0, 2), at(1, 2))), :add_below])
    == "ab|c\nx|\nab|c"
}

test "a drag may leave the text" {
  before = at(Int.min_value(), Int.min_value())
  beyond = at(Int.max_value(), Int.max_value())
  expect dragged("ab\nc", before, beyond) == "^ab|\n^c|"
  expect dragged("ab\nc", before, before) == "|ab\nc"
  expect dragged("ab\nc", beyond, beyond) == "ab\nc|"
  expect after("ab\nc", [:select(:range(beyond, before))]) == "«ab\nc»"
}

test "the selection at which the drag ended is the primary one" {
  expect after("a\nb\nc", [:select(:rectangle(at(0, 0), at(2, 1))), :keep_primary]) == "a\nb\n^c|"
  expect after("a\nb\nc|", [:add(:rectangle(at(1, 0), at(0, 1))), :keep_primary]) == "^a|\nb\nc"
}

test "carets are drawn at their lines and columns" {
  editor = editor_of("|a\t|日|\r\n\n«x\ny»\n|", 8)
  expect editor.caret_points() == [at(0, 0), at(0, 8), at(0, 10), at(2, 0), at(4, 0)]
}

test "carets are drawn after tabs of the greatest and the least width" {
  expect editor_of("a\t|b\t|", 10_000).caret_points() == [at(0, 10_000), at(0, 20_000)]
  expect editor_of("a\t|b\t|", 1).caret_points() == [at(0, 2), at(0, 4)]
}

test "a rectangle from column 0 takes a line's leading invisible characters" {
  var editor = editor_of("\u{1b}[1ma\n\u{1b}[2mb")
  editor.apply(:select(:rectangle(at(0, 0), at(1, 3))))
  expect editor.apply(:cut_selected).copied == ["\u{1b}[1m", "\u{1b}[2m"]
  expect picture_of(editor) == "|a\n|b"
}

test "a click or a drag in column 0, or left of it, goes to the start of the line" {
  column = each(0, -1, Int.min_value())
  expect after("a\n\u{1b}b", [:select(:caret(at(1, column)))]) == "a\n|\u{1b}b"
  expect after("\u{200f}ab", [:select(:range(at(0, 1), at(0, column)))]) == "«\u{200f}a»b"
}

test "any other column means the far side of an invisible character" {
  expect after("a\u{1b}b", [:select(:caret(at(0, 1)))]) == "a\u{1b}|b"
  expect after("\u{1b}\tb", [:select(:caret(at(0, 1)))]) == "\u{1b}|\tb"
}

// Returns the offset of the character that fills each column, with tabs 4 wide.
fn cells_of(characters: [Str]) -> List<Size> {
  var cells = List<Size>(), offset = 0
  for character in characters {
    width = match character {
      "\t" => 4 - cells.size % 4
      "日" => 2
      "a" => 1
      else => 0
    }

    cells.grow_by(width, offset)
    offset += character.size
  }

  cells
}

test "a rectangle selects some of each line's visible text in its columns, and none outside them" {
  kinds = ["", "a", "\t", "日", "\u{1b}"]
  characters = [kinds[each(0..5)], kinds[each(0..5)], kinds[each(0..5)], kinds[each(0..5)]]
  cells = cells_of(characters)

  // The line below is long enough that the rectangle always has text on it.
  line = characters.join("")
  var editor = editor_of("{line}\n{"x".repeat(20)}")
  for from in -2..cells.size + 2 {
    for to in -2..cells.size + 2 {
      covered = cells[min(from, to).clamp(0, cells.size)..max(from, to).clamp(0, cells.size)]
      row = editor.apply(:select(:rectangle(at(0, from), at(1, to)))).selections[0]
      if not covered.is_empty() {
        expect row.end() <= line.size and covered.any(offset => row.start() <= offset < row.end())
        expect (row.anchor < row.head) == (from < to)
      }

      expect cells.all(offset => covered.has(offset) or not (row.start() <= offset < row.end()))
    }
  }
}

test "the model agrees on any rectangle among invisible characters" (seed: u64) {
  var rng = random.new(seed)
  text = document_with_invisibles(edit rng)
  var twins = Twins(text, tab_width: 1 + rng.below(5))
  for _ in 0..20 {
    rectangle = Region.rectangle(point_of(edit rng), point_of(edit rng))
    twins.apply(:select(rectangle))
  }
}
