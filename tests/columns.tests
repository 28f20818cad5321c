import carets { Command, Editor, Point, Region, Selection }
import random
import ./generators { text_of }
import ./pictures { after, editor_of, picture_of }
import ./texts { mark }

test "each caret comes back to its own column after a short line" {
  start = "abc|de\nx\nabcde\nabcde|\r\n\r\nabcdef"
  expect after(start, [:move(:down)]) == "abcde\nx|\nabcde\nabcde\r\n|\r\nabcdef"
  expect after(start, [:move(:down), :move(:down)]) == "abcde\nx\nabc|de\nabcde\r\n\r\nabcde|f"
  expect after(start, [:move(:down), :move(:down), :move(:up), :move(:up)]) == start
}

test "typing or moving sideways forgets the preferred column" {
  expect after("abc|d\nx\nabcd", [:move(:down), :insert("y"), :move(:down)]) == "abcd\nxy\nab|cd"
  expect after("abc|d\nx\nabcd", [:move(:down), :move(:line_end), :move(:down)]) == "abcd\nx\na|bcd"
}

test "the first and last lines lead to the ends of the text, and the column isn't forgotten" {
  expect after("ab|c\nabc", [:move(:up)]) == "|abc\nabc"
  expect after("abc\nab|c", [:move(:down)]) == "abc\nabc|"
  expect after("ab|c\nabc", [:move(:up), :move(:down)]) == "abc\nab|c"
}

test "a tab runs to the next tab stop" {
  width = each(2, 4, 8)
  var editor = editor_of("a\t|b\n0123456789", width)
  editor.apply(:move(:down))
  expect picture_of(editor) == "a\tb\n{"0123456789"[..width]}|{"0123456789"[width..]}"
}

test "a column inside a tab goes to its nearer side, and is remembered" {
  expect after("ab|cd\n\tx\nabcd", [:move(:down)]) == "abcd\n|\tx\nabcd"
  expect after("abc|d\n\tx\nabcd", [:move(:down)]) == "abcd\n\t|x\nabcd"
  expect after("abc|d\n\tx\nabcd", [:move(:down), :move(:down)]) == "abcd\n\tx\nabc|d"
}

test "wide characters take two columns, and accents and a byte order mark take none" {
  expect after("日本|\ne\u{301}bcde", [:move(:down)]) == "日本\ne\u{301}bcd|e"
  expect after("\u{feff}ab\n|a|b", [:move(:up)]) == "\u{feff}|a|b\nab"
}

test "any preferred column can be set" {
  var editor = Editor("ab\ncd")
  editor.set_selections([
    Selection { anchor: 0, head: 0, preferred_column: Int.max_value() },
    Selection { anchor: 1, head: 1, preferred_column: Int.min_value() },
  ])

  editor.apply(:move(:down))
  expect picture_of(editor) == "ab\n|cd|"
}

test "carets on one line each keep their anchor, in whatever order they prefer their columns" {
  var editor = Editor("abc\n0123")
  editor.set_selections([
    Selection { anchor: 0, head: 0, preferred_column: 3 },
    Selection { anchor: 2, head: 2, preferred_column: 1 },
  ])

  var moved = copy editor
  moved.apply(:move(:down))
  expect picture_of(moved) == "abc\n0|12|3" and moved.primary() == 1
  editor.apply(:extend(:down))
  expect picture_of(editor) == "^abc\n012|3"
}

test "carets that meet on a short line merge" {
  expect after("ab|c|d\nx\nabcd", [:move(:down), :move(:down)]) == "abcd\nx\nab|cd"
}

test "a selection is extended down from its caret" {
  expect after("a^bc|d\n\nabcd", [:extend(:down), :extend(:down)]) == "a^bcd\n\nabc|d"
}

test "added carets keep to their column across short lines and tabs" {
  expect after("abcd|e\nx\n\ty", [:add_below, :add_below]) == "abcd|e\nx|\n\t|y"
  expect after("abcde\nx\n\t|y", [:add_above, :add_above]) == "abcd|e\nx|\n\t|y"
}

test "no caret is added beyond the first or last line" {
  expect after("a|b", [each(:add_above, :add_below)]) == "a|b"
  expect after("a|b\ncd", [:add_below, :add_below, :add_above]) == "a|b\nc|d"
}

test "the farthest added caret is the primary one" {
  var editor = editor_of("a\n|b\nc")
  editor.apply(:add_below)
  expect editor.primary() == 1
  editor.apply(:add_above)
  expect editor.primary() == 0
}

test "a caret that's added or moved in column 0 is before any invisible character" {
  expect after("|ab\n\u{1b}[2mb", [:add_below, :insert("#")]) == "#|ab\n#|\u{1b}[2mb"
  expect after("\u{1b}a\n|b", [:add_above]) == "|\u{1b}a\n|b"
  expect after("\u{1b}|a\n\u{feff}b", [:move(:down)]) == "\u{1b}a\n|\u{feff}b"
  expect after("\u{feff}\u{1b}a\n|b", [:move(:up)]) == "\u{feff}|\u{1b}a\nb"
}

test "every way into column 0 ends where :line_start does" (seed: u64) {
  var rng = random.new(seed)
  row = ["", "\u{1b}", "\u{200f}", "\r", "\u{301}", mark][rng.below(6)] + text_of(edit rng, 3)
  var editor = Editor("{row.replace("\n", "")}\n".repeat(3))
  (line, column) = (rng.below(3), -rng.below(3))
  (inside, edge) = (Point { line, column: rng.below(6) }, Point { line, column })
  editor.apply(:select(:caret(inside)))
  start = editor.apply(:move(:line_start)).selections[0].head

  for region in [Region.caret(edge), :range(inside, edge), :rectangle(inside, edge)] {
    expect editor.apply(:select(region)).selections[0].head == start
  }

  for region in [Region.range(edge, inside), :rectangle(edge, inside)] {
    expect editor.apply(:select(region)).selections[0].anchor == start
  }

  for (command, lines) in [
    (Command.move(:up), 1),
    (:add_above, 1),
    (:move(:down), -1),
    (:add_below, -1),
  ] {
    if line + lines < 0 { continue }
    neighbor = Point { line: line + lines, column }
    editor.apply(:select(:rectangle(neighbor, neighbor)))
    expect editor.apply(command).selections.any(each => each.head == start)
  }
}
