// A byte order mark that starts the text.

import carets { Editor, Motion, Point, Selection }
import ./pictures { after, editor_of, picture_of }
import ./texts { mark }

test "typing in a new editor goes after the mark" {
  expect after("{mark}ab", [:insert("#")]) == "{mark}#|ab"
  expect after(mark, [:insert("#")]) == "{mark}#|"
}

test "the mark counts in offsets, but isn't deleted or copied" {
  var editor = Editor("{mark}ab\ncd")
  editor.apply(:add_below)
  editor.apply(:insert("#"))
  expect picture_of(editor) == "{mark}#|ab\n#|cd"

  editor.apply(:move(:text_start))
  expect editor.apply(:delete(:left)).edits.is_empty()
  expect picture_of(editor) == "{mark}|#ab\n#cd"

  editor.set_selections([Selection { anchor: 0, head: 10 }])
  expect editor.selections() == [Selection { anchor: 3, head: 10 }]
  expect editor.apply(:copy_selected).copied == ["#ab\n#cd"]
}

test "every motion stops after the mark" {
  motion = each(Motion.left, :up, :word_left, :line_start, :text_start)
  character = each("a", "+", " ", "\u{301}", mark)
  expect after("{mark}{character}|", [:extend(motion), :extend(motion)]) == "{mark}«{character}»"
  expect after("{mark}{character}|", [:delete(motion), :delete(motion)]) == "{mark}|"
}

test "a drag stops after the mark" {
  (from, to) = (Point { line: -1, column: -1 }, Point { line: 0, column: 1 })
  expect after("{mark}ab", [:select(each(:range(from, to), :rectangle(from, to)))]) == "{mark}^a|b"
}

test "no match includes the mark" {
  expect after("{mark}a ^{mark}a|", [:add_next_match]) == "{mark}a ^{mark}a|"
  expect after("{mark}a ^a|", [:add_next_match]) == "{mark}^a| ^a|"
}

test "offset 0 stands for the place after the mark, and an offset inside it is refused" {
  var editor = editor_of("|{mark}|a")
  expect editor.selections() == [Selection.caret(3)]
  offset = each(1, 2)
  expect editor.set_selections([Selection.caret(offset)]) fails :misplaced(offset)
}

test "a mark that an edit brings to the start stays there" {
  expect after("|a{mark}b", [:delete(:right)]) == "{mark}|b"
  expect after("|a{mark}b", [:delete(:right), :insert("x")]) == "{mark}x|b"
  expect after("^a|{mark}^b|c", [:cut_selected]) == "{mark}|c"
  expect after("|b", [:paste("{mark}a"), :delete(:text_start)]) == "{mark}|b"
}

test "a mark anywhere else is an ordinary character" {
  expect after("a\n{mark}|b", [:move(:line_start)]) == "a\n|{mark}b"
  expect after("a{mark}|b", [:delete(:left)]) == "a|b"
}
