import carets { Editor, InvalidSelections, Selection }
import random
import ./generators { document_of }
import ./pictures { editor_of, picture_of }
import ./texts { boundaries_of }
import ./twins { Twins }

test "selections that are set overlapping are merged before they're typed over" {
  var editor = Editor("abcdef")
  editor.set_selections([Selection { anchor: 2, head: 5 }, Selection { anchor: 1, head: 3 }])
  editor.apply(:insert("x"))
  expect picture_of(editor) == "ax|f"
}

test "a misplaced selection is refused, and changes nothing" {
  var editor = editor_of("é\r\n|e\u{301}")
  offset = each(1, 3, 5, 8, 1 << 56)
  bad = each(Selection { anchor: offset, head: 0 }, Selection { anchor: 0, head: offset })
  expect editor.set_selections([Selection.caret(0), bad]) fails :misplaced(offset)
  expect picture_of(editor) == "é\r\n|e\u{301}"
}

test "there has to be a primary selection" {
  var editor = Editor("a")
  expect editor.set_selections([]) fails :no_primary
  expect editor.set_selections([Selection.caret(0)], 1) fails :no_primary
}

test "a refusal says why" {
  expect "{InvalidSelections.no_primary}" == "there's no selection at the primary index"
  expect "{InvalidSelections.misplaced(3)}" == "offset 3 is inside a character or outside the text"
}

test "a selection can be set at every boundary, and nowhere else" (seed: u64) {
  var rng = random.new(seed)
  text = document_of(edit rng, rng.below(20))
  boundaries = boundaries_of(text)
  for head in 0..text.size + 2 {
    var twins = Twins(text)
    wanted = [Selection { anchor: boundaries[rng.below(boundaries.size)], head }]
    if boundaries.has(head) {
      twins.set_selections(wanted)
    } else {
      expect twins.set_selections(wanted) fails :misplaced(head)
    }
  }
}
