fn merged(ends: [(Size, Size)]) -> List<(Size, Size)> {
  selections = ends.map(((anchor, head)) => Selection { anchor, head })
  SelectionSet(selections, 0).items.map(item => (item.anchor, item.head))
}

test "selections are sorted, and keep their directions" {
  expect merged([(9, 7), (5, 5), (0, 2)]) == [(0, 2), (5, 5), (9, 7)]
}

test "carets at one place become one" { expect merged([(3, 3), (3, 3), (3, 3)]) == [(3, 3)] }

test "a selection absorbs a caret that touches it" {
  at = each(2, 3, 5)
  expect merged([(at, at), (5, 2)]) == [(5, 2)]
}

test "selections that only touch stay apart, even with a caret between them" {
  expect merged([(0, 2), (2, 4)]) == [(0, 2), (2, 4)]
  expect merged([(2, 4), (2, 2), (0, 2)]) == [(0, 2), (2, 4)]
}

test "a chain of overlaps becomes one selection, which faces as the first did" {
  expect merged([(4, 8), (0, 3), (5, 2)]) == [(0, 8)]
  expect merged([(4, 8), (3, 0), (5, 2)]) == [(8, 0)]
}

test "a merged selection has the preferred column of the caret that survives" {
  first = Selection { anchor: 0, head: 4, preferred_column: 10 }
  second = Selection { anchor: 2, head: 6, preferred_column: 20 }
  expect SelectionSet([first, second], 0).items == [Selection { ..second, anchor: 0 }]
}

test "the primary selection is followed through sorting and merging" {
  selections = [Selection.caret(7), Selection { anchor: 5, head: 9 }, Selection.caret(1)]
  expect SelectionSet(selections, 0).primary == 1
  expect SelectionSet(selections, 2).primary == 0
}
