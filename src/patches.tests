// Each digit of the number in base 3 says whether a place has nothing, a caret or a selection.
fn selections_of(number: Int) -> List<Selection> {
  var selections = List<Selection>()
  for place, digit in number.to_radix(3, 4).bytes {
    if digit == '1' { selections.push(Selection.caret(2 * place)) }
    if digit == '2' {
      selections.push(Selection { anchor: 2 * place + 1, head: 2 * place })
    }
  }

  selections
}

test "every short list is rebuilt, from no more parts than its changes need" {
  for first in 0..81 {
    for second in 0..81 {
      (earlier, later) = (selections_of(first), selections_of(second))
      parts = parts_of(earlier, later)
      expect rebuild(parts, later) == earlier

      removed = earlier.count(selection => not later.has(selection))
      added = later.count(selection => not earlier.has(selection))
      expect parts.size <= 1 + 2 * removed + added
    }
  }
}

test "selections that stayed are described together" {
  later = List.filled_by(1000, index => Selection.caret(index))
  expect parts_of(later[..400] + later[401..], later) == [:kept(0, 400), :kept(401, 1000)]
}
