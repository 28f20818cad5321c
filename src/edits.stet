// Turns selections into edits, and applies those to the text in one pass.

import ./characters { is_stop, mark_size, rounds_to }
import ./selections { Selection, SelectionSet, are_in, carets_merge, is_selected }

// Replaces the bytes from `start` up to `end` with `text`. The offsets of all of a command's edits
// are in the text as it was before that command, so apply them from the last to the first.
pub data Edit { start: Size, end: Size, text: Text }

// Each edit ends before the next one starts, so no byte is removed twice. No two start at one
// offset, so no caret gets its text twice.
pub spec fn are_in_order(edits: [Edit]) -> Bool {
  edits.all(change => change.start <= change.end) and every later in 0..edits.size {
    every earlier in 0..later {
      edits[earlier].end <= edits[later].start and edits[earlier].start < edits[later].start
    }
  }
}

// What a caller gets by making the edits one at a time, from the last to the first, or none if one
// of them is out of range.
pub spec fn applied(text: [u8], edits: [Edit]) -> [u8]? {
  last = edits.last() else return text
  if not (last.start <= last.end <= text.size) { return none }
  applied(text[..last.start] + last.text.bytes + text[last.end..], edits[..edits.size - 1])
}

// Edits that only put back what they remove leave the text as it was.
pub proof fn rewriting_changes_nothing(text: [u8], edits: [Edit]) {
  require every change in edits {
    text.slice(change.start, change.end) == some(change.text.bytes)
  }

  claim applied(text, edits) is some(bytes) and bytes == text

  if edits.size > 0 { rewriting_changes_nothing(text, edits[..edits.size - 1]) }
}

// Edits that are all after a byte order mark leave it at the start of the text.
pub proof fn mark_stays(text: [u8], edits: [Edit]) {
  require every change in edits { mark_size(text) <= change.start }
  claim if applied(text, edits) is some(bytes) { mark_size(text) <= mark_size(bytes) }

  if mark_size(text) > 0 and edits.last() is some(last) and last.start <= last.end <= text.size {
    mark_stays(text[..last.start] + last.text.bytes + text[last.end..], edits[..edits.size - 1])
  }
}

// Says whether the edits remove the byte at offset `at`.
pub spec fn removes(edits: [Edit], at: Int) -> Bool {
  any change in edits { change.start <= at < change.end }
}

spec fn replaces(change: Edit, selection: Selection, piece: [u8]) -> Bool {
  change.start == selection.start() and change.end == selection.end() and change.text.bytes == piece
}

// Each selection is replaced by its piece, unless both are empty, and nothing else is edited.
pub spec fn replace_each(edits: [Edit], selections: [Selection], pieces: [[u8]]) -> Bool {
  pieces.size == selections.size
    and every index, selection in selections {
      (selection.is_empty() and pieces[index].size == 0)
        or any change in edits { replaces(change, selection, pieces[index]) }
    }
    and every change in edits {
      any index, selection in selections { replaces(change, selection, pieces[index]) }
    }
}

// Where an offset of the old text is in the new one. It's after any text that's inserted there.
spec fn shifted(edits: [Edit], at: Int) -> Int {
  at + edits.sum(change => if change.end <= at {
    change.text.size - (change.end - change.start)
  } else {
    0
  })
}

spec fn lands_on(text: Str, edits: [Edit], replaced: Selection, caret: Selection) -> Bool {
  caret == Selection.caret(caret.head)
    and rounds_to(text, shifted(edits, replaced.end()), caret.head)
}

// Each selection has left a caret at the end of what replaced it, and there are no other carets.
// `text` is what the edits produced.
pub spec fn leave_carets(
  text: Str,
  edits: [Edit],
  replaced: SelectionSet,
  left: SelectionSet,
) -> Bool {
  opaque
  every selection in replaced.items {
    any caret in left.items { lands_on(text, edits, selection, caret) }
  }
    and every caret in left.items {
      any selection in replaced.items { lands_on(text, edits, selection, caret) }
    }
    and lands_on(text, edits, replaced.items[replaced.primary], left.items[left.primary])
}

// Replaces each selection with its piece, and leaves a caret after each piece.
pub fn replace_selections(
  edit text: Text,
  edit selections: SelectionSet,
  pieces: [Str],
) -> List<Edit> {
  require pieces.size == selections.items.size
  proved require are_in(selections.items, text)

  claim are_in_order(result) and are_in(selections.items, text)
  claim leave_carets(text, result, old selections, selections)
  claim replace_each(result, (old selections).items, pieces.map(piece => piece.bytes))
  claim every at: Size {
    removes(result, at) == is_selected((old selections).items, at)
  }

  claim applied((old text).bytes, result) is some(bytes) and bytes == text.bytes

  all = List.filled_by(pieces.size, index => {
    selection = selections.items[index]
    Edit { start: selection.start(), end: selection.end(), text: pieces[index] }
  })

  (edits, carets) = apply_leaving_carets(edit text, all)
  prove every index, selection in selections.items {
    lands_on(text, edits, selection, carets[index])
  } by {
    prove shifted(edits, selection.end()) == shifted(all, selection.end())
    shift_to_landing(all, index)
  }

  spec unmerged = carets
  selections = SelectionSet(carets, selections.primary)
  proof carets_merge(selections, unmerged, unmerged[(old selections).primary])
  edits
}

// Applies the edits to the text. Returns the edits to report, and one caret for each of `all`, at
// the end of its new text. An edit that removes and inserts nothing isn't reported, but it still
// leaves a caret.
pub fn apply_leaving_carets(edit text: Text, all: [Edit]) -> (List<Edit>, List<Selection>) {
  proved require are_in_order(all)
  proved require every change in all { is_stop(text, change.start) and is_stop(text, change.end) }

  edits = all.filter(change => change.start < change.end or not change.text.is_empty())
  proof land_in_order(all, text.size)
  text = splice(text, edits)
  (edits, carets_after(text, all))
}

fn splice(text: Str, edits: [Edit]) -> Text {
  proved require are_in_order(edits)
  proved require every change in edits { is_stop(text, change.start) and is_stop(text, change.end) }

  claim result.size == text.size + growth_of(edits)
  claim applied(text.bytes, edits) is some(bytes) and bytes == result.bytes

  var spliced = "", copied_to: Size = 0
  spliced.reserve(room_for(text, edits))
  for index, change in edits {
    invariant copied_to == end_of(edits[..index]) and copied_to <= text.size
    invariant spliced.bytes == front_of(text.bytes, edits[..index])
    invariant spliced.size == copied_to + growth_of(edits[..index])

    spliced.add(text[copied_to..change.start])
    spliced.add(change.text)
    copied_to = change.end
  }

  proof either_direction(text.bytes, edits, text.bytes[copied_to..])
  spliced.add(text[copied_to..])
  spliced
}

// This could only overflow for a text that's far too large for memory.
pub fn room_for(text: Str, edits: [Edit]) -> Size {
  var room: Size = text.size
  for change in edits { room += change.text.size }
  room
}

// Returns a caret at the end of each edit's text. `text` is what the edits produced.
fn carets_after(text: Str, edits: [Edit]) -> List<Selection> {
  proved require every index in 0..edits.size { 0 <= landing(edits, index) <= text.size }
  proved require are_in_order(edits)

  claim are_in(result, text) and result.size == edits.size
  claim every index, caret in result {
    caret == Selection.caret(caret.head) and rounds_to(text, landing(edits, index), caret.head)
  }

  var carets = List<Selection>(), at = characters.first_boundary(text), growth = 0
  for index, change in edits {
    invariant growth == growth_of(edits[..index]) and carets.size == index
    invariant if index == 0 {
      at == mark_size(text)
    } else {
      rounds_to(text, landing(edits, index - 1), at)
    }

    prove if index > 0 { landing(edits, index - 1) <= landing(edits, index) }
    prove landing(edits, index) == change.start + growth + change.text.size
    growth += change.text.size - (change.end - change.start)

    // An edit can join characters, as when a letter is typed before an accent. It can also bring a
    // byte order mark to the start.
    at = characters.round_up(text, at, change.end + growth)
    carets.push(Selection.caret(at))
  }

  carets
}

// The rest of this file is the proof of `splice` and `carets_after`.

spec fn growth_of(edits: [Edit]) -> Int {
  edits.sum(change => change.text.size - (change.end - change.start))
}

// Where an edit's text ends in the new text.
spec fn landing(edits: [Edit], index: Size) -> Int {
  (edits.get(index)?.end else 0) + growth_of(edits[..min(index + 1, edits.size)])
}

proof fn land_in_order(edits: [Edit], size: Size) {
  require are_in_order(edits), end_of(edits) <= size
  claim 0 <= end_of(edits) + growth_of(edits)
  claim every index in 0..edits.size { 0 <= landing(edits, index) <= size + growth_of(edits) }

  if edits.last() is some(last) {
    others = edits[..edits.size - 1]
    land_in_order(others, last.start)
  }
}

spec fn end_of(edits: [Edit]) -> Int { edits.last()?.end else 0 }

proof fn shift_to_landing(edits: [Edit], index: Size) {
  require index < edits.size
  require every other, change in edits { (change.end <= edits[index].end) == (other <= index) }
  claim shifted(edits, edits[index].end) == landing(edits, index)
}

spec fn is_chain(edits: [Edit]) -> Bool {
  last = edits.last() else return true
  others = edits[..edits.size - 1]
  end_of(others) <= last.start <= last.end and is_chain(others)
}

// The new text, as far as the end of the last edit.
spec fn front_of(text: [u8], edits: [Edit]) -> [u8] {
  last = edits.last() else return []
  others = edits[..edits.size - 1]
  if not (end_of(others) <= last.start <= text.size) { return [] }
  front_of(text, others) + text[end_of(others)..last.start] + last.text.bytes
}

// Building the text from the front gives what editing it from the back does.
proof fn either_direction(text: [u8], edits: [Edit], rest: [u8]) {
  require is_chain(edits), end_of(edits) <= text.size
  claim applied(text[..end_of(edits)] + rest, edits) is some(bytes)
    and bytes == front_of(text, edits) + rest

  if edits.last() is some(last) {
    others = edits[..edits.size - 1]
    tail = text[end_of(others)..last.start] + last.text.bytes + rest
    either_direction(text, others, tail)
  }
}
