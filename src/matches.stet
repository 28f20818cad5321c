// Selects other occurrences of the selected text, and passes over those that aren't wanted.

import ./characters { is_stop, is_within_line }
import ./occurrences
import ./selections { Selection, SelectionSet, are_apart, are_in, holds }
import ./words

// What a search has learned about which matches are wanted.
pub data Scope {
  // True once a caret has selected its word.
  is_whole_words: Bool = false,

  // The text that was skipped or dropped, oldest first. None of these is a bare caret.
  passed_over: List<Selection> = [],
}

// Says that `found` has the same text as the primary selection, and that none of it is selected
// yet.
spec fn is_match(text: [u8], set: SelectionSet, found: Selection) -> Bool {
  primary = set.items[set.primary]
  primary.is_in(text)
    and found.is_in(text)
    and found.anchor < found.head
    and text[found.anchor..found.head] == text[primary.start()..primary.end()]
    and every selection in set.items {
      selection.is_empty() or not overlap(selection, found.anchor, found.head)
    }
}

spec fn overlap(selection: Selection, start: Int, end: Int) -> Bool {
  selection.start() < end and start < selection.end()
}

// Says that `after` is `before`, or that a bare caret has grown within its line.
spec fn is_widened(text: [u8], before: Selection, after: Selection) -> Bool {
  after == before
    or (before.is_empty()
      and after.anchor <= before.head <= after.head
      and is_within_line(text, after.anchor, after.head))
}

// Says what `add_next` may do. This leaves open which match is next, and where a word ends.
pub spec fn has_added_next(text: [u8], before: SelectionSet, after: SelectionSet) -> Bool {
  opaque
  if before.items[before.primary].is_empty() {
    any widened: List<Selection> {
      widened.size == before.items.size
        and after.is_made_of(widened, widened[before.primary])
        and every index, selection in before.items { is_widened(text, selection, widened[index]) }
    }
  } else {
    identical(after, before) or any found: Selection {
      is_match(text, before, found) and after.is_made_of(before.items + [found], found)
    }
  }
}

pub fn add_next(text: Str, edit set: SelectionSet, edit scope: Scope) {
  proved require are_in(set.items, text)

  claim are_in(set.items, text) and has_added_next(text, old set, set)
  claim every selection in (old set).items { holds(set.items, selection) }

  if set.items[set.primary].is_empty() {
    select_words(text, edit set, edit scope)
  } else if next_match(text, set, scope) is some(found) {
    set.add([found], 0)
  }
}

pub fn add_all(text: Str, edit set: SelectionSet, edit scope: Scope) {
  proved require are_in(set.items, text)

  if set.items[set.primary].is_empty() { select_words(text, edit set, edit scope) }
  if set.items[set.primary].is_empty() { return }
  set = SelectionSet(set.items + all_matches(text, set, scope), set.primary)
}

pub fn skip(text: Str, edit set: SelectionSet, edit scope: Scope) {
  proved require are_in(set.items, text)

  skipped = set.items[set.primary]
  add_next(text, edit set, edit scope)
  if not skipped.is_empty() { drop_at(skipped.start(), edit set, edit scope) }
}

// Removes the selection that the offset is in or at an end of, or the later of two that touch
// there.
pub fn drop_at(at: Size, edit set: SelectionSet, edit scope: Scope) {
  if set.items.find_last_where(item => item.start() <= at <= item.end()) is some(index) {
    pass_over(index, edit set, edit scope)
  }
}

// Removes a selection, unless it's the only one, and keeps later matches out of its text.
fn pass_over(index: Size, edit set: SelectionSet, edit scope: Scope) {
  require index < set.items.size

  if set.items.size == 1 { return }
  if not set.items[index].is_empty() { scope.passed_over.push(set.items[index]) }
  set.remove(index)
}

fn select_words(text: Str, edit set: SelectionSet, edit scope: Scope) {
  proved require are_in(set.items, text)

  widened = with_words_selected(text, set)
  if widened.items != set.items { scope.is_whole_words = true }
  set = widened
}

fn next_match(text: Str, set: SelectionSet, scope: Scope) -> Selection? {
  proved require are_in(set.items, text) and not set.items[set.primary].is_empty()

  claim if result is some(found) { is_match(text, set, found) }

  primary = set.items[set.primary]
  wanted = text[primary.start()..primary.end()]

  // The search starts after the primary selection, and wraps around to end before it.
  taken = taken_in(text, set, scope)
  first = taken.count(item => item.start() < primary.end())
  for step in 0..taken.size + 1 {
    (start, end) = gap_before(text, taken, (first + step) % (taken.size + 1))
    if find(text, wanted, scope.is_whole_words, start, end) is some(found) { return found }
  }

  none
}

// Next match takes a gap's first match, and then goes on from the end of that one. So whichever
// gap it starts in, it ends up with these.
fn all_matches(text: Str, set: SelectionSet, scope: Scope) -> List<Selection> {
  proved require are_in(set.items, text) and not set.items[set.primary].is_empty()

  primary = set.items[set.primary]
  wanted = text[primary.start()..primary.end()]
  taken = taken_in(text, set, scope)
  var all = List<Selection>()
  for gap in 0..taken.size + 1 {
    (start, end) = gap_before(text, taken, gap)
    var from = start
    while find(text, wanted, scope.is_whole_words, from, end) is some(found) {
      decreases end - from

      all.push(found)
      from = found.head
    }
  }

  all
}

// Returns the text that no match may overlap. Only the gaps in it are searched.
fn taken_in(text: Str, set: SelectionSet, scope: Scope) -> List<Selection> {
  proved require are_in(set.items, text)

  claim are_apart(result) and are_in(result, text)

  selected = set.items.filter(item => not item.is_empty())
  if scope.passed_over.is_empty() { return selected }

  // These can overlap, since a caret may have selected a word that was partly passed over.
  SelectionSet(selected + scope.passed_over, 0).items
}

// Returns the start and the end of the gap before `taken[index]`, or of the one after them all.
fn gap_before(text: Str, taken: [Selection], index: Size) -> (Size, Size) {
  require index <= taken.size

  start = if index == 0 { characters.first_boundary(text) } else { taken[index - 1].end() }
  (start, if index == taken.size { text.size } else { taken[index].start() })
}

// Returns the first match between two boundaries that doesn't cut a character in two.
fn find(text: Str, wanted: Str, is_whole_words: Bool, start: Size, end: Size) -> Selection? {
  proved require not wanted.is_empty() and is_stop(text, start)

  claim if result is some(found) {
    found.is_in(text)
      and start <= found.anchor < found.head <= end
      and text.bytes[found.anchor..found.head] == wanted.bytes
  }

  gap = text.bytes[start..end]
  var at: Size = try gap.find_bytes(wanted), stride: Size = 0

  // Each end of the match is rounded up from where it last was, so no character is scanned twice.
  var anchor = start, head = start
  loop {
    decreases gap.size - at

    // `at` is an occurrence, and `stride` is how far it is from the one before.
    invariant appears_at(gap, wanted.bytes, at)
    invariant if stride > 0 {
      appears_at(gap, wanted.bytes, at - stride)
        and occurrences.is_next(gap, wanted.bytes, at - stride, at)
    }

    anchor = characters.round_up(text, anchor, start + at)
    head = characters.round_up(text, head, start + at + wanted.size)
    is_uncut = anchor == start + at and head == anchor + wanted.size
    if is_uncut and (not is_whole_words or words.stands_alone(text, anchor, head)) {
      return Selection { anchor, head }
    }

    next = try occurrences.after(gap, wanted, at, stride)
    (at, stride) = (next, next - at)
  }
}

// Each caret selects the word that it touches, if there is one.
fn with_words_selected(text: Str, set: SelectionSet) -> SelectionSet {
  proved require are_in(set.items, text)

  claim are_in(result.items, text)
  claim if set.items[set.primary].is_empty() { has_added_next(text, set, result) }
  claim every selection in set.items { holds(result.items, selection) }

  var items = List<Selection>(), word: Selection? = none
  for index, selection in set.items {
    invariant items.size == index and are_in(items, text)
    invariant every done in 0..index { is_widened(text, set.items[done], items[done]) }
    invariant if word is some(last) {
      last.is_in(text)
        and is_within_line(text, last.anchor, last.head)
        and every later in index..set.items.size { last.anchor <= set.items[later].head }
    }

    if not selection.is_empty() {
      items.push(selection)
      continue
    }

    // Carets in one word share a scan of it.
    is_in_last_word = word is some(last) and selection.head <= last.end()
    if not is_in_last_word { word = words.around(text, selection.head) }

    items.push(word else selection)
  }

  SelectionSet(items, set.primary)
}
