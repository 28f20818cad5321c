// Selects other occurrences of the selected text, and passes over those that aren't wanted.

import ./characters { is_stop, is_within_line }
import ./occurrences
import ./selections { Selection, SelectionSet, are_apart, are_in, holds }
import ./words

// What a search has learned about which matches are wanted.
pub data Scope {
  // True once a caret has selected its word.
  is_whole_words: Bool = false,

  // The text that was skipped or dropped, oldest first. None of these is a bare caret.
  passed_over: List<Selection> = [],
}

pub spec fn Scope.is_in(self, text: [u8]) -> Bool {
  every passed in @passed_over { passed.is_in(text) and not passed.is_empty() }
}

// Says that `found` has the same text as the primary selection, and that none of it is selected yet
// or was passed over.
spec fn is_match(text: [u8], set: SelectionSet, scope: Scope, found: Selection) -> Bool {
  primary = set.items[set.primary]
  primary.is_in(text)
    and found.is_in(text)
    and found.anchor < found.head
    and text[found.anchor..found.head] == text[primary.start()..primary.end()]
    and every selection in set.items {
      selection.is_empty() or not overlap(selection, found.anchor, found.head)
    }
    and every passed in scope.passed_over { not overlap(passed, found.anchor, found.head) }
}

spec fn overlap(selection: Selection, start: Int, end: Int) -> Bool {
  selection.start() < end and start < selection.end()
}

// Says that `after` is `before`, or that a bare caret has grown within its line.
spec fn is_widened(text: [u8], before: Selection, after: Selection) -> Bool {
  after == before
    or (before.is_empty()
      and after.anchor <= before.head <= after.head
      and is_within_line(text, after.anchor, after.head))
}

spec fn has_widened(text: [u8], before: SelectionSet, after: SelectionSet) -> Bool {
  opaque
  any widened: List<Selection> {
    widened.size == before.items.size
      and after.is_made_of(widened, widened[before.primary])
      and every index, selection in before.items { is_widened(text, selection, widened[index]) }
  }
}

// Says what `add_next` may do. This leaves open which match is next, and where a word ends.
pub spec fn has_added_next(
  text: [u8],
  scope: Scope,
  before: SelectionSet,
  after: SelectionSet,
) -> Bool {
  opaque
  if before.items[before.primary].is_empty() {
    has_widened(text, before, after)
  } else {
    identical(after, before) or any found: Selection {
      is_match(text, before, scope, found) and after.is_made_of(before.items + [found], found)
    }
  }
}

// Says that matches were added and nothing else, and that no selection of text was changed.
spec fn has_added_matches(
  text: [u8],
  scope: Scope,
  before: SelectionSet,
  after: SelectionSet,
) -> Bool {
  before.items.all(selection => selection.is_empty() or after.items.has(selection))
    and after.items.all(item => before.items.has(item) or is_match(text, before, scope, item))
}

// Says what `add_all` may do. This leaves open whether it finds every match.
pub spec fn has_added_all(
  text: [u8],
  scope: Scope,
  before: SelectionSet,
  after: SelectionSet,
) -> Bool {
  opaque
  any start: SelectionSet {
    is_from_caret = before.items[before.primary].is_empty()
    (if is_from_caret { has_widened(text, before, start) } else { identical(start, before) })
      and has_added_matches(text, scope, start, after)
      and after.items[after.primary] == start.items[start.primary]
  }
}

// Says that a skip is a next match, and then a drop of the selection that was primary.
pub spec fn has_skipped(
  text: [u8],
  scope: Scope,
  before: SelectionSet,
  after: SelectionSet,
) -> Bool {
  opaque
  skipped = before.items[before.primary]
  if skipped.is_empty() { return has_added_next(text, scope, before, after) }
  any added: SelectionSet {
    has_added_next(text, scope, before, added)
      and any index, item in added.items { item == skipped and has_removed(added, index, after) }
  }
}

// Says that the last selection that `at` is in was removed. If it's in none, nothing changed.
pub spec fn has_dropped(at: Size, before: SelectionSet, after: SelectionSet) -> Bool {
  opaque
  if every item in before.items { at < item.start() or item.end() < at } {
    return identical(after, before)
  }

  any index, item in before.items {
    item.start() <= at <= item.end()
      and every later in index + 1..before.items.size { at < before.items[later].start() }
      and has_removed(before, index, after)
  }
}

spec fn has_removed(before: SelectionSet, index: Size, after: SelectionSet) -> Bool {
  if before.items.size == 1 { identical(after, before) } else { after.is_without(before, index) }
}

// Says that the scope passes over what it did before, any text that's no longer selected, and
// nothing else. If the selections are the same, so is everything else.
pub spec fn Scope.follows(self, earlier: Scope, before: SelectionSet, after: SelectionSet) -> Bool {
  earlier.passed_over.is_prefix_of(@passed_over)
    and every selection in before.items {
      selection.is_empty() or holds(after.items, selection) or @passed_over.has(selection)
    }
    and every passed in @passed_over {
      earlier.passed_over.has(passed)
        or (before.items.has(passed) and not holds(after.items, passed))
    }
    and if after.items == before.items { identical(after, before) and identical(self, earlier) }
}

pub fn add_next(text: Str, edit set: SelectionSet, edit scope: Scope) {
  proved require are_in(set.items, text) and scope.is_in(text)

  claim are_in(set.items, text) and has_added_next(text, old scope, old set, set)
  claim every selection in (old set).items { holds(set.items, selection) }
  claim scope.follows(old scope, old set, set) and scope.passed_over == old scope.passed_over
  claim if not (old set).items[(old set).primary].is_empty() {
    has_added_matches(text, old scope, old set, set) and identical(scope, old scope)
  }

  if set.items[set.primary].is_empty() {
    select_words(text, edit set, edit scope)
  } else if next_match(text, set, scope) is some(found) {
    set.add([found], 0)
    proof selections.disjoint_ones_stay(set, (old set).items + [found], found)
  }
}

pub fn add_all(text: Str, edit set: SelectionSet, edit scope: Scope) {
  proved require are_in(set.items, text) and scope.is_in(text)

  claim are_in(set.items, text) and has_added_all(text, old scope, old set, set)
  claim every selection in (old set).items { holds(set.items, selection) }
  claim scope.follows(old scope, old set, set) and scope.passed_over == old scope.passed_over

  if set.items[set.primary].is_empty() { select_words(text, edit set, edit scope) }
  if set.items[set.primary].is_empty() { return }
  add_matches(text, edit set, scope)

  // A caret that became a word is gone, so a step that did that has changed the selections.
  spec primary = (old set).items[(old set).primary]
  prove holds([set.items[set.primary]], primary)
  prove if primary.is_empty() { not set.items.has(primary) }
}

fn add_matches(text: Str, edit set: SelectionSet, scope: Scope) {
  proved require are_in(set.items, text) and scope.is_in(text)
  proved require not set.items[set.primary].is_empty()

  claim are_in(set.items, text) and has_added_matches(text, scope, old set, set)
  claim every selection in (old set).items { holds(set.items, selection) }
  claim set.items[set.primary] == (old set).items[(old set).primary]

  found = all_matches(text, set, scope)
  spec wanted = set.items + found
  set = SelectionSet(set.items + found, set.primary)
  proof selections.disjoint_ones_stay(set, wanted, wanted[(old set).primary])
}

pub fn skip(text: Str, edit set: SelectionSet, edit scope: Scope) {
  proved require are_in(set.items, text) and scope.is_in(text)

  claim are_in(set.items, text) and has_skipped(text, old scope, old set, set)
  claim scope.follows(old scope, old set, set)

  skipped = set.items[set.primary]
  add_next(text, edit set, edit scope)
  if skipped.is_empty() { return }
  drop_at(skipped.start(), edit set, edit scope)

  // The skipped selection is gone, unless nothing has changed.
  prove not set.items.has(skipped) or (identical(set, old set) and identical(scope, old scope))
}

// Removes the selection that `at` is in or at an end of, or the later of two that touch there.
pub fn drop_at(at: Size, edit set: SelectionSet, edit scope: Scope) {
  claim has_dropped(at, old set, set) and scope.follows(old scope, old set, set)
  claim every item in set.items { (old set).items.has(item) }

  if set.items.find_last_where(item => item.start() <= at <= item.end()) is some(index) {
    pass_over(index, edit set, edit scope)
  }
}

// Removes a selection, unless it's the only one, and keeps later matches out of its text.
fn pass_over(index: Size, edit set: SelectionSet, edit scope: Scope) {
  require index < set.items.size

  if set.items.size == 1 { return }
  if not set.items[index].is_empty() { scope.passed_over.push(set.items[index]) }
  set.remove(index)
}

fn select_words(text: Str, edit set: SelectionSet, edit scope: Scope) {
  proved require are_in(set.items, text) and set.items[set.primary].is_empty()

  claim are_in(set.items, text) and has_widened(text, old set, set)
  claim every selection in (old set).items { holds(set.items, selection) }
  claim holds([set.items[set.primary]], (old set).items[(old set).primary])
  claim scope.follows(old scope, old set, set) and scope.passed_over == old scope.passed_over

  widened = with_words_selected(text, set)
  if widened.items != set.items { scope.is_whole_words = true }
  set = widened
}

fn next_match(text: Str, set: SelectionSet, scope: Scope) -> Selection? {
  proved require are_in(set.items, text) and scope.is_in(text)
  proved require not set.items[set.primary].is_empty()

  claim if result is some(found) { is_match(text, set, scope, found) }

  primary = set.items[set.primary]
  wanted = text[primary.start()..primary.end()]

  // The search starts after the primary selection, and wraps around to end before it.
  taken = taken_in(text, set, scope)
  first = taken.count(item => item.start() < primary.end())
  for step in 0..taken.size + 1 {
    (start, end) = gap_before(text, taken, (first + step) % (taken.size + 1))
    if find(text, wanted, scope.is_whole_words, start, end) is some(found) { return found }
  }

  none
}

// Next match takes a gap's first match, and then goes on from the end of that one. So whichever
// gap it starts in, it ends up with these.
fn all_matches(text: Str, set: SelectionSet, scope: Scope) -> List<Selection> {
  proved require are_in(set.items, text) and scope.is_in(text)
  proved require not set.items[set.primary].is_empty()

  claim are_apart(result) and every found in result { is_match(text, set, scope, found) }

  primary = set.items[set.primary]
  wanted = text[primary.start()..primary.end()]
  taken = taken_in(text, set, scope)
  var all = List<Selection>()
  for gap in 0..taken.size + 1 {
    invariant are_apart(all) and every found in all { is_match(text, set, scope, found) }
    invariant if gap <= taken.size {
      every found in all { gap > 0 and found.head <= taken[gap - 1].start() }
    }

    (start, end) = gap_before(text, taken, gap)
    var from = start
    while find(text, wanted, scope.is_whole_words, from, end) is some(found) {
      decreases end - from
      invariant is_stop(text, from) and start <= from <= end
      invariant are_apart(all)
        and every done in all { is_match(text, set, scope, done) and done.head <= from }

      all.push(found)
      from = found.head
    }
  }

  all
}

// Returns the text that no match may overlap. Only the gaps in it are searched.
fn taken_in(text: Str, set: SelectionSet, scope: Scope) -> List<Selection> {
  proved require are_in(set.items, text) and scope.is_in(text)

  claim are_apart(result) and are_in(result, text)
  claim every selection in set.items { selection.is_empty() or holds(result, selection) }
  claim every passed in scope.passed_over { holds(result, passed) }

  selected = set.items.filter(item => not item.is_empty())
  if scope.passed_over.is_empty() { return selected }

  // These can overlap, since a caret may have selected a word that was partly passed over.
  SelectionSet(selected + scope.passed_over, 0).items
}

// Returns the start and the end of the gap before `taken[index]`, or of the one after them all.
fn gap_before(text: Str, taken: [Selection], index: Size) -> (Size, Size) {
  require index <= taken.size
  proved require are_apart(taken) and are_in(taken, text)

  claim is_stop(text, result.0) and result.0 <= result.1 <= text.size
  claim every before in 0..index { taken[before].end() <= result.0 }
  claim every after in index..taken.size { result.1 <= taken[after].start() }

  start = if index == 0 { characters.first_boundary(text) } else { taken[index - 1].end() }
  (start, if index == taken.size { text.size } else { taken[index].start() })
}

// Returns the first match between two boundaries that doesn't cut a character in two, and that's a
// whole word if it has to be.
fn find(text: Str, wanted: Str, is_whole_words: Bool, start: Size, end: Size) -> Selection? {
  proved require not wanted.is_empty() and is_stop(text, start)

  claim if result is some(found) {
    found.is_in(text)
      and start <= found.anchor < found.head <= end
      and text.bytes[found.anchor..found.head] == wanted.bytes
  }

  gap = text.bytes[start..end]
  var at: Size = try gap.find_bytes(wanted), stride: Size = 0

  // Each end of the match is rounded up from where it last was, so no character is scanned twice.
  var anchor = start, head = start
  loop {
    decreases gap.size - at

    // `at` is an occurrence, and `stride` is how far it is from the one before.
    invariant appears_at(gap, wanted.bytes, at)
    invariant if stride > 0 {
      appears_at(gap, wanted.bytes, at - stride)
        and occurrences.is_next(gap, wanted.bytes, at - stride, at)
    }

    anchor = characters.round_up(text, anchor, start + at)
    head = characters.round_up(text, head, start + at + wanted.size)
    is_uncut = anchor == start + at and head == anchor + wanted.size
    if is_uncut and (not is_whole_words or words.stands_alone(text, anchor, head)) {
      return Selection { anchor, head }
    }

    next = try occurrences.after(gap, wanted, at, stride)
    (at, stride) = (next, next - at)
  }
}

// Each caret selects the word that it touches, if there is one.
fn with_words_selected(text: Str, set: SelectionSet) -> SelectionSet {
  proved require are_in(set.items, text)

  claim are_in(result.items, text)
  claim has_widened(text, set, result)
  claim every selection in set.items { holds(result.items, selection) }

  var items = List<Selection>(), word: Selection? = none
  for index, selection in set.items {
    invariant items.size == index and are_in(items, text)
    invariant every done in 0..index { is_widened(text, set.items[done], items[done]) }
    invariant if word is some(last) {
      last.is_in(text)
        and is_within_line(text, last.anchor, last.head)
        and every later in index..set.items.size { last.anchor <= set.items[later].head }
    }

    if not selection.is_empty() {
      items.push(selection)
      continue
    }

    // Carets in one word share a scan of it.
    is_in_last_word = word is some(last) and selection.head <= last.end()
    if not is_in_last_word { word = words.around(text, selection.head) }

    items.push(word else selection)
  }

  SelectionSet(items, set.primary)
}
