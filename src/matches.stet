// Finds the other occurrences of the selected text that a search may take.

import ./characters { is_stop }
import ./occurrences
import ./scopes { Scope }
import ./selections { Selection, SelectionSet, are_apart, are_in, holds }
import ./words

// Says that `found` has the same text as the primary selection, and that none of it is selected yet
// or was passed over.
pub spec fn is_match(text: [u8], set: SelectionSet, scope: Scope, found: Selection) -> Bool {
  primary = set.items[set.primary]
  primary.is_in(text)
    and found.is_in(text)
    and found.anchor < found.head
    and text[found.anchor..found.head] == text[primary.start()..primary.end()]
    and every selection in set.items {
      selection.is_empty() or not overlap(selection, found.anchor, found.head)
    }
    and every passed in scope.passed_over { not overlap(passed, found.anchor, found.head) }
}

spec fn overlap(selection: Selection, start: Int, end: Int) -> Bool {
  selection.start() < end and start < selection.end()
}

pub fn next_match(text: Str, set: SelectionSet, scope: Scope) -> Selection? {
  proved require are_in(set.items, text) and scope.is_in(text)
  proved require not set.items[set.primary].is_empty()

  claim if result is some(found) { is_match(text, set, scope, found) }

  primary = set.items[set.primary]
  wanted = text[primary.start()..primary.end()]

  // The search starts after the primary selection, and wraps around to end before it.
  taken = taken_in(text, set, scope)
  first = taken.count(item => item.start() < primary.end())
  for step in 0..taken.size + 1 {
    (start, end) = gap_before(text, taken, (first + step) % (taken.size + 1))
    if find(text, wanted, scope.is_whole_words, start, end) is some(found) { return found }
  }

  none
}

// Next match takes a gap's first match, and then goes on from the end of that one. So whichever
// gap it starts in, it ends up with these.
pub fn all_matches(text: Str, set: SelectionSet, scope: Scope) -> List<Selection> {
  proved require are_in(set.items, text) and scope.is_in(text)
  proved require not set.items[set.primary].is_empty()

  claim are_apart(result) and every found in result { is_match(text, set, scope, found) }

  primary = set.items[set.primary]
  wanted = text[primary.start()..primary.end()]
  taken = taken_in(text, set, scope)
  var all = List<Selection>()
  for gap in 0..taken.size + 1 {
    invariant are_apart(all) and every found in all { is_match(text, set, scope, found) }
    invariant if gap <= taken.size {
      every found in all { gap > 0 and found.head <= taken[gap - 1].start() }
    }

    (start, end) = gap_before(text, taken, gap)
    var from = start
    while find(text, wanted, scope.is_whole_words, from, end) is some(found) {
      decreases end - from
      invariant is_stop(text, from) and start <= from <= end
      invariant are_apart(all)
        and every done in all { is_match(text, set, scope, done) and done.head <= from }

      all.push(found)
      from = found.head
    }
  }

  all
}

// Returns the text that no match may overlap. Only the gaps in it are searched.
fn taken_in(text: Str, set: SelectionSet, scope: Scope) -> List<Selection> {
  proved require are_in(set.items, text) and scope.is_in(text)

  claim are_apart(result) and are_in(result, text)
  claim every selection in set.items { selection.is_empty() or holds(result, selection) }
  claim every passed in scope.passed_over { holds(result, passed) }

  selected = set.items.filter(item => not item.is_empty())
  if scope.passed_over.is_empty() { return selected }

  // These can overlap, since a caret may have selected a word that was partly passed over.
  SelectionSet(selected + scope.passed_over, 0).items
}

// Returns the start and the end of the gap before `taken[index]`, or of the one after them all.
fn gap_before(text: Str, taken: [Selection], index: Size) -> (Size, Size) {
  require index <= taken.size
  proved require are_apart(taken) and are_in(taken, text)

  claim is_stop(text, result.0) and result.0 <= result.1 <= text.size
  claim every before in 0..index { taken[before].end() <= result.0 }
  claim every after in index..taken.size { result.1 <= taken[after].start() }

  start = if index == 0 { characters.first_boundary(text) } else { taken[index - 1].end() }
  (start, if index == taken.size { text.size } else { taken[index].start() })
}

// Returns the first match between two boundaries that doesn't cut a character in two, and that's a
// whole word if it has to be.
fn find(text: Str, wanted: Str, is_whole_words: Bool, start: Size, end: Size) -> Selection? {
  proved require not wanted.is_empty() and is_stop(text, start)

  claim if result is some(found) {
    found.is_in(text)
      and start <= found.anchor < found.head <= end
      and text.bytes[found.anchor..found.head] == wanted.bytes
  }

  gap = text.bytes[start..end]
  var at: Size = try gap.find_bytes(wanted), stride: Size = 0

  // Each end of the match is rounded up from where it last was, so no character is scanned twice.
  var anchor = start, head = start
  loop {
    decreases gap.size - at

    // `at` is an occurrence, and `stride` is how far it is from the one before.
    invariant appears_at(gap, wanted.bytes, at)
    invariant if stride > 0 {
      appears_at(gap, wanted.bytes, at - stride)
        and occurrences.is_next(gap, wanted.bytes, at - stride, at)
    }

    anchor = characters.round_up(text, anchor, start + at)
    head = characters.round_up(text, head, start + at + wanted.size)
    is_uncut = anchor == start + at and head == anchor + wanted.size
    if is_uncut and (not is_whole_words or words.stands_alone(text, anchor, head)) {
      return Selection { anchor, head }
    }

    next = try occurrences.after(gap, wanted, at, stride)
    (at, stride) = (next, next - at)
  }
}
