// Selects the next occurrence of the selected text.

import ./characters { is_stop }
import ./occurrences
import ./selections { Selection, SelectionSet, are_in }
import ./words

pub fn add_next(text: Str, edit set: SelectionSet) {
  proved require are_in(set.items, text)

  claim are_in(set.items, text)

  if set.items[set.primary].is_empty() {
    set = with_words_selected(text, set)
  } else if next_match(text, set) is some(found) {
    set.add(SelectionSet([found], 0))
  }
}

fn next_match(text: Str, set: SelectionSet) -> Selection? {
  proved require are_in(set.items, text) and not set.items[set.primary].is_empty()

  claim if result is some(found) { found.is_in(text) }

  primary = set.items[set.primary]
  wanted = text[primary.start()..primary.end()]

  // Only the gaps between selections are searched, so a match never overlaps one. The search
  // starts after the primary selection, and wraps around to end before it.
  taken = (set.items[set.primary + 1..] + set.items[..set.primary + 1]).filter(
    item => not item.is_empty()
  )
  prove is_stop(text, 0)
  var from = primary.end()
  for next in taken {
    invariant is_stop(text, from)

    found = if from <= next.start() {
      find(text, wanted, from, next.start())
    } else {
      find(text, wanted, from, text.size) else find(text, wanted, 0, next.start())
    }

    if found is not none { return found }
    from = next.end()
  }

  none
}

// Returns the first match between two boundaries that doesn't cut a character in two.
fn find(text: Str, wanted: Str, start: Size, end: Size) -> Selection? {
  proved require not wanted.is_empty() and is_stop(text, start)

  claim if result is some(found) { found.is_in(text) }

  gap = text.bytes[start..end]
  var at: Size = try gap.find_bytes(wanted), stride: Size = 0

  // Each end of the match is rounded up from where it last was, so no character is scanned twice.
  var anchor = start, head = start
  loop {
    decreases gap.size - at
    invariant appears_at(gap, wanted.bytes, at)
    invariant if stride > 0 {
      appears_at(gap, wanted.bytes, at - stride)
        and occurrences.is_next(gap, wanted.bytes, at - stride, at)
    }

    anchor = characters.round_up(text, anchor, start + at)
    head = characters.round_up(text, head, start + at + wanted.size)
    if anchor == start + at and head == anchor + wanted.size { return Selection { anchor, head } }
    next = try occurrences.after(gap, wanted, at, stride)
    (at, stride) = (next, next - at)
  }
}

// Each caret selects the word that it touches, if there is one.
fn with_words_selected(text: Str, set: SelectionSet) -> SelectionSet {
  proved require are_in(set.items, text)

  claim are_in(result.items, text)

  var items = List<Selection>(), word: Selection? = none
  for selection in set.items {
    if not selection.is_empty() {
      items.push(selection)
      continue
    }

    // Carets in one word share a scan of it.
    is_in_last_word = word is some(last) and selection.head <= last.end()
    if not is_in_last_word { word = words.around(text, selection.head) }

    items.push(word else selection)
  }

  SelectionSet(items, set.primary)
}
