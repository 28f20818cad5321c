// Keeps track of which matches a search wants, and of the text that it has passed over.

import ./selections { Selection, SelectionSet, holds }

// What a search has learned about which matches are wanted.
pub data Scope {
  // True once a caret has selected its word.
  is_whole_words: Bool = false,

  // The text that was skipped or dropped, oldest first. None of these is a bare caret.
  passed_over: List<Selection> = [],
}

pub spec fn Scope.is_in(self, text: [u8]) -> Bool {
  every passed in @passed_over { passed.is_in(text) and not passed.is_empty() }
}

// Says that the scope passes over what it did before, any text that's no longer selected, and
// nothing else. If the selections are the same, so is everything else.
pub spec fn Scope.follows(self, earlier: Scope, before: SelectionSet, after: SelectionSet) -> Bool {
  earlier.passed_over.is_prefix_of(@passed_over)
    and every selection in before.items {
      selection.is_empty() or holds(after.items, selection) or @passed_over.has(selection)
    }
    and every passed in @passed_over {
      earlier.passed_over.has(passed)
        or (before.items.has(passed) and not holds(after.items, passed))
    }
    and if after.items == before.items { identical(after, before) and identical(self, earlier) }
}

pub spec fn has_removed(before: SelectionSet, index: Size, after: SelectionSet) -> Bool {
  if before.items.size == 1 { identical(after, before) } else { after.is_without(before, index) }
}

// Removes a selection, unless it's the only one, and keeps later matches out of its text.
pub fn pass_over(index: Size, edit set: SelectionSet, edit scope: Scope) {
  require index < set.items.size

  claim has_removed(old set, index, set) and scope.follows(old scope, old set, set)
  claim every item in set.items { (old set).items.has(item) }

  if set.items.size == 1 { return }
  if not set.items[index].is_empty() { scope.passed_over.push(set.items[index]) }
  set.remove(index)
}
