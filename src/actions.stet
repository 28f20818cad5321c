// What next match, all matches and skip do to the selections, and to the search's scope.

import ./matches { all_matches, is_match, next_match }
import ./scopes { Scope, has_removed, pass_over }
import ./selections { Selection, SelectionSet, are_in, holds }
import ./words { has_widened }

// Says what `add_next` may do. This leaves open which match is next, and where a word ends.
pub spec fn has_added_next(
  text: [u8],
  scope: Scope,
  before: SelectionSet,
  after: SelectionSet,
) -> Bool {
  opaque
  if before.items[before.primary].is_empty() {
    has_widened(text, before, after)
  } else {
    identical(after, before) or any found: Selection {
      is_match(text, before, scope, found) and after.is_made_of(before.items + [found], found)
    }
  }
}

// Says that matches were added and nothing else, and that no selection of text was changed.
spec fn has_added_matches(
  text: [u8],
  scope: Scope,
  before: SelectionSet,
  after: SelectionSet,
) -> Bool {
  before.items.all(selection => selection.is_empty() or after.items.has(selection))
    and after.items.all(item => before.items.has(item) or is_match(text, before, scope, item))
}

// Says what `add_all` may do. This leaves open whether it finds every match.
pub spec fn has_added_all(
  text: [u8],
  scope: Scope,
  before: SelectionSet,
  after: SelectionSet,
) -> Bool {
  opaque
  any start: SelectionSet {
    is_from_caret = before.items[before.primary].is_empty()
    (if is_from_caret { has_widened(text, before, start) } else { identical(start, before) })
      and has_added_matches(text, scope, start, after)
      and after.items[after.primary] == start.items[start.primary]
  }
}

// Says that a skip is a next match, and then a drop of the selection that was primary.
pub spec fn has_skipped(
  text: [u8],
  scope: Scope,
  before: SelectionSet,
  after: SelectionSet,
) -> Bool {
  opaque
  skipped = before.items[before.primary]
  if skipped.is_empty() { return has_added_next(text, scope, before, after) }
  any added: SelectionSet {
    has_added_next(text, scope, before, added)
      and any index, item in added.items { item == skipped and has_removed(added, index, after) }
  }
}

pub fn add_next(text: Str, edit set: SelectionSet, edit scope: Scope) {
  proved require are_in(set.items, text) and scope.is_in(text)

  claim are_in(set.items, text) and has_added_next(text, old scope, old set, set)
  claim every selection in (old set).items { holds(set.items, selection) }
  claim scope.follows(old scope, old set, set) and scope.passed_over == old scope.passed_over
  claim if not (old set).items[(old set).primary].is_empty() {
    has_added_matches(text, old scope, old set, set) and identical(scope, old scope)
  }

  if set.items[set.primary].is_empty() {
    select_words(text, edit set, edit scope)
  } else if next_match(text, set, scope) is some(found) {
    set.add([found], 0)
    proof selections.disjoint_ones_stay(set, (old set).items + [found], found)
  }
}

pub fn add_all(text: Str, edit set: SelectionSet, edit scope: Scope) {
  proved require are_in(set.items, text) and scope.is_in(text)

  claim are_in(set.items, text) and has_added_all(text, old scope, old set, set)
  claim every selection in (old set).items { holds(set.items, selection) }
  claim scope.follows(old scope, old set, set) and scope.passed_over == old scope.passed_over

  if set.items[set.primary].is_empty() { select_words(text, edit set, edit scope) }
  if set.items[set.primary].is_empty() { return }
  add_matches(text, edit set, scope)

  // A caret that became a word is gone, so a step that did that has changed the selections.
  spec primary = (old set).items[(old set).primary]
  prove holds([set.items[set.primary]], primary)
  prove if primary.is_empty() { not set.items.has(primary) }
}

fn add_matches(text: Str, edit set: SelectionSet, scope: Scope) {
  proved require are_in(set.items, text) and scope.is_in(text)
  proved require not set.items[set.primary].is_empty()

  claim are_in(set.items, text) and has_added_matches(text, scope, old set, set)
  claim every selection in (old set).items { holds(set.items, selection) }
  claim set.items[set.primary] == (old set).items[(old set).primary]

  found = all_matches(text, set, scope)
  spec wanted = set.items + found
  set = SelectionSet(set.items + found, set.primary)
  proof selections.disjoint_ones_stay(set, wanted, wanted[(old set).primary])
}

pub fn skip(text: Str, edit set: SelectionSet, edit scope: Scope) {
  proved require are_in(set.items, text) and scope.is_in(text)

  claim are_in(set.items, text) and has_skipped(text, old scope, old set, set)
  claim scope.follows(old scope, old set, set)

  skipped = set.items[set.primary]
  add_next(text, edit set, edit scope)
  if skipped.is_empty() { return }
  index = set.items.find(skipped) else panic("adding a match changes no selection of text")
  pass_over(index, edit set, edit scope)

  // The skipped selection is gone, unless nothing has changed.
  prove not set.items.has(skipped) or (identical(set, old set) and identical(scope, old scope))
}

fn select_words(text: Str, edit set: SelectionSet, edit scope: Scope) {
  proved require are_in(set.items, text) and set.items[set.primary].is_empty()

  claim are_in(set.items, text) and has_widened(text, old set, set)
  claim every selection in (old set).items { holds(set.items, selection) }
  claim holds([set.items[set.primary]], (old set).items[(old set).primary])
  claim scope.follows(old scope, old set, set) and scope.passed_over == old scope.passed_over

  widened = words.select_at_carets(text, set)
  if widened.items != set.items { scope.is_whole_words = true }
  set = widened
}
