// Carries out the steps of a search, and remembers them so that they can be taken back.

import ./actions
import ./patches { Part }
import ./scopes { Scope }
import ./selections { Selection, SelectionSet, are_apart, are_in, holds }

// A drop is given the index of a selection.
pub type Action = add_next | add_all | skip | drop(Size)

// How things were before one step. It holds just what that step changed.
data Step { parts: List<Part>, primary: Size, is_whole_words: Bool, passed_count: Size }

pub type Search { pub readonly scope: Scope, steps: List<Step> }

// Says that the search remembers nothing.
pub spec fn Search.is_new(self) -> Bool {
  @steps.size == 0 and @scope.passed_over.size == 0 and not @scope.is_whole_words
}

pub spec fn Search.has_steps(self) -> Bool { @steps.size > 0 }

// Says that this could be the search that led to these selections.
pub spec fn Search.is_in(self, text: [u8], set: SelectionSet) -> Bool {
  @scope.is_in(text) and can_take_back(text, @steps, set.items)
}

spec fn can_take_back(text: [u8], steps: [Step], items: [Selection]) -> Bool {
  step = steps.last() else return true
  earlier = patches.joined(step.parts, items)
  patches.fit(step.parts, items)
    and are_apart(earlier)
    and are_in(earlier, text)
    and step.primary < earlier.size
    and can_take_back(text, steps[..steps.size - 1], earlier)
}

// Says that taking back the latest step gives this earlier search and its selections.
pub spec fn Search.leads_back_to(
  self,
  set: SelectionSet,
  earlier: Search,
  before: SelectionSet,
) -> Bool {
  step = @steps.last() else return false
  identical(earlier.steps, @steps[..@steps.size - 1])
    and before.items == patches.joined(step.parts, set.items)
    and before.primary == step.primary
    and earlier.scope.is_whole_words == step.is_whole_words
    and earlier.scope.passed_over
      == @scope.passed_over[..min(step.passed_count, @scope.passed_over.size)]
}

// Says that a step has passed over the text that it removed, and can be taken back, unless it
// changed nothing.
pub spec fn Search.has_advanced(
  self,
  set: SelectionSet,
  earlier: Search,
  before: SelectionSet,
) -> Bool {
  is_unchanged = set.items == before.items
  @scope.follows(earlier.scope, before, set)
    and if is_unchanged { identical(self, earlier) } else { @leads_back_to(set, earlier, before) }
}

pub fn Search.new() -> Search {
  claim result.is_new()

  Search { scope: Scope {}, steps: [] }
}

pub fn Search.advance(edit self, text: Str, edit set: SelectionSet, action: Action) {
  proved require are_in(set.items, text) and @is_in(text, set)
  proved require if action is :drop(index) { index < set.items.size }

  claim are_in(set.items, text) and @is_in(text, set)
  claim @has_advanced(set, old self, old set)
  claim match action {
    :add_next => actions.has_added_next(text, old @scope, old set, set)
    :add_all => actions.has_added_all(text, old @scope, old set, set)
    :skip => actions.has_skipped(text, old @scope, old set, set)
    :drop(index) => scopes.has_removed(old set, index, set)
  }

  claim if action is :add_next | :add_all {
    every selection in (old set).items { holds(set.items, selection) }
  }

  before = copy set
  (is_whole_words, passed_count) = (@scope.is_whole_words, @scope.passed_over.size)
  match action {
    :add_next => actions.add_next(text, edit set, edit @scope)
    :add_all => actions.add_all(text, edit set, edit @scope)
    :skip => actions.skip(text, edit set, edit @scope)
    :drop(index) => scopes.pass_over(index, edit set, edit @scope)
  }

  if set.items == before.items { return }
  parts = patches.parts_of(before.items, set.items)
  @steps.push(Step { parts, primary: before.primary, is_whole_words, passed_count })
}

// Undoes the latest step, if there is one. Only the proof needs `text`.
pub fn Search.take_back(edit self, text: Str, edit set: SelectionSet) {
  proved require are_in(set.items, text) and @is_in(text, set)

  claim are_in(set.items, text) and @is_in(text, set)
  claim if (old self).has_steps() {
    (old self).leads_back_to(old set, self, set)
  } else {
    identical(self, old self) and identical(set, old set)
  }

  step = @steps.pop() else return
  set = SelectionSet(patches.rebuild(step.parts, set.items), step.primary)
  @scope.is_whole_words = step.is_whole_words
  @scope.passed_over.truncate(step.passed_count)
}
