// Carries out the steps of a search, and remembers them so that they can be taken back.

import ./matches { Scope }
import ./patches { Part }
import ./selections { SelectionSet, are_in }

pub type Action = add_next | add_all | skip | drop_at(Size)

// How things were before one step. It holds just what that step changed.
data Step { parts: List<Part>, primary: Size, is_whole_words: Bool, passed_count: Size }

pub type Search { pub readonly scope: Scope, steps: List<Step> }

pub fn Search.new() -> Search { Search { scope: Scope {}, steps: [] } }

pub fn Search.advance(edit self, text: Str, edit set: SelectionSet, action: Action) {
  proved require are_in(set.items, text)

  before = copy set
  (is_whole_words, passed_count) = (@scope.is_whole_words, @scope.passed_over.size)
  match action {
    :add_next => matches.add_next(text, edit set, edit @scope)
    :add_all => matches.add_all(text, edit set, edit @scope)
    :skip => matches.skip(text, edit set, edit @scope)
    :drop_at(at) => matches.drop_at(at, edit set, edit @scope)
  }

  if set.items == before.items { return }
  parts = patches.parts_of(before.items, set.items)
  @steps.push(Step { parts, primary: before.primary, is_whole_words, passed_count })
}

pub fn Search.take_back(edit self, edit set: SelectionSet) {
  step = @steps.pop() else return
  set = SelectionSet(patches.rebuild(step.parts, set.items), step.primary)
  @scope.is_whole_words = step.is_whole_words
  @scope.passed_over.truncate(step.passed_count)
}
