// Selections, and the set that keeps them in order and merges those that collide.

import ./characters { is_stop }

// The text between two byte offsets. The caret is at `head`, which is the end that moves. If the
// two are equal, it's just a caret.
pub data Selection {
  anchor: Size,
  head: Size,

  // The column that moving up or down aims for, or none to aim for the one that the caret is in.
  preferred_column: Int? = none,
}

pub fn Selection.caret(at: Size) -> Selection { Selection { anchor: at, head: at } }

pub fn Selection.start(self) -> Size {
  claim result == if @anchor <= @head { @anchor } else { @head }

  min(@anchor, @head)
}

pub fn Selection.end(self) -> Size {
  claim result == if @anchor <= @head { @head } else { @anchor }

  max(@anchor, @head)
}

pub fn Selection.is_empty(self) -> Bool {
  claim result == (@start() == @end())

  @anchor == @head
}

fn Selection.contains(self, other: Selection) -> Bool {
  @start() <= other.start() and other.end() <= @end()
}

// Two selections may touch, but only if both hold text.
pub spec fn is_before(first: Selection, second: Selection) -> Bool {
  first.end() < second.start()
    or (first.end() == second.start() and not first.is_empty() and not second.is_empty())
}

pub spec fn are_apart(selections: [Selection]) -> Bool {
  every later in 0..selections.size {
    every earlier in 0..later { is_before(selections[earlier], selections[later]) }
  }
}

pub spec fn Selection.is_in(self, text: [u8]) -> Bool {
  is_stop(text, @anchor) and is_stop(text, @head)
}

pub spec fn are_in(selections: [Selection], text: [u8]) -> Bool {
  every selection in selections { selection.is_in(text) }
}

// Says whether the byte at offset `at` is selected.
pub spec fn is_selected(selections: [Selection], at: Int) -> Bool {
  any selection in selections { selection.start() <= at < selection.end() }
}

pub spec fn holds(selections: [Selection], inner: Selection) -> Bool {
  any outer in selections {
    outer.start() <= inner.start() and inner.end() <= outer.end()
  }
}

pub spec fn is_edge(selections: [Selection], at: Int) -> Bool {
  any selection in selections { at == selection.start() or at == selection.end() }
}

spec fn is_straddled(selections: [Selection], at: Int) -> Bool {
  any selection in selections { selection.start() < at < selection.end() }
}

// Says that `merged` is `wanted`, once those that collide have merged.
pub spec fn is_merge_of(merged: [Selection], wanted: [Selection]) -> Bool {
  opaque

  // No caret or selected text is dropped.
  every selection in wanted { holds(merged, selection) }
    // None is added, and selections that only touch aren't joined.
    and every at: Size {
      if is_selected(merged, at) { is_selected(wanted, at) }
    }
    and every at: Size {
      if is_straddled(merged, at) { is_straddled(wanted, at) }
    }
    and every item in merged {
      is_edge(wanted, item.start()) and is_edge(wanted, item.end())
    }
    // Each is unchanged, with its direction and preferred column, unless it joins two that overlap.
    and every item in merged { wanted.has(item) or is_joined(item, wanted) }
    and if are_apart(wanted) { merged == wanted }
}

proof fn merging_stays_in(merged: [Selection], wanted: [Selection], text: [u8]) {
  about is_merge_of(merged, wanted), are_in(merged, text)
  claim if is_merge_of(merged, wanted) and are_in(wanted, text) { are_in(merged, text) }
}

spec fn is_joined(item: Selection, wanted: [Selection]) -> Bool {
  any first in wanted {
    first.start() == item.start() and first.start() < first.end() < item.end()
  }
}

// `primary` is the index of the selection to keep in view, or of the one that it merged into.
pub type SelectionSet { pub readonly items: List<Selection>, pub readonly primary: Size }
  claim @primary < @items.size
  claim are_apart(@items)

// Says that the set is `wanted` after merging, and that its primary selection holds `newest`.
pub spec fn SelectionSet.is_made_of(self, wanted: [Selection], newest: Selection) -> Bool {
  is_merge_of(@items, wanted) and holds([@items[@primary]], newest)
}

// Carets only merge with those at the same place.
pub proof fn carets_merge(set: SelectionSet, carets: [Selection], newest: Selection) {
  require set.is_made_of(carets, newest), carets.has(newest)
  require every caret in carets { caret == Selection.caret(caret.head) }
  claim every item in set.items { carets.has(item) }
  claim every caret in carets { set.items.has(caret) }
  claim set.items[set.primary] == newest
}

// Says that no text is in two different selections.
spec fn are_disjoint(selections: [Selection]) -> Bool {
  every first in selections {
    every second in selections {
      first == second or min(first.end(), second.end()) <= max(first.start(), second.start())
    }
  }
}

// If no text is selected twice, merging only absorbs carets.
pub proof fn disjoint_ones_stay(set: SelectionSet, wanted: [Selection], newest: Selection) {
  require set.is_made_of(wanted, newest), wanted.has(newest), not newest.is_empty()
  require are_disjoint(wanted)
  claim every item in set.items { wanted.has(item) }
  claim every selection in wanted { selection.is_empty() or set.items.has(selection) }
  claim set.items[set.primary] == newest

  // Joining two selections would leave one that straddles the end of the first.
  prove every first in wanted { first.is_empty() or not is_straddled(set.items, first.end()) }
}

// Sorts the selections, and merges those that collide. `primary` is an index into `selections`.
pub fn SelectionSet.new(take selections: List<Selection>, primary: Size) -> SelectionSet {
  require primary < selections.size

  claim result.is_made_of(old selections, (old selections)[primary])

  newest = selections[primary]
  selections.sort_by(selection => (selection.start(), selection.end()))
  items = merge_sorted(selections)
  holder = items.find_where(item => item.contains(newest)) else panic("merging loses nothing")
  SelectionSet { items, primary: holder }
}

// Adds more selections, of which the one at `primary` becomes the primary one. Of two selections of
// the same text, the old one is kept, with its preferred column.
pub fn SelectionSet.add(edit self, added: [Selection], primary: Size) {
  require primary < added.size

  claim @is_made_of(old @items + added, added[primary])

  newest = @items.size + primary
  self = SelectionSet(@items + added, newest)
}

// Says that the set is `before` without one selection. If that was the primary one, the one before
// it takes over, or the last if it was the first.
pub spec fn SelectionSet.is_without(self, before: SelectionSet, index: Size) -> Bool {
  heir = if index == 0 { before.items.size - 1 } else { index - 1 }
  index < before.items.size
    and @items == before.items.without(index)
    and @items[@primary]
      == before.items[if index == before.primary { heir } else { before.primary }]
}

pub fn SelectionSet.remove(edit self, index: Size) {
  require index < @items.size and @items.size > 1

  claim @is_without(old self, index)

  _ = @items.remove(index)
  if index <= @primary {
    @primary = if @primary == 0 { @items.size - 1 } else { @primary - 1 }
  }
}

fn merge_sorted(selections: [Selection]) -> List<Selection> {
  proved require every later in 0..selections.size {
    every earlier in 0..later { selections[earlier].start() <= selections[later].start() }
  }

  claim are_apart(result)
  claim is_merge_of(result, selections)

  var merged = List<Selection>()
  for index, next in selections {
    invariant if index > 0 {
      merged[merged.size - 1].start() <= selections[index - 1].start()
    }

    invariant if are_apart(selections) { merged == selections[..index] }

    if merged.last() is some(last) and collide(last, next) {
      merged[merged.size - 1] = join(last, next)
    } else {
      merged.push(next)
    }
  }

  merged
}

// Here and in `join`, `second` doesn't start before `first`.
fn collide(first: Selection, second: Selection) -> Bool {
  second.start() < first.end()
    or (second.start() == first.end() and (first.is_empty() or second.is_empty()))
}

// A selection absorbs one that's inside it. Otherwise the result faces the way that `first` does,
// and has the preferred column of the caret that survives.
fn join(first: Selection, second: Selection) -> Selection {
  if first.contains(second) { return first }
  if second.contains(first) { return second }
  if first.head < first.anchor { return Selection { ..first, anchor: second.end() } }
  if second.anchor < second.head { return Selection { ..second, anchor: first.anchor } }
  Selection { anchor: first.anchor, head: second.end() }
}
