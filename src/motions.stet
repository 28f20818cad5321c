// Works out where a motion takes each selection.

import ./characters { Direction, edge_of, is_short_step, is_step, is_stop, is_within_line }
import ./columns { Ruler, TabWidth }
import ./lines
import ./selections { Selection, SelectionSet, are_apart, are_in, holds, is_selected }
import ./words

pub type Motion =
  | left
  | right

  // These keep to the preferred column. From the first or last line, they go to that end of the
  // text.
  | up
  | down

  | word_left
  | word_right
  | line_start
  | line_end
  | text_start
  | text_end

table direction_of(motion: Motion) -> Direction {
  :left or :up or :word_left or :line_start or :text_start => :backward
  :right or :down or :word_right or :line_end or :text_end => :forward
}

// Says that the motion can take a caret from one offset to the other. This leaves open where in its
// line a word ends, and which column a vertical motion comes to.
spec fn reaches(text: Str, motion: Motion, from: Size, to: Size) -> Bool {
  opaque

  claim if result { is_stop(text, to) }

  is_stop(text, to) and match motion {
    :left => is_step(text, from, :backward, to) and is_short_step(text, from, :backward, to)
    :right => is_step(text, from, :forward, to) and is_short_step(text, from, :forward, to)
    :word_left => is_short_step(text, from, :backward, to)
    :word_right => is_short_step(text, from, :forward, to)
    :up if is_within_line(text, 0, from) => to == characters.mark_size(text)
    :up => lines.are_neighbors(text, to, from)
    :down if is_within_line(text, from, text.size) => to == text.size
    :down => lines.are_neighbors(text, from, to)
    :line_start => lines.is_start(text, to) and is_within_line(text, to, from)
    :line_end => lines.is_end(text, to) and is_within_line(text, from, to)
    :text_start => to == characters.mark_size(text)
    :text_end => to == text.size
  }
}

// A vertical motion keeps the preferred column, or else sets one. The others forget it. Column 0,
// or any left of it, is the start of a line, unless the caret goes down from the last line.
spec fn is_target(text: Str, motion: Motion, from: Selection, to: Selection) -> Bool {
  to.is_empty()
    and reaches(text, motion, from.head, to.head)
    and if motion is :up | :down {
      is_past_end = motion == :down and is_within_line(text, from.head, text.size)
      to.preferred_column is some(column)
        and column == (from.preferred_column else column)
        and (column > 0 or is_past_end or lines.is_start(text, to.head))
    } else {
      to.preferred_column is none
    }
}

pub spec fn are_targets(text: Str, motion: Motion, from: [Selection], to: [Selection]) -> Bool {
  to.size == from.size
    and every index in 0..from.size { is_target(text, motion, from[index], to[index]) }
}

// What a motion does with the selections that it starts from.
pub type Mode =
  // Each becomes a caret.
  | move

  // Each keeps its anchor.
  | extend

  // Only the carets are extended, which selects all that a delete key removes.
  | extend_carets

// What the selections are after a motion, before they merge.
pub spec fn unmerged(
  from: [Selection],
  targets: [Selection],
  motion: Motion,
  mode: Mode,
) -> [Selection] {
  range_list(0, min(from.size, targets.size)).map(index => {
    (selection, target) = (from[index], targets[index])
    match (mode, motion, selection.is_empty()) {
      (:move, :left, false) => Selection.caret(selection.start())
      (:move, :right, false) => Selection.caret(selection.end())
      (:move, _, _) => target
      (:extend_carets, _, false) => selection
      else => Selection {
        anchor: selection.anchor,
        head: target.head,
        preferred_column: target.preferred_column,
      }
    }
  })
}

// Says whether the byte at offset `at` is selected, or lies between a bare caret and its target.
pub spec fn is_swept(from: [Selection], targets: [Selection], at: Int) -> Bool {
  any index in 0..min(from.size, targets.size) {
    selection = from[index]
    other_end = if selection.is_empty() { targets[index].head } else { selection.anchor }
    selection.head <= at < other_end or other_end <= at < selection.head
  }
}

pub fn moved(
  text: Str,
  tab_width: TabWidth,
  set: SelectionSet,
  motion: Motion,
  mode: Mode,
) -> SelectionSet {
  proved require are_in(set.items, text)

  claim are_in(result.items, text)
  claim {
    wanted = unmerged(set.items, targets_of(text, tab_width, set.items, motion), motion, mode)
    result.is_made_of(wanted, wanted[set.primary])
  }

  claim if mode == :extend_carets {
    reached = targets_of(text, tab_width, set.items, motion)
    every at: Size {
      is_selected(result.items, at) == is_swept(set.items, reached, at)
    }
  }

  targets = targets_of(text, tab_width, set.items, motion)
  items = List.filled_by(set.items.size, index => {
    moved_one(set.items[index], targets[index], motion, mode)
  })

  prove if mode == :extend_carets {
    every at: Size { is_selected(items, at) == is_swept(set.items, targets, at) }
  }

  SelectionSet(items, set.primary)
}

fn moved_one(selection: Selection, target: Selection, motion: Motion, mode: Mode) -> Selection {
  match mode {
    :move if motion == :left and not selection.is_empty() => Selection.caret(selection.start())
    :move if motion == :right and not selection.is_empty() => Selection.caret(selection.end())
    :move => target
    :extend_carets if not selection.is_empty() => selection
    :extend | :extend_carets => Selection { ..target, anchor: selection.anchor }
  }
}

// Says that each selection has added a caret on the next line, if it has one in that direction.
pub spec fn have_added(
  text: Str,
  before: SelectionSet,
  direction: Direction,
  after: SelectionSet,
) -> Bool {
  opaque
  is_up = direction == :backward
  sources = before.items.filter(selection => {
    not if is_up {
      is_within_line(text, 0, selection.head)
    } else {
      is_within_line(text, selection.head, text.size)
    }
  })

  if sources.size == 0 { return identical(after, before) }
  any added: List<Selection> {
    are_targets(text, if is_up { :up } else { :down }, sources, added)
      and after.is_made_of(before.items + added, added[if is_up { 0 } else { added.size - 1 }])
  }
}

// Adds a caret above or below each one, and makes the farthest of them the primary selection.
pub fn add_carets(text: Str, tab_width: TabWidth, edit set: SelectionSet, direction: Direction) {
  proved require are_in(set.items, text)

  claim are_in(set.items, text) and have_added(text, old set, direction, set)
  claim every selection in (old set).items { holds(set.items, selection) }

  outermost = lines.around(text, edge_of(text, direction))
  sources = set.items.filter(selection => not outermost.has(selection.head))
  if sources.is_empty() { return }
  added = in_columns(text, tab_width, sources, direction)
  farthest = if direction == :backward { 0 } else { added.size - 1 }
  set.add(added, farthest)
}

// Returns the caret that each selection's head moves to.
pub fn targets_of(
  text: Str,
  tab_width: TabWidth,
  selections: [Selection],
  motion: Motion,
) -> List<Selection> {
  proved require are_in(selections, text) and are_apart(selections)

  claim are_targets(text, motion, selections, result)

  if motion is :up | :down {
    in_columns(text, tab_width, selections, direction_of(motion))
  } else {
    scan(text, selections, motion)
  }
}

// Moves each head sideways. A caret that the one behind it has passed stops at the same place,
// since stepping again for each would take quadratic time in a long line or word.
fn scan(text: Str, selections: [Selection], motion: Motion) -> List<Selection> {
  proved require are_in(selections, text) and are_apart(selections) and motion is not :up | :down

  claim are_targets(text, motion, selections, result)

  is_backward = direction_of(motion) == :backward
  var targets = List.filled(selections.size, Selection.caret(0)), behind: Size? = none
  for done in 0..selections.size {
    invariant every index in 0..selections.size {
      if (if is_backward { index >= selections.size - done } else { index < done }) {
        is_target(text, motion, selections[index], targets[index])
      }
    }

    invariant if behind is some(to) {
      done > 0 and to == targets[if is_backward { selections.size - done } else { done - 1 }].head
    }

    index = if is_backward { selections.size - 1 - done } else { done }
    head = selections[index].head
    reached = behind else head
    is_passed = if is_backward { reached < head } else { reached > head }
    at = if is_passed and motion is not :left | :right { reached } else { step(text, head, motion) }
    targets[index] = Selection.caret(at)
    behind = at
  }

  targets
}

fn step(text: Str, from: Size, motion: Motion) -> Size {
  proved require is_stop(text, from) and motion is not :up | :down

  claim reaches(text, motion, from, result)

  direction = direction_of(motion)
  match motion {
    :left | :right => characters.step(text, from, direction)
    :word_left | :word_right => words.step(text, from, direction)
    :line_start => lines.start_of(text, from)
    :line_end => lines.end_of(text, from)
    :text_start | :text_end => edge_of(text, direction)
    :up | :down => never
  }
}

// Returns the column that each selection's caret keeps to.
pub fn columns_of(text: Str, tab_width: TabWidth, selections: [Selection]) -> List<Int> {
  proved require are_in(selections, text)

  claim result.size == selections.size

  var columns = List<Int>(), ruler = Ruler(text, lines.nearest(text, 0), tab_width)
  for selection in selections {
    if not ruler.line.has(selection.head) {
      ruler = Ruler(text, lines.around(text, selection.head), tab_width)
    }

    columns.push(column_for(selection, edit ruler))
  }

  columns
}

// A caret keeps to its preferred column, or else to the one that it's in.
fn column_for(selection: Selection, edit ruler: Ruler) -> Int {
  proved require selection.is_in(ruler.text) and ruler.line.has(selection.head)

  selection.preferred_column else ruler.column_of(selection.head)
}

// Returns a caret for each selection, in the column that it keeps to. That's on its own line, or
// given a direction, on the next line that way. If there's no such line, it's at the text's edge.
pub fn in_columns(
  text: Str,
  tab_width: TabWidth,
  selections: [Selection],
  direction: Direction? = none,
) -> List<Selection> {
  proved require are_in(selections, text)

  claim result.size == selections.size
  claim every index, target in result { is_in_column(text, direction, selections[index], target) }

  var targets = List<Selection>(), aims = List<Aim>()
  while selections.get(targets.size) is some(first) {
    // Each pass finishes the carets of one line.
    invariant every index in 0..targets.size {
      is_in_column(text, direction, selections[index], targets[index])
    }

    // The carets on one line share their rulers.
    line = lines.around(text, first.head)
    landing = if direction is some(way) { line.neighbor(text, way) } else { some(line) }
    at = landing?.start else if direction == :backward { line.start } else { line.end }
    proof if direction is some(way) { line_by_line(text, vertical(way), line, landing) }
    var ruler = Ruler(text, line, tab_width)
    aims.clear()
    while selections.get(targets.size) is some(selection) and line.has(selection.head) {
      invariant every aim in aims {
        aim.index < targets.size
          and line.has(selections[aim.index].head)
          and targets[aim.index].preferred_column == aim.column
      }

      column = column_for(selection, edit ruler)
      aims.push(Aim { index: targets.size, column })
      targets.push(Selection { anchor: at, head: at, preferred_column: column })
    }

    if landing is some(there) {
      place(Ruler(text, there, tab_width), edit aims, edit targets)
    }
  }

  targets
}

spec fn is_in_column(text: Str, direction: Direction?, from: Selection, to: Selection) -> Bool {
  if direction is some(way) { return is_target(text, vertical(way), from, to) }
  to.is_empty()
    and to.is_in(text)
    and to.preferred_column is some(column)
    and column == (from.preferred_column else column)
}

spec fn vertical(direction: Direction) -> Motion {
  if direction == :backward { :up } else { :down }
}

// The column that the target at `index` should be in.
data Aim { index: Size, column: Int }

// Moves the targets along the ruler's line. Preferred columns can be in any order, so they're
// sorted to keep the ruler from starting again for each.
fn place(take ruler: Ruler, edit aims: [Aim], edit targets: [Selection]) {
  proved require every aim in aims { aim.index < targets.size }

  claim targets.size == old targets.size and every aim in aims {
    any earlier in old aims { earlier == aim }
  }

  claim every index, target in targets {
    target == (old targets)[index]
      or ((any aim in old aims {
        aim.index == index and (aim.column > 0 or target.head == (old ruler).line.start)
      })
        and target.is_empty()
        and is_stop((old ruler).text, target.head)
        and (old ruler).line.has(target.head)
        and target.preferred_column == (old targets)[index].preferred_column)
  }

  aims.sort_by(aim => aim.column)
  for aim in aims {
    at = ruler.offset_at(aim.column)
    targets[aim.index] = Selection { ..targets[aim.index], anchor: at, head: at }
  }
}

// A vertical motion can go from anywhere in a line to anywhere in its neighbor.
proof fn line_by_line(text: Str, motion: Motion, line: lines.Line, neighbor: lines.Line?) {
  require motion is :up | :down, line.is_in(text)
  require line.has_neighbor(text, direction_of(motion), neighbor)
  claim every from: Size {
    every to: Size {
      is_there = if neighbor is some(next) {
        next.has(to)
      } else {
        to == edge_of(text, direction_of(motion))
      }

      if line.has(from) and is_there and is_stop(text, to) { reaches(text, motion, from, to) }
    }
  }
}
