// Works out where a motion takes each selection.

import ./characters { Direction, edge_of }
import ./columns { Ruler, TabWidth }
import ./lines
import ./selections { Selection, SelectionSet, are_in }
import ./words

pub type Motion =
  | left
  | right

  // These keep to the preferred column. From the first or last line, they go to that end of the
  // text.
  | up
  | down

  | word_left
  | word_right
  | line_start
  | line_end
  | text_start
  | text_end

table direction_of(motion: Motion) -> Direction {
  :left or :up or :word_left or :line_start or :text_start => :backward
  :right or :down or :word_right or :line_end or :text_end => :forward
}

// What a motion does with the selections that it starts from.
pub type Mode =
  // Each becomes a caret.
  | move

  // Each keeps its anchor.
  | extend

  // Only the carets are extended, which selects all that a delete key removes.
  | extend_carets

pub fn moved(
  text: Str,
  tab_width: TabWidth,
  set: SelectionSet,
  motion: Motion,
  mode: Mode,
) -> SelectionSet {
  proved require are_in(set.items, text)

  claim are_in(result.items, text)

  targets = targets_of(text, tab_width, set.items, motion)
  items = List.filled_by(set.items.size, index => {
    moved_one(set.items[index], targets[index], motion, mode)
  })

  SelectionSet(items, set.primary)
}

fn moved_one(selection: Selection, target: Selection, motion: Motion, mode: Mode) -> Selection {
  match mode {
    :move if motion == :left and not selection.is_empty() => Selection.caret(selection.start())
    :move if motion == :right and not selection.is_empty() => Selection.caret(selection.end())
    :move => target
    :extend_carets if not selection.is_empty() => selection
    :extend | :extend_carets => Selection { ..target, anchor: selection.anchor }
  }
}

// Adds a caret above or below each one, and makes the farthest of them the primary selection.
pub fn add_carets(text: Str, tab_width: TabWidth, edit set: SelectionSet, direction: Direction) {
  proved require are_in(set.items, text)

  claim are_in(set.items, text)

  outermost = lines.around(text, edge_of(text, direction))
  sources = set.items.filter(selection => not outermost.has(selection.head))
  if sources.is_empty() { return }
  added = vertical_targets(text, tab_width, sources, direction)
  farthest = if direction == :backward { 0 } else { added.size - 1 }
  set.add(SelectionSet(added, farthest))
}

// Returns the caret that each selection's head moves to.
fn targets_of(
  text: Str,
  tab_width: TabWidth,
  selections: [Selection],
  motion: Motion,
) -> List<Selection> {
  proved require are_in(selections, text)

  claim result.size == selections.size and are_in(result, text)

  direction = direction_of(motion)
  match motion {
    :up | :down => vertical_targets(text, tab_width, selections, direction)
    :left | :right => scan(selections, direction, at => characters.step(text, at, direction))
    :word_left | :word_right => scan(selections, direction, at => words.step(text, at, direction))
    :line_start => scan(selections, direction, at => lines.start_of(text, at))
    :line_end => scan(selections, direction, at => lines.end_of(text, at))
    :text_start | :text_end => scan(selections, direction, _ => edge_of(text, direction))
  }
}

// Moves each head by `step`. A caret that the one behind it has passed stops at the same place,
// since stepping again for each would take quadratic time in a long line or word.
fn scan(selections: [Selection], direction: Direction, step: fn(Size) -> Size) -> List<Selection> {
  is_backward = direction == :backward
  var heads = selections.map(selection => selection.head), targets = List<Selection>()
  if is_backward { heads.reverse() }
  for head in heads {
    reached = targets.last()?.head else head
    is_passed = if is_backward { reached < head } else { reached > head }
    targets.push(Selection.caret(if is_passed { reached } else { step(head) }))
  }

  if is_backward { targets.reverse() }
  targets
}

fn vertical_targets(
  text: Str,
  tab_width: TabWidth,
  selections: [Selection],
  direction: Direction,
) -> List<Selection> {
  proved require are_in(selections, text)

  claim result.size == selections.size and are_in(result, text)

  var targets = List<Selection>(), aims = List<Aim>()
  while selections.get(targets.size) is some(first) {
    // The carets on one line share their rulers.
    line = lines.around(text, first.head)
    neighbor = line.neighbor(text, direction)
    at = neighbor?.start else edge_of(text, direction)
    var ruler = Ruler(text, line, tab_width)
    aims.clear()
    while selections.get(targets.size) is some(selection) and line.has(selection.head) {
      column = selection.preferred_column else ruler.column_of(selection.head)
      aims.push(Aim { index: targets.size, column })
      targets.push(Selection { anchor: at, head: at, preferred_column: column })
    }

    if neighbor is some(next) { place(Ruler(text, next, tab_width), edit aims, edit targets) }
  }

  targets
}

// The column that the target at `index` should be in.
data Aim { index: Size, column: Int }

// Moves the targets along the ruler's line. Preferred columns can be in any order, so they're
// sorted to keep the ruler from starting again for each.
fn place(take ruler: Ruler, edit aims: [Aim], edit targets: [Selection]) {
  proved require every aim in aims { aim.index < targets.size }

  aims.sort_by(aim => aim.column)
  for aim in aims {
    at = ruler.offset_at(aim.column)
    targets[aim.index] = Selection { ..targets[aim.index], anchor: at, head: at }
  }
}
