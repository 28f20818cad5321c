// Works out where a motion takes each selection.

import ./characters { Direction }
import ./lines
import ./selections { Selection, SelectionSet }
import ./words

pub type Motion =
  | left
  | right
  | word_left
  | word_right
  | line_start
  | line_end
  | text_start
  | text_end

table direction_of(motion: Motion) -> Direction {
  :left or :word_left or :line_start or :text_start => :backward
  :right or :word_right or :line_end or :text_end   => :forward
}

// What a motion does with the selections that it starts from.
pub type Mode =
  // Each becomes a caret.
  | move

  // Each keeps its anchor.
  | extend

  // Only the carets are extended, which selects all that a delete key removes.
  | extend_carets

pub fn moved(text: Str, set: SelectionSet, motion: Motion, mode: Mode) -> SelectionSet {
  targets = targets_of(text, set.items, motion)
  items = List.filled_by(set.items.size, index => {
    moved_one(set.items[index], targets[index], motion, mode)
  })

  SelectionSet(items, set.primary)
}

fn moved_one(selection: Selection, target: Selection, motion: Motion, mode: Mode) -> Selection {
  match mode {
    :move if motion == :left and not selection.is_empty() => Selection.caret(selection.start())
    :move if motion == :right and not selection.is_empty() => Selection.caret(selection.end())
    :move => target
    :extend_carets if not selection.is_empty() => selection
    :extend | :extend_carets => Selection { ..target, anchor: selection.anchor }
  }
}

// Returns the caret that each selection's head moves to.
fn targets_of(text: Str, selections: [Selection], motion: Motion) -> List<Selection> {
  is_backward = direction_of(motion) == :backward
  var heads = selections.map(selection => selection.head), targets = List<Selection>()
  if is_backward { heads.reverse() }
  for head in heads {
    // A caret that the one behind it has passed stops at the same place. Scanning again for each
    // would take quadratic time in a long line or word.
    passer = targets.last() else Selection.caret(head)
    is_passed = if is_backward { passer.head < head } else { passer.head > head }
    targets.push(if is_passed { passer } else { Selection.caret(step(text, head, motion)) })
  }

  if is_backward { targets.reverse() }
  targets
}

fn step(text: Str, from: Size, motion: Motion) -> Size {
  match motion {
    :left | :right => characters.step(text, from, direction_of(motion))
    :word_left | :word_right => words.step(text, from, direction_of(motion))
    :line_start => lines.start_of(text, from)
    :line_end => lines.end_of(text, from)
    :text_start => 0
    :text_end => text.size
  }
}
