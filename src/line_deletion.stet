// Deletes the whole lines that selections are on.

import ./characters { is_stop }
import ./columns { TabWidth }
import ./edits { Edit }
import ./lines
import ./motions
import ./selections { Selection, SelectionSet, are_apart, are_in }

// Neighboring lines that all go, from the start of the first to the end of the last, without its
// line break.
data Block { start: Size, end: Size }

// Deletes the lines, and leaves each selection as a caret on the line that takes their place.
pub fn delete(edit text: Text, tab_width: TabWidth, edit set: SelectionSet) -> List<Edit> {
  proved require are_in(set.items, text)

  // Each caret keeps the column that moving down would aim for.
  aimed = motions.targets_of(text, tab_width, set.items, :down)
  blocks = blocks_of(text, set.items)
  removals = blocks.map(block => removal_of(text, block))
  (changes, gaps) = edits.make(edit text, removals)

  var carets = List.filled_by(set.items.size, index => {
    gap = gaps[blocks.partition_point(block => block.end < set.items[index].start())]
    Selection { ..gap, preferred_column: aimed[index].preferred_column }
  })

  motions.align(text, tab_width, edit carets)
  set = SelectionSet(carets, set.primary)
  changes
}

// Returns the blocks in order, with at least one line that stays between any two.
fn blocks_of(text: Str, selections: [Selection]) -> List<Block> {
  proved require are_in(selections, text) and are_apart(selections)

  var blocks = List<Block>()
  for selection in selections {
    reach = reach_of(text, selection)

    // Finding a long line's ends again for each of its carets would take quadratic time.
    if blocks.last() is some(last) and reach <= last.end { continue }

    (start, end) = (lines.start_of(text, selection.start()), lines.end_of(text, reach))
    if blocks.last() is some(last) and start <= characters.step(text, last.end, :forward) {
      blocks[blocks.size - 1].end = end
    } else {
      blocks.push(Block { start, end })
    }
  }

  blocks
}

// Returns a place on the last line that the selection is on.
fn reach_of(text: Str, selection: Selection) -> Size {
  proved require selection.is_in(text)

  end = selection.end()
  ends_with_break = not selection.is_empty() and text[end - 1] == '\n'
  if ends_with_break { characters.step(text, end, :backward) } else { end }
}

// A block goes with the line break after it. At the end of the text it takes the one before it
// instead, if there is one.
fn removal_of(text: Str, block: Block) -> Edit {
  proved require is_stop(text, block.start) and is_stop(text, block.end)

  if block.end < text.size {
    Edit { start: block.start, end: characters.step(text, block.end, :forward), text: "" }
  } else {
    Edit { start: characters.step(text, block.start, :backward), end: block.end, text: "" }
  }
}
