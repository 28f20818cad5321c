// Deletes the whole lines that selections are on.

import ./characters { is_stop }
import ./columns { TabWidth }
import ./edits { Edit }
import ./lines
import ./motions
import ./selections { Selection, SelectionSet, are_apart, are_in }

// Neighboring lines that all go, from the start of the first to the LF that ends the last, or to
// the end of the text.
data Block { start: Size, end: Size }

// Deletes the lines, and leaves each selection as a caret on the line that takes their place.
pub fn delete(edit text: Text, tab_width: TabWidth, edit set: SelectionSet) -> List<Edit> {
  proved require are_in(set.items, text)

  // Each caret keeps the column that moving down would aim for.
  aimed = motions.targets_of(text, tab_width, set.items, :down)
  blocks = blocks_of(text, set.items)
  removals = blocks.map(block => removal_of(text, block))
  (changes, gaps) = edits.make(edit text, removals)

  var carets = List.filled_by(set.items.size, index => {
    gap = gaps[blocks.partition_point(block => block.end < set.items[index].start())]
    Selection { ..gap, preferred_column: aimed[index].preferred_column }
  })

  motions.align(text, tab_width, edit carets)
  set = SelectionSet(carets, set.primary)
  changes
}

// Returns the blocks in order, with at least one line that stays between any two.
fn blocks_of(text: Str, selections: [Selection]) -> List<Block> {
  proved require are_in(selections, text) and are_apart(selections)

  var blocks = List<Block>()
  for selection in selections {
    // If a selection ends at the very start of a line, its last byte is on the line above.
    reach = if selection.is_empty() { selection.head } else { selection.end() - 1 }

    // Finding a long line's ends again for each of its carets would take quadratic time.
    if blocks.last() is some(last) and reach <= last.end { continue }

    start = lines.start_of(text, selection.start())
    end = reach + text.bytes[reach..].find_or_end('\n')
    if blocks.last() is some(last) and start <= last.end + 1 {
      blocks[blocks.size - 1].end = end
    } else {
      blocks.push(Block { start, end })
    }
  }

  blocks
}

// A block goes with the line break after it. At the end of the text it takes the one before it
// instead, if there is one.
fn removal_of(text: Str, block: Block) -> Edit {
  proved require is_stop(text, block.start)

  if block.end < text.size {
    Edit { start: block.start, end: block.end + 1, text: "" }
  } else {
    Edit { start: characters.step(text, block.start, :backward), end: block.end, text: "" }
  }
}
