// Deletes the whole lines that selections are on.

import ./characters { is_line_break, is_stop, is_within_line, mark_size }
import ./columns { TabWidth }
import ./edits { Edit }
import ./lines
import ./motions
import ./selections { Selection, SelectionSet, are_apart, are_in }

// Says that a selection is on the line that offset `at` is in. A line break is in the line that it
// ends, so a selection whose last byte is an LF isn't on the next one.
spec fn is_on(text: [u8], selection: Selection, at: Int) -> Bool {
  (first, last) = (selection.start(), max(selection.start(), selection.end() - 1))
  is_within_line(text, at, first) or first <= at <= last or is_within_line(text, last, at)
}

spec fn line_goes(text: [u8], selections: [Selection], at: Int) -> Bool {
  mark_size(text) <= at and any selection in selections { is_on(text, selection, at) }
}

// Says that the byte at offset `at` is part of a line break, and that every line after that goes.
spec fn is_left_over(text: [u8], selections: [Selection], at: Int) -> Bool {
  next = if is_line_break(text, at, at + 1) { at + 1 } else { at + 2 }
  is_line_break(text, at, next)
    and every later in next..=text.size { line_goes(text, selections, later) }
}

// Says that the edits remove each line that a selection is on, with its line break. Every other
// line keeps its text, and keeps its line break too unless no line remains after it.
pub spec fn are_removed(text: [u8], selections: [Selection], changes: [Edit]) -> Bool {
  every at in 0..text.size {
    edits.removes(changes, at)
      == (line_goes(text, selections, at) or is_left_over(text, selections, at))
  }
}

// Says that the edit leaves no part of a line behind, and doesn't join two lines.
pub spec fn takes_whole_lines(text: [u8], change: Edit) -> Bool {
  is_from_start = lines.is_start(text, change.start)
  if change.end == text.size {
    is_from_start or lines.is_end(text, change.start)
  } else {
    is_from_start and lines.is_start(text, change.end)
  }
}

// Neighboring lines that all go, from the start of the first to the LF that ends the last, or to
// the end of the text.
data Block { start: Size, end: Size }

spec fn Block.is_in(self, text: [u8]) -> Bool {
  lines.is_start(text, @start)
    and @start <= @end <= text.size
    and (@end == text.size or text[@end] == '\n')
}

// Says that the blocks are in order, with at least one line that stays between any two.
spec fn are_blocks(text: [u8], blocks: [Block]) -> Bool {
  every block in blocks { block.is_in(text) } and every later in 0..blocks.size {
    every earlier in 0..later { blocks[earlier].end + 1 < blocks[later].start }
  }
}

spec fn covers(blocks: [Block], at: Int) -> Bool {
  any block in blocks { block.start <= at <= block.end }
}

// Deletes the lines, and leaves each selection as a caret on the line that takes their place.
pub fn delete(edit text: Text, tab_width: TabWidth, edit set: SelectionSet) -> List<Edit> {
  proved require are_in(set.items, text)

  claim are_removed(old text, (old set).items, result)
  claim every change in result { takes_whole_lines(old text, change) }
  claim edits.are_in_order(result)
  claim edits.applied((old text).bytes, result) is some(bytes) and bytes == text.bytes
  claim every change in result {
    change.text.is_empty() and mark_size(old text) <= change.start
  }

  claim are_in(set.items, text)
  claim every caret in set.items { caret.is_empty() and caret.preferred_column is not none }

  columns = motions.columns_of(text, tab_width, set.items)
  blocks = blocks_of(text, set.items)
  var removals = List<Edit>()
  for block in blocks { removals.push(removal_of(text, block)) }
  proof removing_blocks(text, set.items, blocks, removals)
  (changes, carets) = edits.apply_leaving_carets(edit text, removals)
  prove carets.size == blocks.size

  // Each selection takes the caret that its block left, and goes along that line to its column.
  var unaligned = List<Selection>()
  for index, selection in set.items {
    caret = carets[blocks.partition_point(block => block.end < selection.start())]
    unaligned.push(Selection { ..caret, preferred_column: columns[index] })
  }

  set = SelectionSet(motions.in_columns(text, tab_width, unaligned), set.primary)
  changes
}

fn blocks_of(text: Str, selections: [Selection]) -> List<Block> {
  proved require are_in(selections, text) and are_apart(selections)

  claim are_blocks(text, result)
  claim every selection in selections { covers(result, selection.start()) }
  claim every at in 0..=text.size { covers(result, at) == line_goes(text, selections, at) }

  var blocks = List<Block>()
  for index, selection in selections {
    // The blocks are right for the selections so far, and only the last one can still grow.
    invariant are_blocks(text, blocks)
    invariant if blocks.last() is some(last) {
      index > 0 and last.start <= selections[index - 1].start()
    }

    invariant every at in 0..=text.size {
      covers(blocks, at) == line_goes(text, selections[..index], at)
    }

    // If a selection ends at the very start of a line, its last byte is on the line above.
    reach = if selection.is_empty() { selection.head } else { selection.end() - 1 }

    // Finding a long line's ends again for each of its carets would take quadratic time.
    if blocks.last() is some(last) and reach <= last.end { continue }

    start = lines.start_of(text, selection.start())
    end = reach + text.bytes[reach..].find_or_end('\n')
    if blocks.last() is some(last) and start <= last.end + 1 {
      blocks[blocks.size - 1].end = end
    } else {
      blocks.push(Block { start, end })
    }
  }

  blocks
}

// A block goes with the line break after it. At the end of the text it takes the one before it
// instead, if there is one.
fn removal_of(text: Str, block: Block) -> Edit {
  proved require block.is_in(text)

  claim is_removal_of(text, block, result) and takes_whole_lines(text, result)

  if block.end < text.size {
    Edit { start: block.start, end: block.end + 1, text: "" }
  } else {
    Edit { start: characters.step(text, block.start, :backward), end: block.end, text: "" }
  }
}

// The rest of this file is the proof of `delete`.

spec fn is_removal_of(text: [u8], block: Block, change: Edit) -> Bool {
  change.text.is_empty()
    and is_stop(text, change.start)
    and is_stop(text, change.end)
    and change.end == min(block.end + 1, text.size)
    and if block.end < text.size or block.start == mark_size(text) {
      change.start == block.start
    } else {
      is_line_break(text, change.start, block.start)
    }
}

proof fn removing_blocks(text: [u8], selections: [Selection], blocks: [Block], changes: [Edit]) {
  require are_blocks(text, blocks), changes.size == blocks.size
  require every index, block in blocks { is_removal_of(text, block, changes[index]) }
  require every at in 0..=text.size { covers(blocks, at) == line_goes(text, selections, at) }
  claim edits.are_in_order(changes)
  claim are_removed(text, selections, changes)

  // The line after a block stays, so only the last block has a line break left over before it.
  prove every block in blocks { not covers(blocks, block.end + 1) }
}
