// Decides which selection a drop on a point removes.

import ./characters { is_within_line }
import ./columns { Ruler, TabWidth }
import ./lines
import ./regions { Point }
import ./scopes { has_removed }
import ./selections { Selection, SelectionSet, holds }

// Says that `at` is in this selection or at an end of it, and isn't in a later one.
spec fn is_last_at(items: [Selection], index: Size, at: Size) -> Bool {
  index < items.size
    and items[index].start() <= at <= items[index].end()
    and every later in index + 1..items.size { at < items[later].start() }
}

// Says that the selection is the last one at the place of the click. If none is there, it has an
// end on the same line. This leaves open which column that end is in.
spec fn is_target(text: [u8], items: [Selection], clicked: Size, index: Size) -> Bool {
  if holds(items, Selection.caret(clicked)) { return is_last_at(items, index, clicked) }
  index < items.size and any end in [items[index].start(), items[index].end()] {
    is_within_line(text, min(clicked, end), max(clicked, end)) and is_last_at(items, index, end)
  }
}

// Says that a drop removed its target, and only lacked one if no selection was under the click.
pub spec fn has_dropped(
  text: [u8],
  clicked: Size,
  before: SelectionSet,
  after: SelectionSet,
) -> Bool {
  opaque
  (identical(after, before) and not holds(before.items, Selection.caret(clicked)))
    or any index in 0..before.items.size {
      is_target(text, before.items, clicked, index) and has_removed(before, index, after)
    }
}

// Returns the index of the last selection that's where a click on the point would go, or else of
// the last with an end that's drawn there, across invisible characters.
pub fn target_of(text: Str, tab_width: TabWidth, set: SelectionSet, point: Point) -> Size? {
  claim {
    clicked = regions.offset_at(text, tab_width, point)
    if result is some(index) {
      is_target(text, set.items, clicked, index)
    } else {
      not holds(set.items, Selection.caret(clicked))
    }
  }

  clicked = regions.offset_at(text, tab_width, point)
  if last_touching(set.items, clicked, clicked) is some(index) { return index }
  drawn_there = Ruler(text, lines.around(text, clicked), tab_width).invisible_run_at(clicked)
  last_touching(set.items, drawn_there.start, drawn_there.end)
}

fn last_touching(items: [Selection], start: Size, end: Size) -> Size? {
  items.find_last_where(item => item.start() <= end and start <= item.end())
}
