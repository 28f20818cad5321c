// Converts between selections and places on the screen, which is what clicks and drags give.

import ./columns { Ruler, TabWidth }
import ./lines
import ./selections { Selection, SelectionSet, are_in }

// A place on the screen, counted from 0. One that's outside the text stands for the nearest line,
// and the nearest place in it, since a drag can leave the text.
pub data Point { line: Int, column: Int }

// A drag goes from its first point to its second.
pub type Region =
  | caret(Point)

  // All of the text between two points.
  | range(Point, Point)

  // A selection on each line that has text between the two columns. If none has, a caret on every
  // line. An edge inside a tab or a wide character goes to its nearer side, but if that selects
  // nothing visible on a line, its leftmost character that fills one of those columns is taken in
  // too, whole.
  | rectangle(Point, Point)

pub fn selections_in(text: Str, tab_width: TabWidth, region: Region) -> SelectionSet {
  claim are_in(result.items, text)

  // A click or a drag in column 0, or left of it, is at the start of a line.
  claim if region is :caret(point) and point.column <= 0 {
    lines.is_start(text, result.items[0].head)
  }

  claim if region is :range(from, to) {
    (from.column > 0 or lines.is_start(text, result.items[0].anchor))
      and (to.column > 0 or lines.is_start(text, result.items[0].head))
  }

  match region {
    :caret(point) => SelectionSet([Selection.caret(offset_at(text, tab_width, point))], 0)
    :range(from, to) => {
      anchor = offset_at(text, tab_width, from)
      SelectionSet([Selection { anchor, head: offset_at(text, tab_width, to) }], 0)
    }
    :rectangle(from, to) => rectangle(text, tab_width, from, to)
  }
}

// Returns the place that a click on the point gives.
pub fn offset_at(text: Str, tab_width: TabWidth, point: Point) -> Size {
  var ruler = Ruler(text, lines.nearest(text, point.line), tab_width)
  ruler.offset_at(point.column)
}

fn rectangle(text: Str, tab_width: TabWidth, from: Point, to: Point) -> SelectionSet {
  claim are_in(result.items, text)

  spanned = lines.between(text, min(from.line, to.line), max(from.line, to.line))
  var rows = spanned.map(line => row_in(text, tab_width, line, from.column, to.column))

  // A caret on a short line would let Backspace delete text that's outside the rectangle.
  if rows.any(row => not row.is_empty()) { rows.retain(row => not row.is_empty()) }
  primary = if to.line < from.line { 0 } else { rows.size - 1 }
  SelectionSet(rows, primary)
}

// Selects the part of one line that's between two columns.
fn row_in(text: Str, tab_width: TabWidth, line: lines.Line, from: Int, to: Int) -> Selection {
  proved require line.is_in(text)

  claim result.is_in(text) and line.has(result.anchor) and line.has(result.head)

  // Each edge goes to its nearer side, and the row starts out facing right.
  var ruler = Ruler(text, line, tab_width)
  (left, right) = (max(min(from, to), 0), max(from, to))
  var row = Selection { anchor: ruler.offset_at(left), head: ruler.offset_at(right) }

  // If that selects nothing visible, it takes in the leftmost character between the edges, whole.
  is_missed = left < right and not ruler.shows_any(row.start(), row.end())
  if is_missed and ruler.character_in(left) is some(leftmost) {
    row = Selection { anchor: min(row.anchor, leftmost.start), head: max(row.head, leftmost.end) }
  }

  // It faces the way of the drag.
  (anchor, head) = if from <= to { (row.anchor, row.head) } else { (row.head, row.anchor) }
  Selection { anchor, head, preferred_column: to }
}

// Returns where each selection's caret is, in one pass over the text.
pub fn caret_points(text: Str, tab_width: TabWidth, set: SelectionSet) -> List<Point> {
  proved require are_in(set.items, text)

  var points = List<Point>(), number = 0, line = lines.nearest(text, 0)
  var ruler = Ruler(text, line, tab_width)
  for selection in set.items {
    invariant line.is_in(text)
      and ruler.line == line
      and ruler.text == text
      and 0 <= number <= line.start

    while not line.has(selection.head) {
      decreases text.size - line.start
      invariant 0 <= number <= line.start <= selection.head

      line = line.neighbor(text, :forward) else panic("every caret is on a line")
      number += 1
      ruler = Ruler(text, line, tab_width)
    }

    points.push(Point { line: number, column: ruler.column_of(selection.head) })
  }

  points
}
