// A slow, plain editor, which calls nothing of the package's. It lays out the whole text for every
// question, treats each selection by itself, and makes one edit at a time.

import carets { Command, Edit, Motion, Point, Region, Selection }
import unicode

// A place where a caret can be, and the character after it, which is "" at the end of the text.
data Stop { offset: Size, line: Int, column: Int, next: Text }

pub data Snapshot {
  selections: List<Selection>,
  primary: Size,
  is_whole_words: Bool,
  passed_over: List<Selection>,
}

pub data Model {
  text: Text,
  tab_width: Int,
  selections: List<Selection> = [],
  primary: Size = 0,
  edits: List<Edit> = [],
  copied: List<Text> = [],
  is_whole_words: Bool = false,
  passed_over: List<Selection> = [],
  history: List<Snapshot> = [],
}

pub fn Model.new(text: Str, tab_width: Int = 4) -> Model {
  var model = Model { text, tab_width }
  model.set_selections([caret(0)], 0)
  model
}

pub fn Model.set_selections(edit self, wanted: [Selection], primary: Size) {
  var placed = copy wanted
  for edit each in placed {
    if each.anchor == 0 { each.anchor = @start() }
    if each.head == 0 { each.head = @start() }
  }

  @settle(placed, primary)
  @end_search()
}

pub fn Model.apply(edit self, command: Command) {
  @edits = []
  @copied = []
  if command is :copy_selected | :cut_selected {
    @copied = @selections.map(each => copy @text[low(each)..high(each)])
  }

  is_step = command is :add_next_match | :add_all_matches | :skip_match | :drop(_)
  if not is_step and command is not :take_back | :copy_selected { @end_search() }
  before = Snapshot {
    selections: @selections,
    primary: @primary,
    is_whole_words: @is_whole_words,
    passed_over: @passed_over,
  }

  match command {
    :insert(typed) => @replace([typed])
    :paste(pasted) => @paste(pasted)
    :paste_pieces(pieces) if pieces.size == @selections.size => @replace(pieces)
    :paste_pieces(pieces) => @paste(clipboard_of(pieces))
    :copy_selected => {}
    :cut_selected => @replace([""])
    :delete(motion) => {
      @settle(@selections.map(each => if is_caret(each) { @extended(each, motion) } else { each }))
      @replace([""])
    }
    :delete_lines => @delete_lines()
    :move(motion) => @settle(@selections.map(each => @moved(each, motion)))
    :extend(motion) => @settle(@selections.map(each => @extended(each, motion)))
    :add_above => @add_carets(-1)
    :add_below => @add_carets(1)
    :select(region) => @select(region, [])
    :add(region) => @select(region, copy @selections)
    :add_next_match => @add_next_match()
    :add_all_matches => @add_all_matches()
    :skip_match => @skip_match()
    :drop(point) => @drop_at(@offset_at(point.line, point.column))
    :take_back => @take_back()
    :keep_primary => @settle([@selections[@primary]], 0)
  }

  if is_step and @selections != before.selections { @history.push(before) }
}

pub fn Model.caret_points(self) -> List<Point> { @selections.map(each => @point_of(each.head)) }

fn Model.point_of(self, offset: Size) -> Point {
  stop = @stop_at(offset)
  Point { line: stop.line, column: stop.column }
}

fn low(selection: Selection) -> Size { min(selection.anchor, selection.head) }

fn high(selection: Selection) -> Size { max(selection.anchor, selection.head) }

fn is_caret(selection: Selection) -> Bool { selection.anchor == selection.head }

fn is_inside(inner: Selection, outer: Selection) -> Bool {
  low(outer) <= low(inner) and high(inner) <= high(outer)
}

fn overlap(a: Selection, b: Selection) -> Bool { max(low(a), low(b)) < min(high(a), high(b)) }

fn caret(at: Size) -> Selection { Selection { anchor: at, head: at } }

fn lines_of(pasted: Str) -> List<Text> {
  var lines = pasted.replace("\r\n", "\n").split('\n').map(line => copy line)
  if lines.last() == "" { lines.pop() }
  lines
}

// Several pieces each get a line break if they lack one, but the last only if it's empty.
fn clipboard_of(pieces: [Text]) -> Text {
  if pieces.size == 1 or pieces.join("") == "" { return pieces.join("") }
  lines = pieces.map(piece => match piece.bytes.last() {
    some('\n') => copy piece
    some('\r') => piece + "\r\n"
    else => piece + "\n"
  })

  last = pieces.size - 1
  if pieces[last] == "" { lines.join("") } else { lines[..last].join("") + pieces[last] }
}

fn Model.paste(edit self, pasted: Str) {
  lines = lines_of(pasted)
  @replace(if lines.size == @selections.size and lines.size > 1 { lines } else { [pasted] })
}

// Merges the first pair that collides, until none does.
fn Model.settle(edit self, wanted: [Selection], primary: Size? = none) {
  var all = wanted.sorted_by(each => (low(each), high(each))), at = 0
  while at + 1 < all.size {
    (a, b) = (all[at], all[at + 1])
    if not (overlap(a, b) or is_inside(a, b) or is_inside(b, a)) {
      at += 1
      continue
    }

    all.remove(at + 1)
    all[at] = if is_inside(b, a) { a } else if is_inside(a, b) { b } else { united(a, b) }
    at = 0
  }

  newest = wanted[primary else @primary]
  @primary = all.find_where(each => is_inside(newest, each)) else panic("the primary was lost")
  @selections = all
}

fn united(a: Selection, b: Selection) -> Selection {
  (anchor, head) = if a.head < a.anchor { (high(b), low(a)) } else { (low(a), high(b)) }
  survivor = if a.head == head { some(a) } else if b.head == head { some(b) } else { none }
  Selection { anchor, head, preferred_column: survivor?.preferred_column }
}

// `pieces` has a text for each selection, or one for them all.
fn Model.replace(edit self, pieces: [Text]) {
  var ends = List<Int>()
  for index, each in reverse @selections {
    change = Edit { start: low(each), end: high(each), text: pieces[index % pieces.size] }
    @text = "{@text[..change.start]}{change.text}{@text[change.end..]}"
    for edit end in ends { end += change.text.size - (change.end - change.start) }
    ends.insert(0, change.start + change.text.size)
    if not is_caret(each) or change.text != "" { @edits.insert(0, change) }
  }

  @settle(ends.map(end => caret(@stops().filter(stop => stop.offset >= end)[0].offset)))
}

fn Model.is_on(self, selection: Selection, line: Int) -> Bool {
  ends_at_its_start = not is_caret(selection) and high(selection) == @offset_at(line, 0)
  @stop_at(low(selection)).line <= line <= @stop_at(high(selection)).line and not ends_at_its_start
}

fn Model.delete_lines(edit self) {
  all = List.filled_by(@last_line() + 1, line => line)
  kept = all.filter(line => not @selections.any(each => @is_on(each, line)))
  goals = @selections.map(each => {
    below = kept.find_where(line => line > @stop_at(low(each)).line)
    Point {
      line: below else max(kept.size - 1, 0),
      column: each.preferred_column else @stop_at(each.head).column,
    }
  })

  // Each character that goes is an edit, and those of neighboring lines are joined.
  for stop in @stops() {
    is_last_break = stop.line == kept.last() and stop.next.ends_with("\n")
    if stop.next == "" or (kept.has(stop.line) and not is_last_break) { continue }
    end = stop.offset + stop.next.size
    if edit @edits.last() is some(last) and last.end == stop.offset and not is_last_break {
      last.end = end
    } else {
      @edits.push(Edit { start: stop.offset, end, text: "" })
    }
  }

  for change in reverse @edits { @text = "{@text[..change.start]}{@text[change.end..]}" }
  @settle(goals.map(goal => {
    Selection { ..caret(@offset_at(goal.line, goal.column)), preferred_column: goal.column }
  }))
}

fn Model.stops(self) -> List<Stop> {
  var stops = List<Stop>(), offset = 0, line = 0, column = 0
  for next in unicode.graphemes(@text) {
    is_leading_mark = offset == 0 and next == "\u{feff}"
    if not is_leading_mark { stops.push(Stop { offset, line, column, next }) }
    offset += next.size
    match next {
      "\n" | "\r\n" => (line, column) = (line + 1, 0)
      "\t" => column = (column / @tab_width + 1) * @tab_width
      else => column += unicode.display_width(next)
    }
  }

  stops + [Stop { offset, line, column, next: "" }]
}

fn Model.stop_at(self, offset: Size) -> Stop {
  @stops().first_where(stop => stop.offset == offset) else panic("{offset} is misplaced")
}

fn Model.start(self) -> Size { @stops()[0].offset }

fn Model.last_line(self) -> Int { @text.count("\n") }

// A tie goes to the left column, and to the last of the stops that are in it.
fn Model.offset_at(self, line: Int, column: Int) -> Size {
  row = @stops().filter(stop => stop.line == line.clamp(0, @last_line()))
  if column <= 0 { return row[0].offset }
  nearest = row.sorted_by(stop => ((stop.column - column).abs(), stop.column))[0]
  if nearest.column > column { return nearest.offset }
  row.filter(stop => stop.column == nearest.column).reversed()[0].offset
}

fn Model.moved(self, selection: Selection, motion: Motion) -> Selection {
  if motion == :left and not is_caret(selection) { return caret(low(selection)) }
  if motion == :right and not is_caret(selection) { return caret(high(selection)) }
  @target(selection, motion)
}

fn Model.extended(self, selection: Selection, motion: Motion) -> Selection {
  Selection { ..@target(selection, motion), anchor: selection.anchor }
}

fn Model.target(self, selection: Selection, motion: Motion) -> Selection {
  head = selection.head
  row = @stops().filter(stop => stop.line == @stop_at(head).line)
  match motion {
    :left => caret(head - (@before(head).first()?.size else 0))
    :right => caret(head + (@after(head).first()?.size else 0))
    :word_left => caret(head - word_step(@before(head)))
    :word_right => caret(head + word_step(@after(head)))
    :up => @shifted(selection, -1)
    :down => @shifted(selection, 1)
    :line_start => caret(row[0].offset)
    :line_end => caret(row[row.size - 1].offset)
    :text_start => caret(@start())
    :text_end => caret(@text.size)
  }
}

fn Model.shifted(self, selection: Selection, lines: Int) -> Selection {
  from = @stop_at(selection.head)
  (line, column) = (from.line + lines, selection.preferred_column else from.column)
  at = if line < 0 {
    @start()
  } else if line > @last_line() {
    @text.size
  } else {
    @offset_at(line, column)
  }

  Selection { ..caret(at), preferred_column: column }
}

// These two return the characters on one side of an offset, with the nearest first.
fn Model.before(self, at: Size) -> List<Str> {
  unicode.graphemes(@text[@start()..at]).list().reversed()
}

fn Model.after(self, at: Size) -> List<Str> { unicode.graphemes(@text[at..]).list() }

type Class = word | blank | newline | other

fn class_of(character: Str) -> Class {
  all = character.char_list()
  if character is "\n" | "\r\n" { return :newline }
  if all[0] is ' ' | '\t' | '\r' { return :blank }
  is_word = all.any(c => c is 'a'..='z' | '0'..='9' | '²' | '_' | '日' | '\u{1100}' | '\u{102c}')
  if is_word { :word } else { :other }
}

// Returns how many bytes at the front of `characters` are of the class.
fn run_of(characters: [Str], class: Class) -> Size {
  count = characters.find_where(each => class_of(each) != class) else characters.size
  characters[..count].sum(each => each.size)
}

fn word_step(characters: [Str]) -> Size {
  blanks = run_of(characters, :blank)
  at = characters.find_where(each => class_of(each) != :blank) else return blanks
  class = class_of(characters[at])
  if class != :newline { return blanks + run_of(characters[at..], class) }
  if blanks > 0 { blanks } else { characters[0].size }
}

fn Model.add_carets(edit self, lines: Int) {
  added = @selections
    .filter(each => 0 <= @stop_at(each.head).line + lines <= @last_line())
    .map(each => @shifted(each, lines))
  if added.is_empty() { return }
  @settle(@selections + added, @selections.size + if lines < 0 { 0 } else { added.size - 1 })
}

fn Model.select(edit self, region: Region, kept: [Selection]) {
  // The one at which the drag ended is last.
  chosen: List<Selection> = match region {
    :caret(at) => [caret(@offset_at(at.line, at.column))]
    :range(a, b) => [
      Selection { anchor: @offset_at(a.line, a.column), head: @offset_at(b.line, b.column) },
    ]
    :rectangle(a, b) => {
      rows = List.filled_by((b.line - a.line).abs() + 1, step => {
        line = a.line + step * (b.line - a.line).sign()
        (anchor, head) = @row_ends(line, a.column, b.column)
        Selection { anchor, head, preferred_column: b.column }
      })

      if rows.all(is_caret) { rows } else { rows.filter(row => not is_caret(row)) }
    }
  }

  @settle(kept + chosen, kept.size + chosen.size - 1)
}

// Returns the anchor and the head of one line of a rectangle.
fn Model.row_ends(self, line: Int, from: Int, to: Int) -> (Size, Size) {
  (anchor, head) = (@offset_at(line, from), @offset_at(line, to))
  if @stop_at(anchor).column != @stop_at(head).column { return (anchor, head) }
  row = @stops().filter(stop => stop.line == line.clamp(0, @last_line()))
  for index in 1..row.size {
    (left, right) = (row[index - 1], row[index])
    if max(left.column, min(from, to)) < min(right.column, max(from, to)) {
      ends = [anchor, head, left.offset, right.offset].sorted()
      return if from < to { (ends[0], ends[3]) } else { (ends[3], ends[0]) }
    }
  }

  (anchor, head)
}

fn Model.end_search(edit self) {
  @is_whole_words = false
  @passed_over = []
  @history = []
}

fn Model.select_words(edit self) {
  if @selections.any(each => is_caret(each) and not is_caret(@widened(each))) {
    @is_whole_words = true
  }

  @settle(@selections.map(each => @widened(each)))
}

fn Model.is_whole_word(self, found: Selection) -> Bool {
  run_of(@before(low(found)), :word) == 0 and run_of(@after(high(found)), :word) == 0
}

fn Model.add_next_match(edit self) {
  primary = @selections[@primary]
  if is_caret(primary) { return @select_words() }
  wanted = @text[low(primary)..high(primary)]
  offsets = @stops().map(stop => stop.offset)
  free = offsets
    .filter(at => @text[at..].starts_with(wanted) and offsets.has(at + wanted.size))
    .map(at => Selection { anchor: at, head: at + wanted.size })
    .filter(found => not (@selections + @passed_over).any(each => overlap(each, found)))
    .filter(found => not @is_whole_words or @is_whole_word(found))
  next = free.first_where(found => found.anchor >= high(primary)) else free.first() else return
  @settle(@selections + [next], @selections.size)
}

fn Model.add_all_matches(edit self) {
  if is_caret(@selections[@primary]) { @select_words() }
  primary = @selections[@primary]
  loop {
    before = copy @selections
    @add_next_match()
    if @selections == before { break }
  }

  @primary = @selections.find(primary) else panic("the primary was lost")
}

fn Model.skip_match(edit self) {
  primary = @selections[@primary]
  @add_next_match()
  if not is_caret(primary) { @pass_over(primary) }
}

fn Model.drop_at(edit self, at: Size) {
  there = @selections.filter(each => is_inside(caret(at), each))
  drawn_there = @selections.filter(each => {
    [@point_of(each.anchor), @point_of(each.head)].has(@point_of(at))
  })

  if (there.last() else drawn_there.last()) is some(later) { @pass_over(later) }
}

fn Model.pass_over(edit self, dropped: Selection) {
  others = @selections.filter(each => each != dropped)
  last = others.last() else return
  var primary = @selections[@primary]
  if primary == dropped {
    primary = others.last_where(each => low(each) < low(dropped)) else last
  }

  @passed_over.push(dropped)
  @settle(others, others.find(primary))
}

fn Model.take_back(edit self) {
  before = @history.pop() else return
  @selections = before.selections
  @primary = before.primary
  @is_whole_words = before.is_whole_words
  @passed_over = before.passed_over
}

fn Model.widened(self, selection: Selection) -> Selection {
  at = selection.head
  word = Selection { anchor: at - run_of(@before(at), :word), head: at + run_of(@after(at), :word) }
  if is_caret(selection) and not is_caret(word) { word } else { selection }
}
