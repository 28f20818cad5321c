// Edits multiline text at many carets at once. Make an Editor, and give it a Command for each
// keystroke. Offsets count bytes of UTF-8.

pub module

import ./src/actions
import ./src/characters
import ./src/clipboard
import ./src/columns
import ./src/drops
import ./src/edits
import ./src/line_deletion
import ./src/motions
import ./src/regions
import ./src/searches { Search }
import ./src/selections { SelectionSet }

pub type Selection = selections.Selection
pub type Edit = edits.Edit
pub type Motion = motions.Motion
pub type TabWidth = columns.TabWidth
pub type Point = regions.Point
pub type Region = regions.Region

pub type Command =
  // Types the text at every caret, in place of what's selected.
  | insert(Text)

  // Deals the lines out in order if there's exactly one for each caret, and otherwise inserts the
  // whole text at each. A final line break doesn't start another line.
  | paste(Text)

  // Pastes an outcome's `copied`. With exactly one piece for each selection, each piece replaces
  // its selection, whatever line breaks it holds. Otherwise it's a `paste` of their clipboard text,
  // or of "" if they have none.
  | paste_pieces(List<Text>)

  // These fill the outcome's `copied`. A cut then deletes what's selected.
  | copy_selected
  | cut_selected

  // Deletes what each selection holds, and what each caret would move over. Backspace is
  // `:delete(:left)`.
  | delete(Motion)

  // Deletes every line that a caret or a selection is on. A selection that holds text isn't on a
  // line if it ends at the very start of it. Each becomes a caret on the first line that remains
  // below it, or else on the last line, and keeps its column as moving down would.
  | delete_lines

  // Moves every caret, and deselects. Left and right take a selection to its own start or end.
  | move(Motion)

  // Moves every caret, and leaves its anchor where it is, as with Shift held down.
  | extend(Motion)

  // Each caret adds another on the next line up or down, in its preferred column.
  | add_above
  | add_below

  // Selects the region, in place of all the selections.
  | select(Region)

  // Selects the region as well.
  | add(Region)

  // Also selects the next exact match of the primary selection that isn't selected yet, wrapping
  // around at the end of the text. If the primary is only a caret, each caret selects its word,
  // and the rest of the search takes only whole words.
  | add_next_match

  // Adds all that `add_next_match` would if it were repeated, but keeps the primary selection.
  | add_all_matches

  // Does what `add_next_match` does, and then drops the selection that was primary, even if there
  // was no next match. If that was only a caret, nothing is dropped.
  | skip_match

  // Removes the selection or bare caret where a click on the point would go, unless it's the only
  // one. Of two that touch there, the later one goes. If none is there, the last one with an end
  // that's drawn in the same place goes. No later match in the search overlaps it.
  | drop(Point)

  // Undoes the latest of the four commands above that changed the selections, if no other command
  // but a copy has come since. Given again, it goes further back.
  | take_back

  // Drops every selection but the primary one, as Escape does.
  | keep_primary

// A search lasts until any other command is given, or the selections are set.
fn Command.keeps_search(self) -> Bool {
  self is :add_next_match | :add_all_matches | :skip_match | :drop(_) | :take_back | :copy_selected
}

// What a command did.
pub data Outcome {
  // The changes to the text, in order. One that would remove and insert nothing is left out.
  edits: List<Edit>,

  // The selections that survived, in order, with offsets in the new text.
  selections: List<Selection>,

  // After a copy or a cut, the text that each selection held, in order. Otherwise it's empty.
  copied: List<Text>,
}

// Returns the copied text, in which each selection starts a line, or none if no text was copied. A
// piece that ends with a line break gets no other after it.
pub fn Outcome.clipboard_text(self) -> Text? {
  claim never panics

  // Other programs get whole lines exactly as they were copied.
  claim if clipboard.are_whole_lines(@copied) {
    (result else "").bytes == clipboard.end_to_end(@copied)
  }

  clipboard.text_of(@copied)
}

// Why `set_selections` refused. An offset is misplaced if it's past the end of the text, inside a
// character, or between a CR and its LF.
pub type InvalidSelections = no_primary | misplaced(Size)

InvalidSelections is Shown {
  fn text(self) -> Text {
    match self {
      :no_primary => "there's no selection at the primary index"
      :misplaced(offset) => "offset {offset} is inside a character or outside the text"
    }
  }
}

// A text, and one or more selections in it.
pub type Editor {
  pub readonly text: Text,
  pub readonly tab_width: TabWidth,
  set: SelectionSet,
  search: Search,
}
  // Every command slices the text by these.
  claim selections.are_in(@set.items, @text)

  // No caret or anchor is before a byte order mark that starts the text.
  claim every selection in @set.items { characters.mark_size(@text) <= selection.start() }

  // What was passed over, and all that take back can restore, is in this text too.
  claim @search.is_in(@text, @set)

// Starts with one caret, at the start of the text, or after its byte order mark.
pub fn Editor.new(take text: Text, tab_width: TabWidth = 4) -> Editor {
  claim never panics
  claim result.text == old text and result.tab_width == tab_width
  claim result.selections() == [Selection.caret(characters.mark_size(result.text))]
  claim result.search.is_new()

  caret = Selection.caret(characters.first_boundary(text))
  Editor { text, tab_width, set: SelectionSet([caret], 0), search: Search() }
}

pub fn Editor.selections(self) -> [Selection] { @set.items }

// Returns the index of the selection to keep in view, which is usually the one that was added last.
pub fn Editor.primary(self) -> Size { @set.primary }

// Returns the line and column at which to draw each selection's caret.
pub fn Editor.caret_points(self) -> List<Point> {
  claim never panics except [characters.misread_line_break, columns.add_columns]
  claim terminates

  regions.caret_points(@text, @tab_width, @set)
}

// Replaces the selections, as after a search or an undo. They may be in any order, and those that
// collide are merged. `primary` is an index into `wanted`. If the text starts with a byte order
// mark, offset 0 stands for the place after it. This ends any search, unless it fails.
pub fn Editor.set_selections(edit self, wanted: [Selection], primary: Size = 0)
    fails InvalidSelections {
  claim never panics except [characters.misread_line_break]
  claim terminates
  claim if fails { identical(self, old self) }
  claim if succeeds {
    mark = characters.mark_size(@text)
    meant = wanted.map(selection => Selection {
      ..selection,
      anchor: max(selection.anchor, mark),
      head: max(selection.head, mark),
    })

    @set.is_made_of(meant, meant[primary])
  }

  claim if succeeds { @search.is_new() }
  claim @text == old @text and @tab_width == old @tab_width

  // It only refuses for the reason that it gives.
  claim (fails :no_primary) == (primary >= wanted.size)
  claim if fails :misplaced(offset) {
    offset != 0
      and not characters.is_plain_boundary(@text, offset)
      and any selection in wanted { offset == selection.anchor or offset == selection.head }
  }

  if primary >= wanted.size { fail :no_primary }
  start = characters.first_boundary(@text)
  placed = wanted.map(selection => with_zero_as(selection, start))
  offsets = placed.flat_map(selection => [selection.anchor, selection.head])
  if characters.find_misplaced(@text, offsets) is some(offset) { fail :misplaced(offset) }
  @set = SelectionSet(placed, primary)
  @search = Search()
}

// Moves each end of the selection that's at offset 0 to `start`.
fn with_zero_as(selection: Selection, start: Size) -> Selection {
  Selection {
    ..selection,
    anchor: if selection.anchor == 0 { start } else { selection.anchor },
    head: if selection.head == 0 { start } else { selection.head },
  }
}

// Carries out the command at every selection.
pub fn Editor.apply(edit self, command: Command) -> ignorable Outcome {
  claim never panics except [characters.misread_line_break, columns.add_columns, edits.room_for]
  claim terminates

  claim result.selections == @selections() and selections.are_apart(result.selections)
  claim @tab_width == old @tab_width

  // Nothing is deleted twice, and the edits account for every change to the text.
  claim edits.are_in_order(result.edits)
  claim edits.applied((old @text).bytes, result.edits) is some(bytes) and bytes == @text.bytes

  // A byte order mark that starts the text is never deleted or moved.
  claim every change in result.edits { characters.mark_size(old @text) <= change.start }
  claim characters.mark_size(old @text) <= characters.mark_size(@text) by {
    edits.mark_stays((old @text).bytes, result.edits)
  }

  spec before = (old self).selections()

  // Each selection gets what was typed or dealt to it, and nothing else is edited.
  claim match command {
    :insert(typed) => edits.replace_each(result.edits, before, before.map(_ => typed.bytes))
    :paste(pasted) => is_paste_of(result.edits, before, pasted)
    :paste_pieces(pieces) if pieces.size == before.size =>
      edits.replace_each(result.edits, before, pieces.map(piece => piece.bytes))
    :paste_pieces(pieces) => is_paste_of(result.edits, before, clipboard.text_of(pieces) else "")
    :cut_selected => edits.replace_each(result.edits, before, before.map(_ => "".bytes))
    :delete(_) | :delete_lines => result.edits.all(change => change.text.is_empty())
    else => result.edits.is_empty()
  }

  // A delete removes what's selected, and what each bare caret would move over, and nothing else.
  claim if command is :delete(motion) {
    targets = motions.targets_of(old @text, @tab_width, before, motion)
    motions.are_targets(old @text, motion, before, targets) and every at: Size {
      edits.removes(result.edits, at) == motions.is_swept(before, targets, at)
    }
  }

  // Every line that a selection is on goes, and every other stays a line of its own.
  claim if command is :delete_lines { line_deletion.are_removed(old @text, before, result.edits) }

  // Whichever lines go, none is cut short or joined to another.
  claim if command is :delete_lines {
    every change in result.edits { line_deletion.takes_whole_lines(old @text, change) }
  }

  claim if command is :copy_selected | :cut_selected {
    are_copies(result.copied, before, old @text)
  } else {
    result.copied.is_empty()
  }

  // Pasting a copy's pieces straight back leaves the text as it was.
  claim if command is :paste_pieces(pieces) and are_copies(pieces, before, old @text) {
    @text == old @text
  } by {
    edits.rewriting_changes_nothing((old @text).bytes, result.edits)
  }

  // Whole lines that are pasted at one caret give exactly those lines.
  claim if command is :paste_pieces(pieces) and clipboard.are_whole_lines(pieces) {
    if before.size == 1 {
      edits.replace_each(result.edits, before, [clipboard.end_to_end(pieces)])
    }
  }

  // An edit leaves a caret where each selection was. A delete first selects what it will remove.
  // Deleting lines leaves carets that prefer a column, but where they are is only tested.
  claim match command {
    :insert(_) | :paste(_) | :paste_pieces(_) | :cut_selected =>
      edits.leave_carets(@text, result.edits, old @set, @set)
    :delete(motion) => {
      swept = motions.moved(old @text, @tab_width, old @set, motion, :extend_carets)
      edits.leave_carets(@text, result.edits, swept, @set)
    }
    :delete_lines =>
      result.selections.all(caret => caret.is_empty() and caret.preferred_column is not none)
    else => true
  }

  // Each caret goes where the motion takes it, and then those that collide merge.
  claim if command is :move(motion) | :extend(motion) {
    targets = motions.targets_of(old @text, @tab_width, before, motion)
    wanted =
      motions.unmerged(before, targets, motion, if command is :move(_) { :move } else { :extend })
    motions.are_targets(old @text, motion, before, targets)
      and @set.is_made_of(wanted, wanted[old @set.primary])
  }

  // No selection is lost by adding others.
  claim if command is :add_above | :add_below | :add(_) | :add_next_match | :add_all_matches {
    every selection in before { selections.holds(result.selections, selection) }
  }

  claim match command {
    :copy_selected => identical(self, old self)
    :add_above => motions.have_added(@text, old @set, :backward, @set)
    :add_below => motions.have_added(@text, old @set, :forward, @set)
    :select(region) => identical(@set, regions.selections_in(old @text, @tab_width, region))
    :add(region) => {
      added = regions.selections_in(old @text, @tab_width, region)
      @set.is_made_of(before + added.items, added.items[added.primary])
    }
    :add_next_match => actions.has_added_next(@text, old @search.scope, old @set, @set)
    :add_all_matches => actions.has_added_all(@text, old @search.scope, old @set, @set)
    :skip_match => actions.has_skipped(@text, old @search.scope, old @set, @set)
    :drop(point) =>
      drops.has_dropped(@text, regions.offset_at(old @text, @tab_width, point), old @set, @set)
    :take_back if (old @search).has_steps() => (old @search).leads_back_to(old @set, @search, @set)
    :take_back => identical(self, old self)
    :keep_primary => result.selections == [before[(old self).primary()]]
    :insert(_) | :paste(_) | :paste_pieces(_) | :cut_selected | :delete(_) | :delete_lines => true
    :move(_) | :extend(_) => true
  }

  // A step of a search passes over the text that it removes, and is remembered if it changes
  // anything. Every other command but a take back or a copy ends the search.
  claim match command {
    :add_next_match | :add_all_matches | :skip_match | :drop(_) =>
      @search.has_advanced(@set, old @search, old @set)
    :take_back | :copy_selected => true
    else => @search.is_new()
  }

  if not command.keeps_search() { @search = Search() }

  var changes = List<Edit>(), copied = List<Text>()
  match command {
    :insert(typed) => changes = @insert(typed)
    :paste(pasted) => changes = @paste(pasted)
    :paste_pieces(pieces) => changes = @paste_pieces(pieces)
    :copy_selected => copied = @selected_texts()
    :cut_selected => {
      copied = @selected_texts()
      changes = @insert("")
    }
    :delete(motion) => changes = @delete(motion)
    :delete_lines => changes = line_deletion.delete(edit @text, @tab_width, edit @set)
    :move(motion) => @move(motion, :move)
    :extend(motion) => @move(motion, :extend)
    :add_above => motions.add_carets(@text, @tab_width, edit @set, :backward)
    :add_below => motions.add_carets(@text, @tab_width, edit @set, :forward)
    :select(region) => @set = regions.selections_in(@text, @tab_width, region)
    :add(region) => {
      added = regions.selections_in(@text, @tab_width, region)
      @set.add(added.items, added.primary)
    }
    :add_next_match => @advance(:add_next)
    :add_all_matches => @advance(:add_all)
    :skip_match => @advance(:skip)
    :drop(point) => if drops.target_of(@text, @tab_width, @set, point) is some(index) {
      @advance(:drop(index))
    }
    :take_back => @search.take_back(@text, edit @set)
    :keep_primary => @set = SelectionSet([@set.items[@set.primary]], 0)
  }

  Outcome { edits: changes, selections: @set.items, copied }
}

// Says that each selection got its own line of the paste, or else the whole of it.
spec fn is_paste_of(changes: [Edit], replaced: [Selection], pasted: [u8]) -> Bool {
  lines = pasted.line_list()
  is_dealt = replaced.size > 1 and lines.size == replaced.size
  edits.replace_each(changes, replaced, if is_dealt { lines } else { replaced.map(_ => pasted) })
}

// Says that each piece is the text of its selection.
spec fn are_copies(pieces: [Text], selected: [Selection], text: [u8]) -> Bool {
  pieces.size == selected.size and every index, selection in selected {
    some(pieces[index].bytes) == text.slice(selection.start(), selection.end())
  }
}

fn Editor.selected_texts(self) -> List<Text> {
  @set.items.map(selection => copy @text[selection.start()..selection.end()])
}

fn Editor.insert(edit self, typed: Str) -> List<Edit> {
  proved require @search.is_new()

  edits.replace_selections(edit @text, edit @set, List.filled(@set.items.size, typed))
}

fn Editor.paste(edit self, pasted: Str) -> List<Edit> {
  proved require @search.is_new()

  edits.replace_selections(edit @text, edit @set, clipboard.deal(pasted, @set.items.size))
}

fn Editor.paste_pieces(edit self, pieces: [Text]) -> List<Edit> {
  proved require @search.is_new()

  if pieces.size != @set.items.size { return @paste(clipboard.text_of(pieces) else "") }
  edits.replace_selections(edit @text, edit @set, pieces.map(piece => piece[..]))
}

// What the carets reach is selected first, so that where they reach the same text, they've merged
// before it's deleted.
fn Editor.delete(edit self, motion: Motion) -> List<Edit> {
  proved require @search.is_new()

  @move(motion, :extend_carets)
  @insert("")
}

fn Editor.move(edit self, motion: Motion, mode: motions.Mode) {
  proved require @search.is_new()

  @set = motions.moved(@text, @tab_width, @set, motion, mode)
}

fn Editor.advance(edit self, action: searches.Action) {
  proved require if action is :drop(index) { index < @set.items.size }

  @search.advance(@text, edit @set, action)
}
