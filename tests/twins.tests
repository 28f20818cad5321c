// An editor and the model side by side. They're given the same calls, and compared after each one.

import carets { Command, Editor, Outcome, Selection, TabWidth }
import ./model { Model }
import ./rules { check_rules }

pub type Twins { pub readonly editor: Editor, model: Model }

pub fn Twins.new(text: Str, tab_width: TabWidth = 4) -> Twins {
  Twins { editor: Editor(text, tab_width), model: Model(text, tab_width) }
}

// This fails if the editor refuses them.
pub fn Twins.set_selections(edit self, wanted: [Selection], primary: Size = 0) {
  @editor.set_selections(wanted, primary)
  @model.set_selections(wanted, primary)
  expect @editor.selections() == @model.selections and @editor.primary() == @model.primary
}

pub fn Twins.apply(edit self, command: Command) {
  before = copy @editor.text
  outcome = @editor.apply(command)
  check_rules(before, outcome, @editor)
  @model.apply(command)
  expected = Outcome { edits: @model.edits, selections: @model.selections, copied: @model.copied }
  expect outcome == expected
  expect @editor.text == @model.text and @editor.primary() == @model.primary
  expect @editor.caret_points() == @model.caret_points()
}
