// Writes an editor as a picture, in which | is a caret and ^ is the other end of its selection.
// So "^ab|" has ab selected forward, and "«ab»" has it selected backward, with the caret at «.

import carets { Command, Editor, Selection, TabWidth }

// The last selection is the primary one.
pub fn editor_of(picture: Str, tab_width: TabWidth = 4) -> Editor {
  var text = "", selections = List<Selection>(), opened: Size? = none
  for c in picture.chars {
    match c {
      '^' | '«' => opened = text.size
      '|' => selections.push(Selection { anchor: opened.take() else text.size, head: text.size })
      '»' => selections.push(Selection {
        anchor: text.size,
        head: opened.take() else panic("no «"),
      })
      else => text.push_char(c)
    }
  }

  var editor = Editor(text, tab_width)
  if selections.is_empty() { return editor }
  editor.set_selections(selections, selections.size - 1) catch e { panic("{e}") }
  editor
}

pub fn picture_of(editor: Editor) -> Text {
  var picture = copy editor.text
  for selection in reverse editor.selections() {
    is_backward = selection.head < selection.anchor
    picture.insert(selection.end(), if is_backward { "»" } else { "|" })
    if not selection.is_empty() {
      picture.insert(selection.start(), if is_backward { "«" } else { "^" })
    }
  }

  picture
}

// Gives the commands, and returns the picture and the index of the primary selection.
pub fn press(edit editor: Editor, commands: [Command]) -> ignorable (Text, Size) {
  for command in commands { editor.apply(command) }
  (picture_of(editor), editor.primary())
}

pub fn after_with_primary(picture: Str, commands: [Command]) -> (Text, Size) {
  var editor = editor_of(picture)
  press(edit editor, commands)
}

pub fn after(picture: Str, commands: [Command]) -> Text { after_with_primary(picture, commands).0 }
