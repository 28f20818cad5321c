// Reworks three declarations at once, and prints the text after each step. A | is a caret, and
// selected text is in brackets.

import carets { Command, Editor, Point }

fn drawing(editor: Editor) -> Text {
  var drawn = copy editor.text
  for selection in reverse editor.selections() {
    drawn.insert(selection.end(), if selection.is_empty() { "|" } else { "]" })
    if not selection.is_empty() { drawn.insert(selection.start(), "[") }
  }

  drawn
}

fn step(edit editor: Editor, title: Str, commands: [Command]) {
  var edit_count = 0
  for command in commands { edit_count += editor.apply(command).edits.size }
  Console.print("{title} ({edit_count.with_noun("edit", "edits")})\n{drawing(editor)}\n")
}

fn main() {
  var editor = Editor("var red = 0\nvar green = 0\nvar blue = 0")
  step(edit editor, "Select a word and its matches", List.filled(3, Command.add_next_match))
  step(edit editor, "Type over them", [:insert("const")])
  step(edit editor, "Select each line's last word", [:move(:line_end), :extend(:word_left)])
  step(edit editor, "Paste a line to each", [:paste("0xf00\n0x0f0\n0x00f\n")])

  corners = (Point { line: 0, column: 0 }, Point { line: 2, column: 6 })
  step(edit editor, "Drag a rectangle", [:select(:rectangle(corners.0, corners.1))])
  step(edit editor, "Delete it, and select the names", [:delete(:left), :extend(:word_right)])
  Console.print("Copied {editor.apply(:copy_selected).copied.join(", ")}")
}
