// Runs generated sessions that mix all of the commands. Each feature has its own file too.

import carets { Command, Editor, Motion }
import random
import ./generators { command_of, document_of, selections_of }
import ./rules { check_rules }
import ./texts { mark }
import ./twins { Twins }

test "the editor agrees with the model" (seed: u64) {
  var rng = random.new(seed)
  text = document_of(edit rng, rng.below(40))
  var twins = Twins(text, tab_width: 1 + rng.below(5))
  for _ in 0..30 {
    twins.apply(command_of(edit rng, twins.editor.selections().size))
  }
}

test "it agrees from any selections that are set, with any preferred columns" (seed: u64) {
  var rng = random.new(seed)
  text = document_of(edit rng, rng.below(40))
  wanted = selections_of(edit rng, text)
  var twins = Twins(text)
  twins.set_selections(wanted, primary: rng.below(wanted.size))
  for motion in Motion.all {
    for command in [Command.move(motion), :extend(motion), :delete(motion)] {
      var trial = copy twins
      trial.apply(command)
    }
  }
}

// Each insert is made at every caret, so long ones, or many of them, grow the text to megabytes.
type Keystroke = Command where inserted_size(it) <= 32
type Session = List<Keystroke> where it.size <= 16

fn inserted_size(command: Command) -> Size {
  match command {
    :insert(text) | :paste(text) => text.size
    :paste_pieces(pieces) => pieces.join("\n").size
    else => 0
  }
}

test "any commands on any text keep the rules" (has_mark: Bool, text: Text, commands: Session) {
  var editor = Editor(if has_mark { mark + text } else { text })
  for command in commands {
    before = copy editor.text
    check_rules(before, editor.apply(command), editor)
  }
}
