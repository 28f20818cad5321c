// Rules about several calls of an Editor. Each function makes the calls, and is proved to say yes.

import ./carets { Command, Editor }

// Take back puts me exactly where I was before a step, and a step that left the selections alone
// changed nothing. The search's earlier steps are restored too, so this holds all the way back.
pub fn take_back_restores(editor: Editor, command: Command) -> ProofOnly<Bool> {
  proved require command is :add_next_match | :add_all_matches | :skip_match | :drop(_)

  claim result

  var later = copy editor
  if later.apply(command).selections != editor.selections() { later.apply(:take_back) }
  proof_only(identical(later, editor))
}
