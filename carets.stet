// Edits multiline text at many carets at once.

pub module

import ./src/selections

pub type Selection = selections.Selection
