// Finds and selects words. A word is a run of letters, numbers and underscores, in any script,
// with the marks and signs that are written with them.

import unicode
import ./characters { Direction, is_stop, is_within_line }
import ./selections { Selection, SelectionSet, are_in, holds }

type Kind = word | symbol | blank | line_break

fn kind_of(character: Str) -> Kind {
  if character.ends_with("\n") { return :line_break }
  first = character.bytes.decode_char(0) else panic("a character isn't empty")
  if first.0.is_space() { return :blank }
  for c in character.chars {
    if c == '_' or unicode.is_letter(c) or unicode.is_digit(c) { return :word }
    match unicode.category(c) {
      // Numbers that aren't decimal digits, such as Ⅷ, ½ and the subscript in x₁.
      :letter_number | :other_number => return :word

      // Some vowel signs, as in Burmese, are characters of their own.
      :spacing_mark => return :word

      // Some signs, such as Arabic's number sign, come before the letter or digit that they join.
      :format => continue
      else => break
    }
  }

  :symbol
}

// Moves past all of the neighboring characters that are of one kind.
fn skip(text: Str, from: Size, direction: Direction, kind: Kind) -> Size {
  proved require is_stop(text, from) and kind != :line_break

  claim is_stop(text, result) and stays_in_line(text, from, direction, result)
  claim if characters.beside(text, from, direction) returns some(first)
      and kind_of(first) returns nearest {
    (result != from) == (nearest == kind)
  }

  var at = from
  while characters.beside(text, at, direction) is some(character) and kind_of(character) == kind {
    decreases (characters.edge_of(text, direction) - at).abs()

    at = direction.past(at, character)
  }

  at
}

spec fn stays_in_line(text: [u8], from: Size, direction: Direction, to: Size) -> Bool {
  if direction == :backward {
    is_within_line(text, to, from)
  } else {
    is_within_line(text, from, to)
  }
}

// Moves past any blanks, and then past one word or one run of symbols. A line break is a step of
// its own, so that deleting a word never takes another line's text with it.
pub fn step(text: Str, from: Size, direction: Direction) -> Size {
  proved require is_stop(text, from)

  claim is_stop(text, result) and characters.is_short_step(text, from, direction, result)

  at = skip(text, from, direction, :blank)
  character = characters.beside(text, at, direction) else return at
  kind = kind_of(character)
  if kind != :line_break { return skip(text, at, direction, kind) }
  if at == from { direction.past(at, character) } else { at }
}

// Selects the word that the boundary `at` is in or beside, if there is one.
pub fn around(text: Str, at: Size) -> Selection? {
  proved require is_stop(text, at)

  claim if result is some(word) {
    word.is_in(text)
      and word.anchor <= at <= word.head
      and is_within_line(text, word.anchor, word.head)
  }

  word = Selection {
    anchor: skip(text, at, :backward, :word),
    head: skip(text, at, :forward, :word),
  }

  if word.is_empty() { none } else { word }
}

// Says whether no character of a word is directly before `start` or directly after `end`.
pub fn stands_alone(text: Str, start: Size, end: Size) -> Bool {
  proved require is_stop(text, start) and is_stop(text, end)

  not is_beside_word(text, start, :backward) and not is_beside_word(text, end, :forward)
}

fn is_beside_word(text: Str, at: Size, direction: Direction) -> Bool {
  proved require is_stop(text, at)

  characters.beside(text, at, direction) is some(character) and kind_of(character) == :word
}

// Says that `after` is `before`, or that a bare caret has grown within its line.
spec fn is_widened(text: [u8], before: Selection, after: Selection) -> Bool {
  after == before
    or (before.is_empty()
      and after.anchor <= before.head <= after.head
      and is_within_line(text, after.anchor, after.head))
}

pub spec fn has_widened(text: [u8], before: SelectionSet, after: SelectionSet) -> Bool {
  opaque
  any widened: List<Selection> {
    widened.size == before.items.size
      and after.is_made_of(widened, widened[before.primary])
      and every index, selection in before.items { is_widened(text, selection, widened[index]) }
  }
}

// Each caret selects the word that it touches, if there is one.
pub fn select_at_carets(text: Str, set: SelectionSet) -> SelectionSet {
  proved require are_in(set.items, text)

  claim are_in(result.items, text)
  claim has_widened(text, set, result)
  claim every selection in set.items { holds(result.items, selection) }

  var items = List<Selection>(), word: Selection? = none
  for index, selection in set.items {
    invariant items.size == index and are_in(items, text)
    invariant every done in 0..index { is_widened(text, set.items[done], items[done]) }
    invariant if word is some(last) {
      last.is_in(text)
        and is_within_line(text, last.anchor, last.head)
        and every later in index..set.items.size { last.anchor <= set.items[later].head }
    }

    if not selection.is_empty() {
      items.push(selection)
      continue
    }

    // Carets in one word share a scan of it.
    is_in_last_word = word is some(last) and selection.head <= last.end()
    if not is_in_last_word { word = around(text, selection.head) }

    items.push(word else selection)
  }

  SelectionSet(items, set.primary)
}
