// Makes random texts, selections and commands.

import carets { Command, Motion, Point, Region, Selection }
import random
import ./texts { boundaries_of, mark }

// Few enough that matches are common, and including some that join into one character.
const plain: List<Text> = ["a", "a", "b", "ab", "_", " ", "+", "\t", "\n", "\n", "\n"]
const awkward: List<Text> = ["\r\n", "\r", "日", "\u{301}", "\u{feff}", "\u{200d}", "🇫", "👩"]

// Two numerals, a sign that joins the character after it, a Hangul letter that joins itself, a
// Burmese vowel sign that doesn't join its letter, and an escape.
const rare: List<Text> = ["7", "²", "\u{600}", "\u{1100}", "\u{102c}", "\u{1b}"]

pub fn text_of(edit rng: random.Rng, pieces: Size) -> Text {
  var text = ""
  for _ in 0..pieces {
    from = match rng.below(16) {
      0..=3 => awkward[..]
      4 => rare[..]
      else => plain[..]
    }

    text.add(from[rng.below(from.size)])
  }

  text
}

// A text to edit, which often starts with a byte order mark, or has one that's nearly at the start.
pub fn document_of(edit rng: random.Rng, pieces: Size) -> Text {
  start = match rng.below(8) {
    0 | 1 => copy mark
    2 => text_of(edit rng, 1) + mark
    else => ""
  }

  start + text_of(edit rng, pieces)
}

pub fn point_of(edit rng: random.Rng) -> Point {
  Point { line: rng.below(9) - 1, column: rng.below(9) - 1 }
}

fn region_of(edit rng: random.Rng) -> Region {
  (from, to) = (point_of(edit rng), point_of(edit rng))
  match rng.below(4) {
    0 => :range(from, to)
    1 => :rectangle(from, to)
    else => :caret(from)
  }
}

// Commands that add carets are favored, and so are short motions, or few carets would survive.
pub fn command_of(edit rng: random.Rng, carets: Size) -> Command {
  motion = Motion.all[rng.below(if rng.below(3) == 0 { Motion.all.size } else { 4 })]
  match rng.below(28) {
    0 | 1 => :insert(text_of(edit rng, rng.below(3)))
    2 => :paste(text_of(edit rng, rng.below(5)))
    3 => :paste(List.filled_by(carets, _ => text_of(edit rng, rng.below(2))).join("\n"))
    4 => :copy_selected
    5 => :cut_selected
    6 | 7 => :delete(motion)
    8..=10 => :move(motion)
    11..=13 => :extend(motion)
    14 => :add_above
    15 => :add_below
    16 => :select(region_of(edit rng))
    17..=19 => :add(region_of(edit rng))
    20..=22 => :add_next_match
    23 => :paste_pieces(List.filled_by(carets, _ => text_of(edit rng, rng.below(3))))
    24 => :paste_pieces(List.filled_by(rng.below(4), _ => text_of(edit rng, rng.below(3))))
    25 => search_command_of(edit rng)
    26 => :delete_lines
    else => :keep_primary
  }
}

pub fn search_command_of(edit rng: random.Rng) -> Command {
  match rng.below(10) {
    0 => :add_all_matches
    1 | 2 => :drop(Point { line: rng.below(3) * rng.below(3), column: rng.below(24) - 1 })
    3 | 4 => :skip_match
    5 | 6 => :take_back
    else => :add_next_match
  }
}

pub fn selections_of(edit rng: random.Rng, text: Str) -> List<Selection> {
  boundaries = boundaries_of(text)
  List.filled_by(1 + rng.below(8), _ => {
    at = rng.below(boundaries.size)
    other = (at + rng.below(2) * (rng.below(7) - 3)).clamp(0, boundaries.size - 1)
    preferred_column = if rng.below(2) == 0 { some(rng.below(12) - 1) } else { none }
    Selection { anchor: boundaries[other], head: boundaries[at], preferred_column }
  })
}

// A text of a few pieces that repeat, so that most selections have matches.
pub fn repetitive_document_of(edit rng: random.Rng) -> Text {
  pieces = List.filled_by(3, _ => text_of(edit rng, 1)) + ["a", " "]
  document_of(edit rng, 0) + List.filled_by(30, _ => copy pieces[rng.below(pieces.size)]).join("")
}

// Its lines are short, and half of its characters take no columns.
pub fn document_with_invisibles(edit rng: random.Rng) -> Text {
  pieces = ["a", "\t", "日", "\n", "\r\n", "\u{1b}", "\u{200b}", "\r", "\u{301}", mark]
  List.filled_by(rng.below(16), _ => copy pieces[rng.below(pieces.size)]).join("")
}
