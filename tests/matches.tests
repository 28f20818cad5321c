import carets { Command, Selection }
import random
import ./pictures { after }
import ./texts { boundaries_of }
import ./twins { Twins }

fn matched(picture: Str, times: Size) -> Text {
  after(picture, List.filled(times, Command.add_next_match))
}

test "matches are added in order, wrapping around, until there are none left" {
  expect matched("ab ab ^ab| Ab cab", 1) == "ab ab ^ab| Ab c^ab|"
  expect matched("ab ab ^ab| Ab cab", 2) == "^ab| ab ^ab| Ab c^ab|"
  expect matched("ab ab ^ab| Ab cab", each(3, 4)) == "^ab| ^ab| ^ab| Ab c^ab|"
}

test "carets first select their words" {
  expect matched("o|n|e +|+ «t»wo one| one", 1) == "^one| +|+ «t»wo ^one| one"
  expect matched("o|ne two one", 2) == "^one| two ^one|"
  expect matched("a | a", 2) == "a | a"
}

test "matches may touch, but never overlap a selection" {
  expect matched("^aa|aaa", 2) == "^aa|^aa|a"
  expect matched("a^aa|a", 1) == "a^aa|a"
  expect matched("a^b| ab ^ab|", 1) == "a^b| ^ab| ^ab|"
}

test "a match absorbs a caret that's in it" { expect matched("a|b ^ab|", 1) == "^ab| ^ab|" }

test "a match may span lines" { expect matched("^a\nb| a\nb", 1) == "^a\nb| ^a\nb|" }

test "a match never cuts a character or a line break in two" {
  expect matched("^e| e\u{301} e", 1) == "^e| e\u{301} ^e|"
  expect matched("a^\n|b\r\nc\n", 1) == "a^\n|b\r\nc^\n|"
  expect matched("^🇸🇪| 🇪🇸🇪🇸 🇸🇪", 1) == "^🇸🇪| 🇪🇸🇪🇸 ^🇸🇪|"
}

test "a match is found even if it overlaps one that cut a character" {
  expect matched("^🇪🇪| 🇸🇪🇪🇪", 1) == "^🇪🇪| 🇸🇪^🇪🇪|"
}

test "a match is found after a run of near-matches, however that run ends" {
  unit = each(("e\u{301}", "e"), ("🇫🇫", "🇫"), ("\r\n", "\r"))
  wanted = unit.0.repeat(each(0..4)) + unit.1
  run = unit.0.repeat(each(0..7)) + each("", "x", "x{unit.0}")
  expect matched("^{wanted}| {run}{wanted}", 1) == "^{wanted}| {run}^{wanted}|"
  expect matched("^{wanted}| {run}", 1) == "^{wanted}| {run}"
}

// Long near-matches are rare in generated sessions, so this text mostly repeats itself.
test "the model agrees on the next match in a text that repeats" (seed: u64) {
  var rng = random.new(seed)
  (first, second) = [("e", "\u{301}"), ("🇫", "🇷"), ("\r", "\n"), ("a", "b")][rng.below(4)]
  text =
    List.filled_by(24, _ => if rng.below(5) == 0 { copy first } else { first + second }).join("")
  boundaries = boundaries_of(text)
  start = rng.below(boundaries.size - 1)
  end = min(start + 1 + rng.below(5), boundaries.size - 1)
  var twins = Twins(text)
  twins.set_selections([Selection { anchor: boundaries[start], head: boundaries[end] }])
  for _ in 0..4 { twins.apply(:add_next_match) }
}
