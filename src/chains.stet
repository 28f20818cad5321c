// Finds the character on the left of a boundary, without taking quadratic time in a chain.
//
// To find where a character starts, the unicode package reads back to a place that's a boundary
// whatever came before it. In most text, Chinese included, that's a character or two away, so we
// just ask the package. A chain is a long run with no such place, all of which the package would
// read again at each step. So in a chain, and only there, we go by a nearby boundary instead:
//
// - In a chain of flags, that's the boundary that we're at. It has already settled how the flag
//   letters pair up, so the character is the two before it.
// - In a chain of links, such as Indic syllables or joined emoji, we find one by reading forward
//   from a little way back. That may start inside a character, but then only the first boundary
//   that it finds can be wrong.
//
// Neither works at the end of a run of flags, or just past it. Nothing there shows whether a letter
// was left over, and reading from a flag's second letter would pair all the later ones wrongly. So
// there the package counts the whole run. That's still fast, since it stops at the run's start, and
// only the few steps nearest to the run's end come to this.

import unicode

// Says that the character that ends at `at` starts at `start`. Outside a chain, that's exactly what
// the package finds in the whole text. It claims nothing that would prove as much inside one.
pub spec fn is_start_before(text: Str, at: Size, start: Size) -> Bool {
  opaque
  if at == 0 or not text.is_boundary(at) { return false }
  if is_amid_flags(text, at) { return start == at - flag_size }
  start == unicode.grapheme_start(text, at - 1) or any from: Size {
    is_linked(text[..at])
      and follows_two_characters(text[..at], from)
      and start == from + unicode.grapheme_start(text[from..], at - 1 - from)
  }
}

spec fn is_linked(text: Str) -> Bool {
  shortest_chain < text.size
    and text.bytes[text.size - shortest_chain..].all(byte => byte >= 128)
    and are_links(text.last_bytes(shortest_chain).char_list())
}

spec fn are_links(code_points: [Char]) -> Bool {
  every index in 1..code_points.size {
    might_join(kind_of(code_points[index - 1]), kind_of(code_points[index]))
  }
}

// Says that reading two characters from some earlier place stops at `at`, before the text's end.
spec fn follows_two_characters(text: Str, at: Size) -> Bool {
  at < text.size and text.is_boundary(at) and any from in 0..=at {
    text.is_boundary(from) and at == from + unicode.first_graphemes(text[from..], 2).size
  }
}

// Returns the start of the character that ends at the boundary `at`.
pub fn start_before(text: Str, at: Size) -> Size {
  proved require 0 < at and text.is_boundary(at)

  claim is_start_before(text, at, result) and result < at and text.is_boundary(result)

  if is_amid_flags(text, at) { return at - flag_size }
  if ends_in_links(text[..at]) and boundary_near_end(text[..at]) is some(from) {
    return from + unicode.grapheme_start(text[from..], at - 1 - from)
  }

  unicode.grapheme_start(text, at - 1)
}

const flag_letter_size = 4
const flag_size = 2 * flag_letter_size

// Says whether one of U+1F1E6 to U+1F1FF starts at this offset.
fn is_flag_letter(text: [u8], at: Int) -> Bool { text.be32(at) is some(0xf09f_87a6..=0xf09f_87bf) }

// A boundary with three flag letters before it and one after has a whole flag on its left.
fn is_amid_flags(text: Str, at: Size) -> Bool {
  [-3, -2, -1, 0].all(letters => is_flag_letter(text, at + letters * flag_letter_size))
}

// In bytes. The package soon reads back through a run that's shorter than this.
const shortest_chain = 32

// Says whether the text ends in a long run of code points that each might join the one before.
fn ends_in_links(text: Str) -> Bool {
  claim if result { is_linked(text) }

  // Any ASCII breaks a chain, and is much quicker to look for.
  if text.size <= shortest_chain { return false }
  if text.bytes.last_items(shortest_chain).any(byte => byte < 128) { return false }

  end = text.last_bytes(shortest_chain)
  var previous: Kind? = none
  spec var passed = List<Char>()
  for c in end.chars {
    invariant end.char_list() == passed + _rest.char_list() and are_links(passed)
    invariant previous == if passed.last() is some(last) { some(kind_of(last)) } else { none }

    kind = kind_of(c)
    if previous is some(before) and not might_join(before, kind) { return false }
    previous = kind
    spec passed += [c]
  }

  true
}

// Returns a boundary that's a few characters before the end of the text, unless looking for one
// comes to a flag letter or to the start.
fn boundary_near_end(text: Str) -> Size? {
  claim if result is some(at) { follows_two_characters(text, at) }

  // This many bytes are usually more than two characters.
  var reach: Int = 24
  while reach < text.size {
    decreases text.size - reach

    from = text.size - text.last_bytes(reach).size
    if is_flag_letter(text, from) { break }
    second_boundary = from + unicode.first_graphemes(text[from..], 2).size
    if second_boundary < text.size { return second_boundary }
    reach *= 2
  }

  none
}

// What a code point can do in a chain. Counting too much as a link changes no answer, though the
// proof then covers less text. Counting too little would be slow, so chains.tests tries them all.
type Kind = mark | vowel_sign | joiner | letter | other

// Whether an emoji joins a joiner, or an Indic consonant joins a mark, depends on earlier text.
table might_join(before: Kind, next: Kind) -> Bool {
  _       | :mark or :vowel_sign or :joiner => true
  :joiner | _                               => true
  :mark   | :letter                         => true
  _       | _                               => false
}

fn kind_of(c: Char) -> Kind {
  match unicode.category(c) {
    // Skin tones are modifier symbols.
    :nonspacing_mark | :enclosing_mark | :modifier_symbol => :mark
    :format if c == '\u{200d}' => :joiner
    :spacing_mark | :format | :modifier_letter if grapheme_extend.has(Int(c)) => :mark
    :spacing_mark => :vowel_sign
    :other_letter if c is '\u{e33}' | '\u{eb3}' => :vowel_sign

    // The Indic scripts start here.
    :other_letter if c >= '\u{900}' => :letter
    else => :other
  }
}

const grapheme_extend = code_points_with("Grapheme_Extend")

fn code_points_with(property: Str) -> Set<Int> {
  ranges = unicode.property_ranges(property) else panic("Unicode has no {property}")
  var all = Set<Int>()
  for range in ranges.chunks(2) {
    for code in range[0]..=range[1] { all.add(code) }
  }

  all
}
