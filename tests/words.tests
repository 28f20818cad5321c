import ./pictures { after }

// Unicode makes some of Burmese's vowel signs and tone marks characters of their own. An Arabic
// number sign or a Syriac abbreviation mark is part of the character after it.
const words: List<Text> = ["မြန်မာ", "ကျေးဇူး", "\u{600}١٢٣", "ܬ\u{70f}ܫܒܘ"]

test "a word with vowel signs or joining signs is deleted whole" {
  word = words[each(0..words.size)]
  expect after("a {word}| b", [:delete(:word_left)]) == "a | b"
  expect after("a |{word} b", [:delete(:word_right)]) == "a | b"
}

test "a word with vowel signs or joining signs is replaced whole, at each match" {
  word = words[each(0..words.size)]
  expect after("|{word} {word}", [:add_next_match, :add_next_match, :insert("x")]) == "x| x|"
}
