import carets { Command, Editor, Selection }
import unicode
import ./pictures { after }

// Unicode makes some of Burmese's vowel signs and tone marks characters of their own. An Arabic
// number sign or a Syriac abbreviation mark is part of the character after it.
const words: List<Text> = ["မြန်မာ", "ကျေးဇူး", "\u{600}١٢٣", "ܬ\u{70f}ܫܒܘ"]

test "a word with vowel signs or joining signs is deleted whole" {
  word = words[each(0..words.size)]
  expect after("a {word}| b", [:delete(:word_left)]) == "a | b"
  expect after("a |{word} b", [:delete(:word_right)]) == "a | b"
}

test "a word with vowel signs or joining signs is replaced whole, at each match" {
  word = words[each(0..words.size)]
  expect after("|{word} {word}", [:add_next_match, :add_next_match, :insert("x")]) == "x| x|"
}

test "part of a word with vowel signs or joining signs isn't a whole word" {
  word = words[each(0..words.size)]
  text = each("x{word}", "{word}x")
  expect after("|x {text} x", [:add_next_match, :add_next_match]) == "^x| {text} ^x|"
}

// Says what a word is made of, with no regard to how the code points are grouped or ordered.
fn belongs_in_word(c: Char) -> Bool {
  label = unicode.category(c).label
  joins_a_neighbor = unicode.grapheme_count("a{c}1") < 3
  c == '_' or label[0] is 'L' | 'M' | 'N' or joins_a_neighbor
}

test "only letters, numbers and what's written with them hold a word together" {
  var misread = List<Text>()
  for code in 0..=0x10_ffff {
    c = Char.of(u32(code)) else continue
    if unicode.category(c) is :unassigned | :private_use { continue }
    var editor = Editor("a{c}1")
    size = editor.text.size
    is_passed = editor.apply(:move(:word_right)).selections[0].head == size
    editor.apply(:move(:text_end))
    is_passed_back = editor.apply(:move(:word_left)).selections[0].head == 0
    is_selected = editor.apply(:add_next_match).selections == [Selection { anchor: 0, head: size }]
    if [is_passed, is_passed_back, is_selected].has(not belongs_in_word(c)) {
      misread.push(code.hex(4))
    }
  }

  expect misread == []
}

// Gives the commands that go by words, with `digit` alone and on each side of a name. Returns the
// pictures, with a 7 for each `digit`.
fn words_with(digit: Str) -> List<Text> {
  picture = "|x x{digit} {digit}x +|{digit}+ x"
  commands = [Command.move(:word_right), :delete(:word_right), :move(:word_left), :add_all_matches]
  commands.flat_map(command => {
    List.filled_by(3, more => after(picture, List.filled(more + 1, command)).replace(digit, "7"))
  })
}

test "every number counts as a digit does, in word motions, a caret's word and whole words" {
  expected = words_with("7")
  var misread = List<Text>()
  for code in 0..=0x10_ffff {
    c = Char.of(u32(code)) else continue
    if unicode.category(c).label[0] == 'N' and words_with("{c}") != expected {
      misread.push(code.hex(4))
    }
  }

  expect misread == []
}

test "a subscript, a superscript or any other numeral is part of a word" {
  expect after("|x x₁ x² (x)", [:add_all_matches, :insert("y")]) == "y| x₁ x² (y|)"
  expect after("|二〇二七年", [:add_next_match]) == "^二〇二七年|"
  expect after("a Ⅷ½|", [:delete(:word_left)]) == "a |"
}

test "$ and - end a word, so a rename also changes the names that hold them" {
  expect after("|id $id my-id", [:add_all_matches, :insert("key")]) == "key| $key| my-key|"
}

test "an apostrophe ends a word" {
  expect after("|don't don", [:add_all_matches]) == "^don|'t ^don|"
  expect after("don't|", [:delete(:word_left)]) == "don'|"
  expect after("don't|", [:delete(:word_left), :delete(:word_left)]) == "don|"
}
