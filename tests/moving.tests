import random
import unicode
import ./pictures { after }

test "left and right step over whole characters" {
  character = each("a", "é", "e\u{301}", "\r\n", "🇫🇷", "👨\u{200d}👩\u{200d}👧")
  expect after("|{character}|{character}", [:move(:right)]) == "{character}|{character}|"
  expect after("{character}|{character}|", [:move(:left)]) == "|{character}|{character}"
}

test "left steps over one flag at a time, however a run of them starts and ends" {
  check_left_through(each("", "a", "\u{600}") + "🇫".repeat(each(1..30)) + each("", "a", "\u{301}"))
}

// Steps left from every boundary, and compares that with reading the text from its start.
fn check_left_through(text: Str) {
  all = unicode.graphemes(text).list()
  expect after("{all.join("|")}|", [:move(:left)]) == "|{all.join("|")}"
}

// One of each kind of code point that Unicode's rules for characters tell apart, other than ASCII.
// The rules that look far back are about those in `joining`.
const joining: List<Text> = ["क", "\u{94d}", "\u{941}", "👩", "\u{200d}", "🇫"]
const hangul: List<Text> = ["\u{1100}", "\u{1161}", "\u{11a8}", "가", "각"]
const others: List<Text> = ["\u{1f3fd}", "\u{200c}", "\u{93f}", "\u{600}", "\u{200b}", "é"]
const kinds = joining + hangul + others

test "left finds the same characters as right in a long run of any three kinds" {
  pattern = kinds[each(0..kinds.size)] + kinds[each(0..kinds.size)]
  for last in kinds { check_left_through((pattern + last).repeat(9)) }
}

test "it does so however long the characters are" (seed: u64) {
  var rng = random.new(seed), text = ""
  for _ in 0..100 {
    kind = kinds[rng.below(if rng.below(4) == 0 { kinds.size } else { joining.size })]
    text.add(kind.repeat(if rng.below(5) == 0 { rng.below(40) } else { 1 }))
  }

  check_left_through(text)
}

test "left passes a whole character that's joined across a long run of marks" {
  marks = "\u{301}".repeat(each(0..70))
  character = each("क\u{94d}{marks}क", "क{marks}\u{94d}क", "👩{marks}\u{200d}👩", "🇫🇷{marks}")
  text = character.repeat(3)
  expect after("{text}{character}|", [:extend(:left)]) == "{text}«{character}»"
}

test "carets pile up and merge at the ends of the text" {
  expect after("|a|b", [:move(:left)]) == "|ab"
  expect after("a|b|", [:move(:right)]) == "ab|"
  expect after("a|\nb|\nc", [:move(:text_start)]) == "|a\nb\nc"
  expect after("a|\nb|\nc", [:move(:text_end)]) == "a\nb\nc|"
}

test "left and right take a selection to its own edge" {
  expect after("a^bc|d«ef»g", [:move(:left)]) == "a|bcd|efg"
  expect after("a^bc|d«ef»g", [:move(:right)]) == "abc|def|g"
}

test "a line's end is before its line break, and its carets meet there" {
  expect after("|a|b\r\n|\nc|\rd\r", [:move(:line_end)]) == "ab|\r\n|\nc\rd\r|"
  expect after("a|b|\r\n|\nc|d", [:move(:line_start)]) == "|ab\r\n|\n|cd"
}

test "word motions stop after words, symbols and line breaks" {
  expect after("| né_2|+= |x|  |\r\n y", [:move(:word_right)]) == " né_2|+=| x|  |\r\n| y"
  expect after(" né_2|+= |x\n|  |y", [:move(:word_left)]) == " |né_2|+= x|\n|  y"
}

test "extended selections merge once they overlap" {
  expect after("|ab|cde", [:extend(:right), :extend(:right)]) == "^ab|^cd|e"
  expect after("|ab|cde", [:extend(:right), :extend(:right), :extend(:right)]) == "^abcde|"
  expect after("a|b|c", [:extend(:line_start)]) == "«ab»c"
  expect after("a^b|c", [:extend(:left), :extend(:left)]) == "«a»bc"
}
