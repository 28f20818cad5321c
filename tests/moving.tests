import unicode
import ./pictures { after }

test "left and right step over whole characters" {
  character = each("a", "é", "e\u{301}", "\r\n", "🇫🇷", "👨\u{200d}👩\u{200d}👧")
  expect after("|{character}|{character}", [:move(:right)]) == "{character}|{character}|"
  expect after("{character}|{character}|", [:move(:left)]) == "|{character}|{character}"
}

test "left steps over one flag at a time, however a run of them starts and ends" {
  text = each("", "a", "\u{600}") + "🇫".repeat(each(1..9)) + each("", "a", "\u{301}")
  all = unicode.graphemes(text).list()
  expect after("{all.join("|")}|", [:move(:left)]) == "|{all.join("|")}"
}

test "carets pile up and merge at the ends of the text" {
  expect after("|a|b", [:move(:left)]) == "|ab"
  expect after("a|b|", [:move(:right)]) == "ab|"
  expect after("a|\nb|\nc", [:move(:text_start)]) == "|a\nb\nc"
  expect after("a|\nb|\nc", [:move(:text_end)]) == "a\nb\nc|"
}

test "left and right take a selection to its own edge" {
  expect after("a^bc|d«ef»g", [:move(:left)]) == "a|bcd|efg"
  expect after("a^bc|d«ef»g", [:move(:right)]) == "abc|def|g"
}

test "a line's end is before its line break, and its carets meet there" {
  expect after("|a|b\r\n|\nc|\rd\r", [:move(:line_end)]) == "ab|\r\n|\nc\rd\r|"
  expect after("a|b|\r\n|\nc|d", [:move(:line_start)]) == "|ab\r\n|\n|cd"
}

test "word motions stop after words, symbols and line breaks" {
  expect after("| né_2|+= |x|  |\r\n y", [:move(:word_right)]) == " né_2|+=| x|  |\r\n| y"
  expect after(" né_2|+= |x\n|  |y", [:move(:word_left)]) == " |né_2|+= x|\n|  y"
}

test "extended selections merge once they overlap" {
  expect after("|ab|cde", [:extend(:right), :extend(:right)]) == "^ab|^cd|e"
  expect after("|ab|cde", [:extend(:right), :extend(:right), :extend(:right)]) == "^abcde|"
  expect after("a|b|c", [:extend(:line_start)]) == "«ab»c"
  expect after("a^b|c", [:extend(:left), :extend(:left)]) == "«a»bc"
}
