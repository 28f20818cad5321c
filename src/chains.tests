// tests/moving.tests compares the answers in chains with reading the text from its start.

test "text in which the unicode package is fast isn't a chain, so its answer is proved" {
  letters = ["漢", "がー", "한", "\u{1112}\u{1161}", "ж", "\u{5d1}\u{5b8}", "ไทยที่", "कि"]
  symbols = ["😀", "👍🏽", "❤\u{fe0f}", "\u{200b}"]
  expect letters.all(unit => not ends_in_links(unit.repeat(40)))
  expect symbols.all(unit => not ends_in_links(unit.repeat(40)))
}

test "a long run of Indic syllables or joined emoji is a chain, and a short one isn't" {
  unit = each("कु", "ক\u{9be}", "ကို", "क\u{e33}\u{941}", "👩\u{200d}\u{200d}")
  expect ends_in_links(unit.repeat(40))
  expect not ends_in_links(unit.repeat(3))
  expect not ends_in_links("漢".repeat(40) + unit.repeat(2))
}

test "the flag letters are just those from A to Z" {
  for code in 0x1f000..0x1f300 {
    c = Char.of(u32(code)) else panic("these are all code points")
    expect is_flag_letter("{c}", 0) == ('🇦' <= c <= '🇿')
  }
}

fn is_one_character(text: Str) -> Bool { unicode.grapheme_count(text) == 1 }

test "every code point that can carry a chain on counts as a link" {
  var missed = List<Text>()
  for code in 0..=0x10_ffff {
    c = Char.of(u32(code)) else continue
    if unicode.category(c) is :unassigned | :private_use { continue }
    kind = kind_of(c)
    is_missed = (is_one_character("क{c}") and not might_join(:other, kind))
      or (is_one_character("क्{c}") and not might_join(:mark, kind))
      or (is_one_character("क्{c}क") and not might_join(kind, :letter))
      or (is_one_character("👩{c}👩") and not might_join(kind, :other))
    if is_missed { missed.push(code.hex(4)) }
  }

  expect missed == []
}
