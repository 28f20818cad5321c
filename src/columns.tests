type Question = column_of(u8) | offset_at(u8) | character_in(u8)

test "a ruler that has been used answers as a new one does" (questions: List<Question>) {
  text = "a\t日\u{feff}e\u{301}\t\t本b"
  stops: List<Size> = [0, 1, 2, 5, 8, 11, 12, 13, 16, 17]
  line = Line { start: 0, end: text.size }
  var used = Ruler(text, line, 4)
  for question in questions {
    var fresh = Ruler(text, line, 4)
    match question {
      :column_of(number) => {
        offset = stops[number % stops.size]
        expect used.column_of(offset) == fresh.column_of(offset)
      }
      :offset_at(number) => expect used.offset_at(number % 22) == fresh.offset_at(number % 22)
      :character_in(number) =>
        expect used.character_in(number % 22) == fresh.character_in(number % 22)
    }
  }
}
