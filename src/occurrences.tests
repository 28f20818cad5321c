// Returns the numbers' binary digits after the first, so counting gives every text of two letters.
fn letters(number: Int) -> List<u8> { copy number.to_radix(2, 0).bytes[1..] }

test "every occurrence is found, in every short text" {
  wanted = letters(each(2..32))
  for number in 1..1024 {
    bytes = letters(number)
    var found = List<Int>(), next = bytes.find_bytes(wanted)
    while next is some(at) {
      next = after(bytes, wanted, at, at - (found.last() else at))
      found.push(at)
    }

    starts = List.filled_by(bytes.size, at => at)
    expect found == starts.filter(at => bytes[at..].starts_with(wanted))
  }
}
