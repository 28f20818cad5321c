// Finds each occurrence of some bytes, including those that overlap, in linear time overall.
//
// Searching again from just after each one would compare all of `wanted` each time, which is
// quadratic in "aaaa…". But bytes that overlap themselves repeat, so where the text goes on
// repeating, only the new part has to be compared. Where it doesn't, a new search soon moves on by
// half of `wanted` or more, which pays for it.

// Says that `at` is the first occurrence after the offset `last`.
pub spec fn is_next(bytes: [u8], wanted: [u8], last: Int, at: Int) -> Bool {
  last < at
    and appears_at(bytes, wanted, at)
    and every between in last + 1..at { not appears_at(bytes, wanted, between) }
}

// Returns the next occurrence after the one at `last`. `stride` is how far that one was from the
// one before it, or 0 if that isn't known.
pub fn after(bytes: [u8], wanted: [u8], last: Size, stride: Size) -> Size? {
  require wanted.size > 0 and stride <= last <= bytes.size - wanted.size
  proved require appears_at(bytes, wanted, last)
  proved require if stride > 0 {
    appears_at(bytes, wanted, last - stride) and is_next(bytes, wanted, last - stride, last)
  }

  claim if result is some(at) {
    is_next(bytes, wanted, last, at)
  } else {
    every at in last + 1..bytes.size { not appears_at(bytes, wanted, at) }
  }

  end = last + wanted.size
  if stride > 0 and bytes[end..].starts_with(bytes[end - stride..end]) {
    proof repeats(bytes, wanted, last, stride)
    return last + stride
  }

  last + 1 + try bytes[last + 1..].find_bytes(wanted)
}

// If the text repeats for one more stride, so do its occurrences.
proof fn repeats(bytes: [u8], wanted: [u8], last: Int, stride: Int) {
  require appears_at(bytes, wanted, last - stride), is_next(bytes, wanted, last - stride, last)
  require last + wanted.size + stride <= bytes.size
  require every at in last + wanted.size..last + wanted.size + stride {
    bytes[at] == bytes[at - stride]
  }

  claim is_next(bytes, wanted, last, last + stride)

  // The two occurrences and the new part make one stretch that repeats with the stride.
  prove every at in last..last + wanted.size + stride { bytes[at] == bytes[at - stride] }

  prove every at in last..=last + stride {
    appears_at(bytes, wanted, at) == appears_at(bytes, wanted, at - stride)
  }
}
