// Describes a list of selections by how it differs from a later one. The description's size depends
// on how many selections were added or removed, and not on how many stayed.

import ./selections { Selection }

// A stretch of the earlier list.
pub type Part =
  // The later list's selections from one index up to another.
  | kept(Size, Size)

  // One that the later list doesn't have.
  | removed(Selection)

pub spec fn fit(parts: [Part], later: [Selection]) -> Bool {
  every part in parts {
    if part is :kept(start, end) { start <= end <= later.size }
  }
}

// The list that the parts describe.
pub spec fn joined(parts: [Part], later: [Selection]) -> [Selection] {
  last = parts.last() else return []
  joined(parts[..parts.size - 1], later) + match last {
    :kept(start, end) => later.slice(start, end) else []
    :removed(selection) => [selection]
  }
}

// Returns the parts of `earlier`. To keep them few, both lists have to be in order.
pub fn parts_of(earlier: [Selection], later: [Selection]) -> List<Part> {
  claim fit(result, later) and joined(result, later) == earlier

  var parts = List<Part>(), at: Size = 0
  for index, selection in earlier {
    // This holds wherever `at` is, so the order of the lists only affects the number of parts.
    invariant fit(parts, later) and joined(parts, later) == earlier[..index]

    while at < later.size and later[at].start() < selection.start() { at += 1 }

    if later.get(at) != selection {
      parts.push(:removed(selection))
    } else if parts.last() is some(:kept(start, end)) and end == at {
      parts[parts.size - 1] = :kept(start, at + 1)
    } else {
      parts.push(:kept(at, at + 1))
    }
  }

  parts
}

// Returns the earlier list.
pub fn rebuild(parts: [Part], later: [Selection]) -> List<Selection> {
  proved require fit(parts, later)

  claim result == joined(parts, later)

  var earlier = List<Selection>()
  for part in parts {
    match part {
      :kept(start, end) => earlier.extend(later[start..end])
      :removed(selection) => earlier.push(selection)
    }
  }

  earlier
}
