// Finds the spellings that are one slip apart. They're ASCII, so a character is a byte.

// Adding, dropping or changing one character, or swapping two neighbors, turns one into the other.
spec fn one_slip_apart(a: [u8], b: [u8]) -> Bool {
  a != b and any at in 0..=min(a.size, b.size) {
    a[..at] == b[..at] and begin_with_slip(a[at..], b[at..])
  }
}

spec fn begin_with_slip(a: [u8], b: [u8]) -> Bool {
  added = b.size >= 1 and a == b[1..]
  dropped = a.size >= 1 and a[1..] == b
  changed = a.size >= 1 and b.size >= 1 and a[1..] == b[1..]
  swapped = a.size >= 2 and b == [a[1], a[0]] + a[2..]
  added or dropped or changed or swapped
}

fn is_slip(a: [u8], b: [u8]) -> Bool {
  claim result == one_slip_apart(a, b)

  var at = 0
  while at < a.size and at < b.size and a[at] == b[at] { at += 1 }

  if a.size < b.size { return a[at..] == b[at + 1..] }
  if a.size > b.size { return a[at + 1..] == b[at..] }
  if at == a.size { return false }
  a[at + 1..] == b[at + 1..]
    or (a[at] == b[at + 1] and a[at + 1] == b[at] and a[at + 2..] == b[at + 2..])
}

const hash_base: u64 = 0x9e37_79b9_7f4a_7c15  // Any large odd number would do.

// Returns the hashes of a spelling, and of what's left when any one character is dropped. Two
// spellings that are one slip apart always share one. The shortened texts would do as well, but
// their total size is the square of the spelling's.
fn hashes(spelling: [u8]) -> Set<u64> {
  var prefixes: List<u64> = [0]
  for at, byte in spelling { prefixes.push(prefixes[at] *% hash_base +% u64(byte)) }

  var found = Set.of([prefixes[spelling.size]]), suffix: u64 = 0, weight: u64 = 1
  for at, byte in reverse spelling {
    found.add(prefixes[at] *% weight +% suffix)
    suffix = u64(byte) *% weight +% suffix
    weight = weight *% hash_base
  }

  found
}

// Pairs each spelling with each of the others that's one slip from it, in byte order.
pub fn pairs(spellings: [Text], others: [Text]) -> List<(Text, Text)> {
  claim every pair in result {
    spellings.has(pair.0) and others.has(pair.1) and one_slip_apart(pair.0.bytes, pair.1.bytes)
  }

  var by_hash = Map<u64, List<Size>>(), found = List<(Text, Text)>()
  for at, other in others {
    for hash in hashes(other) { by_hash.get_or_insert(hash, []).push(at) }
  }

  for spelling in spellings {
    var candidates = Set<Size>()
    for hash in hashes(spelling) {
      if by_hash.get(hash) is some(positions) { candidates.extend(positions) }
    }

    for at in candidates {
      if is_slip(spelling, others[at]) { found.push((spelling, others[at])) }
    }
  }

  found.sorted()
}
