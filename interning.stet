// Gives each distinct value a number, in the order that the values are first seen.

// Returns the value's place in the set, and adds it at the end if it's new. This is `internal`
// because its guards are proved for this package's values, and no others.
internal fn intern<V: Key + Copy + Owned>(take value: V, edit seen: Set<V>) -> u32 {
  claim (old seen).keys().is_prefix_of(seen.keys())
  claim result < seen.size and seen.keys()[result] == value
  claim seen.size == old seen.size or (seen.size == old seen.size + 1 and result == old seen.size)

  if seen.position(value) is some(number) { return u32(number) }
  seen.put(value)
  u32(seen.size - 1)
}
