// Lemmas about the order of a map's keys.
part of leaves

// Only one tree has a given set of entries.
proof fn entries_decide<T: Owned + Copy>(a: Tree<T>, b: Tree<T>) {
  require a.node() is :map(keys) and every i, key in keys { b.has_entry(key, a.children()[i]) }
  require b.node() is :map(keys) and every i, key in keys { a.has_entry(key, b.children()[i]) }
  claim identical(a, b)

  if a.node() is :map(mine) and b.node() is :map(theirs) {
    same_members_sorted(mine.value, theirs.value, (x, y) => x < y)
  }
}

proof fn keys_never_tie(a: MapKey, b: MapKey) { claim a < b or b < a or a == b }
