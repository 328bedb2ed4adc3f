// Rules that compare several calls. They're proved, and never run.
part of leaves

// Maps with the same entries give the very same tree, in whatever order those were inserted.
pub proof fn insertion_order_is_ignored(a: Map<MapKey, Tree<F64>>, b: Map<MapKey, Tree<F64>>) {
  require every key: MapKey { identical(a.get(key), b.get(key)) }
  claim identical(in_key_order(a), in_key_order(b))

  same_members_sorted(sorted_keys(a), sorted_keys(b), (x, y) => x < y)
}
