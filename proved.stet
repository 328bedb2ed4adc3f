// The conversions are put together anew for each type, so their rules are proved here for sample
// types. This isn't a `pub module`, so the package's users don't see it.
import ./leaves { AsKey, Leaf, MapKey, Nested, Tree }

// Whether `a` comes back from being a leaf, a fixed value and a key, and is ordered against `b` as
// a key.
spec fn is_kept<D: Ordered + AsKey + Leaf + Nested<D> + Nested<F64>>(a: D, b: D) -> Bool {
  Tree<D>.of(a) is :leaf(leaf)
    and leaf == a
    and Tree<D>.of(a).to<D>() returns from_leaf
    and from_leaf == a
    and Tree<F64>.of(a).node() is :fixed(_)
    and Tree<F64>.of(a).to<D>() returns from_shape
    and from_shape == a
    and MapKey.of(a).to<D>() == a
    and (MapKey.of(a) < MapKey.of(b)) == (a < b)
}

pub proof fn every_bool_is_kept(a: Bool, b: Bool) { claim is_kept(a, b) }
pub proof fn every_text_is_kept(a: Text, b: Text) { claim is_kept<Text>(a, b) }
pub proof fn every_int_is_kept(a: Int, b: Int) { claim is_kept<Int>(a, b) }
pub proof fn every_i8_is_kept(a: i8, b: i8) { claim is_kept<i8>(a, b) }
pub proof fn every_i16_is_kept(a: i16, b: i16) { claim is_kept<i16>(a, b) }
pub proof fn every_i32_is_kept(a: i32, b: i32) { claim is_kept<i32>(a, b) }
pub proof fn every_u8_is_kept(a: u8, b: u8) { claim is_kept<u8>(a, b) }
pub proof fn every_u16_is_kept(a: u16, b: u16) { claim is_kept<u16>(a, b) }
pub proof fn every_u32_is_kept(a: u32, b: u32) { claim is_kept<u32>(a, b) }
pub proof fn every_u64_is_kept(a: u64, b: u64) { claim is_kept<u64>(a, b) }
