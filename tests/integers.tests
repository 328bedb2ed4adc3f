// Each integer type has its own hand-written lines, so each is put through the same checks.
import leaves { AsKey, Leaf, MapKey, Nested, Tree, UnknownCount }

fn expect_kept<I: Number + Key + AsKey + Leaf + Nested<I> + Nested<F64>>(values: List<I>) {
  as_leaves = Tree<I>.of(values)
  expect as_leaves.leaves() == values
  expect as_leaves.to<List<I>>() == values

  in_shape = Tree<F64>.of(values)
  expect in_shape.children().map(child => "{child}") == values.map(value => "fixed {value}")
  expect in_shape.shape().rebuild<F64>([]).to<List<I>>() == values

  entries = Map.of(values, value => (value, value))
  as_keys = Tree<I>.of(entries)
  expect as_keys.leaves() == entries.keys().sorted()
  expect as_keys.to<Map<I, I>>() == entries
}

test "a signed integer is kept as a leaf, a fixed value and a key" (
  tiny: List<i8>,
  small: List<i16>,
  medium: List<i32>,
  large: List<Int>,
  huge: List<i128>,
) {
  expect_kept<i8>(tiny + [i8.max_value(), -1, i8.min_value()])
  expect_kept<i16>(small + [i16.max_value(), -1, i16.min_value()])
  expect_kept<i32>(medium + [i32.max_value(), -1, i32.min_value()])
  expect_kept<Int>(large + [Int.max_value(), -1, Int.min_value()])
  expect_kept<i128>(huge + [i128.max_value(), -1, i128.min_value()])
}

test "an unsigned integer is kept as a leaf, a fixed value and a key" (
  tiny: List<u8>,
  small: List<u16>,
  medium: List<u32>,
  large: List<u64>,
) {
  expect_kept<u8>(tiny + [u8.max_value(), 0])
  expect_kept<u16>(small + [u16.max_value(), 0])
  expect_kept<u32>(medium + [u32.max_value(), 0])
  expect_kept<u64>(large + [u64.max_value(), 0])
}

fn expect_refused<I: AsKey + Nested<F64>>(number: any AsKey + Nested<F64>) {
  expect MapKey.of(number).to<I>() is none
  expect Tree<F64>.of(number).to<I>() fails _
}

test "an integer that's just out of a type's range is refused, and doesn't wrap" {
  expect_refused<i8>(each(-129, 128))
  expect_refused<i16>(each(-32_769, 32_768))
  expect_refused<i32>(each(-2_147_483_649, 2_147_483_648))
  expect_refused<Int>(u64(1) << 63)
  expect_refused<u8>(each(-1, 256))
  expect_refused<u16>(each(-1, 65_536))
  expect_refused<u32>(each(-1, 4_294_967_296))
  expect_refused<u64>(-1)
}

test "integers of another type than the leaf's give no leaves" {
  narrow: List<i32> = [1, 2]
  tree = Tree<F64>.of([1, 2])
  expect "{tree}" == "[fixed 1, fixed 2]"
  expect "{Tree<i32>.of([1, 2])}" == "[fixed 1, fixed 2]"
  expect "{Tree<Int>.of(narrow)}" == "[fixed 1, fixed 2]"

  expect tree.shape().unstack(tree) fails UnknownCount(unknown)
    and "{unknown}" == "a shape with no leaves needs a count of the trees that were stacked"
  expect tree.shape().unstack(tree, 2) == [tree, tree]
}
