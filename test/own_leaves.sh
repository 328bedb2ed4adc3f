#!/bin/sh
# A leaf type that lacks its line for Nested mustn't build, and then be gone through as a container.
set -eu
mkdir -p tmp

# Takes the error's pattern, some declarations and a call.
expect_error() {
  cat > tmp/own_leaf.stet <<END
import leaves { Leaf, Tree }

$2

fn main() { _ = $3 }
END
  if ! stet check tmp/own_leaf.stet 2>&1 | grep -q "error: $1"; then
    echo "$3 wasn't refused after: $2"
    exit 1
  fi
}

# Takes the leaf type in place of the pattern.
expect_refused() {
  name=${1%%<*}
  expect_error "refused: .*\`$name is Nested<$name>\`" "$2" "$3"
}

ratio='data Ratio { top: Int, bottom: Int }
Ratio is Leaf'

boundary='type Boundary = open | wall
Boundary is Leaf'

expect_refused Ratio "$ratio" \
  'Tree<Ratio>.of([Ratio { top: 1, bottom: 2 }, Ratio { top: 3, bottom: 4 }].list())'
expect_refused Boundary "$boundary" 'Tree<Boundary>.of([Boundary.open, Boundary.wall].list())'

# Both directions, wherever the leaf is.
holders="$ratio
data Gears { first: Ratio, second: Ratio }
type Drive = direct | geared(Ratio)
type Proper = Ratio where it.top < it.bottom"

for type in Ratio Gears Drive Proper 'Map<Int, (Int, [Box<Ratio?>; 2])>'; do
  expect_refused Ratio "$holders" "Tree<Ratio>.of(List<$type>())"
  expect_refused Ratio "$holders" "Tree<Ratio>.list([]).to<$type>()"
done

# And every kind of type that could be gone through.
expect_kind_refused() {
  expect_refused "$1" "$2" "Tree<$1>.of(List<$1>())"
  expect_refused "$1" "$2" "Tree<$1>.list([]).to<$1>()"
}

for declaration in \
  'data Own {}' \
  'data Own { row: [Int; 1000], below: List<Own> }' \
  'type Own = open | wall' \
  'type Own = last(Int) | more(Int, Own)' \
  'type Own = distinct Int' \
  'type Own = distinct List<Int>' \
  'type Own = Int where it > 0' \
  'type Own = List<Int> where it.size > 0' \
  'type Own { hidden: Int }
Own is leaves.Nested<Own> { may read, build }'
do
  expect_kind_refused Own "$declaration
Own is Leaf"
done

expect_kind_refused 'Own<u8>' 'data Own<V: Owned + Copy> { value: V }
Own<V> is Leaf'

# A Discrete type is a leaf with no more lines, unless it replaces what makes it one.
expect_kind_refused Own 'data Own { flag: Bool }
Own is leaves.Discrete {
  fn to_scalar(self) -> leaves.Scalar { leaves.Scalar.of_bool(@flag) }
  fn from_scalar(scalar: leaves.Scalar) -> Own? { Own { flag: try scalar.as_bool() } }
}
Own is Leaf { fn leaf_to_scalar(self) -> leaves.Scalar? { none } }'

# One that holds a float can't be gone through, so the compiler's own error has to mention the line.
expect_error 'unmet-trait: .*`T is Nested<T>`' 'data Own { re: F64 }
Own is Leaf' 'Tree<Own>.of(List<Own>())'
