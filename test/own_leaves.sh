#!/bin/sh
# A leaf type that lacks its line for Nested mustn't build, and then be gone through as a container.
set -eu
mkdir -p tmp

# Takes the leaf type, its declarations and the call.
expect_refused() {
  cat > tmp/own_leaf.stet <<END
import leaves { Leaf, Tree }

$2

fn main() { _ = $3 }
END
  if ! stet check tmp/own_leaf.stet 2>&1 | grep -q "error: refused: .*\`$1 is Nested<$1>\`"; then
    echo "$3 wasn't refused after: $2"
    exit 1
  fi
}

ratio='data Ratio { top: Int, bottom: Int }
Ratio is Leaf'

boundary='type Boundary = open | wall
Boundary is Leaf'

expect_refused Ratio "$ratio" \
  'Tree<Ratio>.of([Ratio { top: 1, bottom: 2 }, Ratio { top: 3, bottom: 4 }].list())'
expect_refused Boundary "$boundary" 'Tree<Boundary>.of([Boundary.open, Boundary.wall].list())'
