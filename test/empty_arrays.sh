#!/bin/sh
# `to` can't make an array of size 0. A program that asks it to mustn't build, and then panic.
set -eu
mkdir -p tmp

expect_refused() {
  cat > tmp/empty_array.stet <<END
import leaves { Tree }

data Body { mass: F64, moments: [F64; 0] }

fn main() { _ = Tree.leaf(1.0).to<$1>() }
END
  if ! stet check tmp/empty_array.stet 2>&1 | grep -q "error: refused: .* array type of size 0"; then
    echo "to<$1> wasn't refused"
    exit 1
  fi
}

expect_refused '[F64; 0]'
expect_refused '[Int; 0]'
expect_refused '[[F64; 0]; 2]'
expect_refused '[[F64; 2]; 0]'
expect_refused 'Body'
expect_refused 'List<Body>'
expect_refused 'Map<Int, Body>'
expect_refused '(F64, Body?)'
expect_refused 'Box<Body>'
