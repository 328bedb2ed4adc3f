#!/bin/sh
# A Discrete value that doesn't read back equal must stop the program, and name its type. The program
# is optimized, since only a development build prints the values in a panic's message.
set -eu
mkdir -p tmp
stet build tests/lossy.stet -o tmp/lossy > /dev/null

# Each takes a type, and the places to try its value in.
expect_stopped() {
  type=$1
  shift
  for place in "$@"; do
    expect_printed "$type" "$place" co co
    expect_named_stop "$type" "$place" CO
  done
}

expect_accepted() {
  type=$1
  shift
  for place in "$@"; do expect_printed "$type" "$place" CO co; done
}

# Takes a type, a place, a value and what it must come back as.
expect_printed() {
  if [ "$(tmp/lossy "$1" "$2" "$3" 2>&1 | tail -n 1)" != "$4" ]; then
    echo "$3 as a $1 in $2 didn't come back as $4"
    exit 1
  fi
}

# Takes a type, a place and a value.
expect_named_stop() {
  status=0
  output=$(tmp/lossy "$@" 2>&1) || status=$?
  if [ $status != 101 ] || ! echo "$output" | head -n 1 | grep -q "^stopped: .*($1\."; then
    echo "$3 as a $1 in $2 didn't stop the program by name: $output"
    exit 1
  fi
}

values='leaf fixed rebuilt'
keys='key key_part own_key map_by_hand'
for each in Name Distinct Recursive Private; do expect_stopped $each $values $keys; done
for each in Mixed OwnEquality; do expect_stopped $each $values; done

# `to` refuses a rebuilt leaf of these.
for each in Misread Unread; do expect_stopped $each leaf fixed $keys; done

for each in Caseless HoldsCaseless WithPath PlainEqual; do expect_accepted $each $values; done

expect_printed Level fixed 1.5 1.5
expect_named_stop Level fixed NaN
