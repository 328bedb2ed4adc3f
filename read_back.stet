// The read-back check, which stops the program at a lossy value: a Discrete one that doesn't come
// back equal from its Scalar. Without it, a tree would change such a value with no warning.
//
// `check_reads_back` runs wherever a value is written, in `to_tree` and `write_key`. A leaf that
// was rebuilt or put in by hand was never written, so `from_tree` checks leaves too. A key that's
// being read comes from the tree and not from the program, so `read_key` just refuses a lossy one.
//
// The check needs the type's `==`, which comparing.stet finds. A type that has none isn't checked.
part of leaves

// Every Discrete type meets this. Blocks ask for it, so that a generic line for Discrete needs
// nothing more of its parameters.
trait CheckedDiscrete: Discrete + MaybeEqual {}
every Discrete is CheckedDiscrete {}

fn check_reads_back<V: Discrete + MaybeEqual>(value: V) {
  if is_lossy(value) { stop_and_name<V>(Scalar { kind: marker_kind }) }
}

// Whether the value is known not to come back equal from its Scalar.
fn is_lossy<V: Discrete + MaybeEqual>(value: V) -> Bool {
  if V.is_proved or not can_compare<V> { return false }

  back = value.to_scalar().to<V>() else return true
  not back.is_equal_to(value)
}

// A release leaves the values out of a panic's message, so a panic couldn't name V. But every build
// reports a broken `require` under the name of the line that has it. So V's own `from_scalar` is
// given a marker, which is the one Scalar that breaks its `require`.
fn stop_and_name<V: Discrete>(marker: Scalar) { _ = V.from_scalar(marker) }

const marker_kind: u8 = 255  // No other Scalar has this kind.

fn Scalar.marks_lossy_value(self) -> Bool { @kind == marker_kind }

// This is `V.from_scalar` for all other callers. They never have a marker, but proofs that they
// don't panic need the test.
fn Scalar.to<V: Discrete>(self) -> V? {
  if @marks_lossy_value() { none } else { V.from_scalar(self) }
}
