// The names of a case's values are part of its shape.
import leaves { Tree, TreePath }
import ./helpers { refusal, refusal_as }

type Force = free | spring(k: F64, rest: F64)
type Link = spring(k: F64, rest: F64) | rod
type Backward = spring(rest: F64, k: F64) | rod
type Unnamed = spring(F64, F64) | rod

fn spring() -> Tree<F64> { Tree.of(Force.spring(k: 100.0, rest: 0.5)) }

test "a case's value is printed and found by its name" {
  expect "{spring()}" == ":spring(k: 100, rest: 0.5)"
  expect spring().shape().paths().map(path => "{path}") == ["$.k", "$.rest"]
  expect spring().at(TreePath { steps: [:field("rest")] }) == Tree.leaf(0.5)
  expect spring().at(TreePath { steps: [:index(1)] }) is none
}

test "a case is read as any type that has the same names" {
  rebuilt = spring().shape().rebuild([7.0, 8.0])
  expect rebuilt.to<Force>() == :spring(k: 7.0, rest: 8.0)
  expect rebuilt.to<Link>() == :spring(k: 7.0, rest: 8.0)
}

test "a case isn't read as one whose values have other names, or none" {
  expect refusal_as<Backward>(spring())
    == "at $: expected the case spring (rest, k), but found the case spring (k, rest)"
  expect refusal_as<Unnamed>(spring())
    == "at $: expected the case spring with 2 values, but found the case spring (k, rest)"
}

test "one spring's k isn't stacked with another's rest" {
  backward = Tree<F64>.of(Backward.spring(rest: 0.5, k: 100.0))
  expect refusal(() => { _ = spring().shape().stack([spring(), backward]) })
    == "at $[1]: expected the case spring (k, rest), but found the case spring (rest, k)"
}

type Partly = spring(F64, rest: F64) | rod

test "a value with no name keeps its position, beside one that has a name" {
  partly = Tree<F64>.of(Partly.spring(100.0, rest: 0.5))
  expect "{partly}" == ":spring(100, rest: 0.5)"
  expect partly.shape().paths().map(path => "{path}") == ["$[0]", "$.rest"]
  expect refusal_as<Force>(partly)
    == "at $: expected the case spring (k, rest), but found the case spring (_, rest)"
}
