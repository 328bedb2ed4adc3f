import leaves { Discrete, Nested, Scalar, Tree }
import ./helpers { refusal, refusal_as }

type Force = free | spring(F64, Size) | both(Force, Force)
data Probe { name: Text, seed: u64, charge: F64?, force: Force }
data Counts { name: Text, hits: List<Int>, level: u8, rest: Size, is_open: Bool }

fn probe(name: Str) -> Tree<F64> {
  Tree.of(Probe { name, seed: 7, charge: none, force: :both(:free, :spring(0.5, 2)) })
}

test "what isn't a leaf is kept in the shape" {
  (numbers, shape) = probe("a").flatten()
  expect numbers == [0.5]
  expect "{shape}"
    == `(name: fixed "a", seed: fixed 7, charge: :none, force: :both(:free, :spring(*, fixed 2)))`
  expect "{shape.paths()[0]}" == "$.force[1][0]"
  expect probe("a").at(shape.paths()[0]) == Tree.leaf(0.5)
}

test "a value with names, variants and optionals is rebuilt" (probes: List<Probe>) {
  (numbers, shape) = Tree<F64>.of(probes).flatten()
  expect (shape.rebuild(numbers).to<List<Probe>>() == probes) == numbers.all(x => not x.is_nan())
}

test "the leaves are the values of the type that's asked for" (counts: Counts) {
  expect Tree<Int>.of(counts).leaves() == counts.hits + [counts.rest]
  expect Tree<u8>.of(counts).leaves() == [counts.level]
  expect Tree<Text>.of(counts).leaves() == [counts.name]
  expect Tree<Bool>.of(counts).leaves() == [counts.is_open]
  expect Tree<Int>.of(counts).to<Counts>() == counts
  expect Tree<Text>.of(counts).to<Counts>() == counts
}

test "trees with different fixed values aren't stacked, since all but one would be lost" {
  expect refusal(() => { _ = probe("a").shape().stack([probe("a"), probe("b")]) })
    == `at $[1].name: expected the fixed value "a", but found the fixed value "b"`
}

type Slack = spring(F64) | rope

test "a fixed value or a case that doesn't fit the type is refused" {
  expect refusal_as<u8>(Tree.of(256)) == "at $: expected a fixed u8, but found the fixed value 256"
  expect refusal_as<Int>(:leaf(1.0)) == "at $: expected a fixed int, but found a leaf"
  expect refusal_as<Size>(Tree.of(-1))
    == "at $: expected a valid Size, but found the fixed value -1"
  expect refusal_as<Slack>(Tree.of(Force.free))
    == "at $: expected the case spring or rope, but found the case free"
  expect refusal_as<Slack>(Tree.of(Force.spring(1.0, 2)))
    == "at $: expected the case spring with 1 value, but found the case spring with 2 values"
}

// This keeps Discrete's rules. Like most parsers, it reads more spellings than it writes.
data Serial { number: Int }

Serial is Discrete {
  fn to_scalar(self) -> Scalar { Scalar.of_text("{@number}") }
  fn from_scalar(scalar: Scalar) -> Serial? { Serial { number: try scalar.as_text()?.to_int() } }
}

test "two keys that read alike are refused, since one's leaves would be lost" {
  masses = Tree<F64>.of(Map<Text, F64>.of_pairs([("7", 1.0), ("007", 2.0)]))
  expect refusal_as<Map<Serial, F64>>(masses)
    == `at $: expected a map without the key "007", but found a map with 2 keys`
}

type Spelling = plain | padded | signed

table Spelling.prefix(self) -> Str {
  :plain  => ""
  :padded => "0"
  :signed => "+"
}

// Whether `to` takes this tree. If it does, it mustn't have dropped or changed any of it.
fn is_accepted<V: Nested<F64>>(tree: Tree<F64>) -> Bool {
  value = tree.to<V>() catch _ { return false }
  expect Tree<F64>.of(value) == tree
  true
}

test "a key or a fixed value is accepted only as its type writes it" (drawn: List<(Spelling, u8)>) {
  texts = drawn.map(((spelling, number)) => "{spelling.prefix()}{number % 3}")
  is_plain = drawn.all(each => each.0 is :plain)
  expect is_accepted<List<Serial>>(Tree.of(texts)) == is_plain
  expect is_accepted<Map<Serial, F64>>(Tree.of(Map.of(texts, text => (text, 0.5)))) == is_plain
  expect is_accepted<Map<(Bool, Serial), F64>>(Tree.of(Map.of(texts, text => ((true, text), 0.5))))
    == is_plain
}

// test/lossy_names.sh checks that making a tree stops at one of these that has capitals.
data Name { text: Text }

Name is Discrete {
  fn to_scalar(self) -> Scalar { Scalar.of_text(@text.lower_ascii()) }
  fn from_scalar(scalar: Scalar) -> Name? { Name { text: try scalar.as_text() } }
}

test "a text that a type would lose something of is refused, and doesn't stop the program" {
  expect refusal_as<Name>(Tree.of(copy "CO"))
    == `at $: expected a fixed ./tests/discrete.tests.Name, but found the fixed value "CO"`
  expect refusal_as<Map<Name, F64>>(Tree.of(Map<Text, F64>.of_pairs([("CO", 1.0)])))
    == `at $: expected a map without the key "CO", but found a map with 1 key`
}
