// For test/lossy_names.sh. It takes a type, a place in a tree and a text, puts that value there,
// and prints the text that comes back. Each type but Level loses capital letters.
import leaves { AsKey, Comparable, Discrete, Leaf, Nested, Scalar, Shape, Tree }

trait Sample: Owned + Copy {
  from(text: Str) -> Self uses nothing
  held(self) -> Text uses nothing
}

fn lowered(value: any Sample) -> Scalar { Scalar.of_text(value.held().lower_ascii()) }

data Name { text: Text }

Name is Sample, Discrete {
  fn from(text: Str) -> Self { Name { text } }
  fn held(self) -> Text { @text }
  fn to_scalar(self) -> Scalar { lowered(self) }
  fn from_scalar(scalar: Scalar) -> Self? { Self.from(try scalar.as_text()) }
}

// This one is sound, since its equality ignores capitals too.
type Caseless { text: Text }

Caseless is Equal {
  fn equals(self, other: Self) -> Bool { @text.lower_ascii() == other.text.lower_ascii() }
}

Caseless is Sample, Discrete {
  fn from(text: Str) -> Self { Caseless { text } }
  fn held(self) -> Text { @text }
  fn to_scalar(self) -> Scalar { lowered(self) }
  fn from_scalar(scalar: Scalar) -> Self? { Self.from(try scalar.as_text()) }
}

// A Path has no equality, so nor has this.
data WithPath { text: Text, files: List<Path> }

WithPath is Sample, Discrete {
  fn from(text: Str) -> Self { WithPath { text, files: [] } }
  fn held(self) -> Text { @text }
  fn to_scalar(self) -> Scalar { lowered(self) }
  fn from_scalar(scalar: Scalar) -> Self? { Self.from(try scalar.as_text()) }
}

type Distinct = distinct Text

Distinct is Sample, Discrete {
  fn from(text: Str) -> Self { Distinct(text) }
  fn held(self) -> Text { Text(self) }
  fn to_scalar(self) -> Scalar { lowered(self) }
  fn from_scalar(scalar: Scalar) -> Self? { Self.from(try scalar.as_text()) }
}

type Recursive = word(Text) | quoted(Recursive)

Recursive is Sample, Discrete {
  fn from(text: Str) -> Self { :quoted(:word(text)) }

  fn held(self) -> Text {
    if self is :quoted(:word(text)) { text } else { "" }
  }

  fn to_scalar(self) -> Scalar { lowered(self) }
  fn from_scalar(scalar: Scalar) -> Self? { Self.from(try scalar.as_text()) }
}

// The loss is deep inside, among other parts that have an equality.
data Mixed {
  deep: Map<Int, List<[(Box<Text>?, F64); 1]>>,
  others: (Bool, Char, u8, F32, Duration, Set<Int>, Deque<Int>, ()) =
    (true, 'a', 1, 1.0, 1s, Set(), Deque(), ()),
}

Mixed is Sample, Discrete {
  fn from(text: Str) -> Self { Mixed { deep: Map.of_pairs([(0, [[(Box.of(text), 1.0)]])]) } }
  fn held(self) -> Text { @deep[0][0][0].0?.value else "" }
  fn to_scalar(self) -> Scalar { lowered(self) }
  fn from_scalar(scalar: Scalar) -> Self? { Self.from(try scalar.as_text()) }
}

type OwnEquality { text: Text }

OwnEquality is Equal {
  fn equals(self, other: Self) -> Bool { @text.trim() == other.text.trim() }
}

OwnEquality is Sample, Discrete {
  fn from(text: Str) -> Self { OwnEquality { text } }
  fn held(self) -> Text { @text }
  fn to_scalar(self) -> Scalar { lowered(self) }
  fn from_scalar(scalar: Scalar) -> Self? { Self.from(try scalar.as_text()) }
}

type Private { text: Text }
Private is Comparable

Private is Sample, Discrete {
  fn from(text: Str) -> Self { Private { text } }
  fn held(self) -> Text { @text }
  fn to_scalar(self) -> Scalar { lowered(self) }
  fn from_scalar(scalar: Scalar) -> Self? { Self.from(try scalar.as_text()) }
}

// Without a line for Comparable, this one isn't checked.
type PlainEqual { text: Text }
PlainEqual is Equal

PlainEqual is Sample, Discrete {
  fn from(text: Str) -> Self { PlainEqual { text } }
  fn held(self) -> Text { @text }
  fn to_scalar(self) -> Scalar { lowered(self) }
  fn from_scalar(scalar: Scalar) -> Self? { Self.from(try scalar.as_text()) }
}

// This one is written exactly, and loses its capitals as it's read.
data Misread { text: Text }

Misread is Sample, Discrete {
  fn from(text: Str) -> Self { Misread { text } }
  fn held(self) -> Text { @text }
  fn to_scalar(self) -> Scalar { Scalar.of_text(@text) }
  fn from_scalar(scalar: Scalar) -> Self? { Self.from((try scalar.as_text()).lower_ascii()) }
}

// And this one can't be read if it has any.
data Unread { text: Text }

Unread is Sample, Discrete {
  fn from(text: Str) -> Self { Unread { text } }
  fn held(self) -> Text { @text }
  fn to_scalar(self) -> Scalar { Scalar.of_text(@text) }
  fn from_scalar(scalar: Scalar) -> Self? {
    text = try scalar.as_text()
    if text == text.lower_ascii() { Self.from(text) } else { none }
  }
}

data HoldsCaseless { name: Caseless }

HoldsCaseless is Sample, Discrete {
  fn from(text: Str) -> Self { HoldsCaseless { name: Caseless { text } } }
  fn held(self) -> Text { @name.text }
  fn to_scalar(self) -> Scalar { lowered(self) }
  fn from_scalar(scalar: Scalar) -> Self? { Self.from(try scalar.as_text()) }
}

// This loses nothing, but a NaN isn't equal to itself.
data Level { height: F64 }

Level is Discrete {
  fn to_scalar(self) -> Scalar { Scalar.of_integer(@height.bits()) }

  fn from_scalar(scalar: Scalar) -> Self? {
    Level { height: F64.from_bits(try u64.of(try scalar.as_integer())) }
  }
}

// A key with a line of its own.
data Holder<K: Owned> { key: K }

Holder<K: AsKey> is AsKey {
  fn write_key(self, edit parts: List<Scalar>) { @key.write_key(edit parts) }

  fn read_key(parts: [Scalar], edit used: Size) -> Self? {
    Holder { key: try K.read_key(parts, edit used) }
  }
}

data Site<K> { name: K, floor: Int }
data Amount<V> { name: V, amount: F64 }

// This tells a stop in making the tree from one in converting it back.
fn made<T: Leaf>(take tree: Tree<T>) -> Tree<T> {
  Log.line("made")
  tree
}

fn as_value<V: Sample + Leaf + Nested<V> + Nested<F64>>(place: Str, text: Str) -> Text {
  value = V.from(text)
  back = match place {
    "leaf" => made(Tree<V>.of([V.from("ni"), value].list())).to<List<V>>()[1]
    "fixed" => made(Tree<F64>.of(Amount { name: value, amount: 1.0 })).to<Amount<V>>().name
    "rebuilt" => Shape.list(1).rebuild([value]).to<List<V>>()[0]
    else => panic("there's no such place")
  }

  back.held()
}

fn as_key<V: Sample + Leaf + Nested<V> + Nested<F64> + Key + AsKey>(place: Str, text: Str) -> Text {
  value = V.from(text)
  back = match place {
    "key" => key_back(value)
    "key_part" => key_back((1, Site { name: value, floor: 2 })).1.name
    "own_key" => key_back(Holder { key: value }).key
    "map_by_hand" =>
      made(Tree.map(Map.of_pairs([(value, Tree.leaf(1.0))]))).to<Map<V, F64>>().keys()[0]
    else => return as_value<V>(place, text)
  }

  back.held()
}

fn key_back<K: Key + Copy + AsKey>(key: K) -> K {
  made(Tree<F64>.of(Map.of_pairs([(key, 1.0)]))).to<Map<K, F64>>().keys()[0]
}

fn level_back(text: Str) -> Text {
  height = if text == "NaN" { 0.0 / 0.0 } else { text.to_float() else panic("it takes a number") }
  "{made(Tree<F64>.of(Level { height })).to<Level>().height}"
}

fn main() {
  [kind, place, text] = Env.args().map(arg => "{arg}") else panic("it takes three arguments")
  Console.print(match kind {
    "Name" => as_key<Name>(place, text)
    "Distinct" => as_key<Distinct>(place, text)
    "Recursive" => as_key<Recursive>(place, text)
    "Private" => as_key<Private>(place, text)
    "Misread" => as_key<Misread>(place, text)
    "Unread" => as_key<Unread>(place, text)
    "Mixed" => as_value<Mixed>(place, text)
    "OwnEquality" => as_value<OwnEquality>(place, text)
    "HoldsCaseless" => as_value<HoldsCaseless>(place, text)
    "Caseless" => as_value<Caseless>(place, text)
    "WithPath" => as_value<WithPath>(place, text)
    "PlainEqual" => as_value<PlainEqual>(place, text)
    "Level" if place == "fixed" => level_back(text)
    else => panic("there's no such type")
  })
}
