// For test/lossy_names.sh. It takes a type, a place in a tree and a text, puts that value there,
// and prints the text that comes back. Each type is written in lower case.
import leaves { AsKey, Discrete, Leaf, Nested, Scalar, Tree }

trait Sample: Owned + Copy {
  from(text: Str) -> Self uses nothing
  held(self) -> Text uses nothing
}

fn lowered(value: any Sample) -> Scalar { Scalar.of_text(value.held().lower_ascii()) }

data Name { text: Text }

Name is Sample, Discrete {
  fn from(text: Str) -> Self { Name { text } }
  fn held(self) -> Text { @text }
  fn to_scalar(self) -> Scalar { lowered(self) }
  fn from_scalar(scalar: Scalar) -> Self? { Self.from(try scalar.as_text()) }
}

type Caseless { text: Text }

Caseless is Equal {
  fn equals(self, other: Self) -> Bool { @text.lower_ascii() == other.text.lower_ascii() }
}

Caseless is Sample, Discrete {
  fn from(text: Str) -> Self { Caseless { text } }
  fn held(self) -> Text { @text }
  fn to_scalar(self) -> Scalar { lowered(self) }
  fn from_scalar(scalar: Scalar) -> Self? { Self.from(try scalar.as_text()) }
}

// A Path has no equality, so nor has this.
data WithPath { text: Text, files: List<Path> }

WithPath is Sample, Discrete {
  fn from(text: Str) -> Self { WithPath { text, files: [] } }
  fn held(self) -> Text { @text }
  fn to_scalar(self) -> Scalar { lowered(self) }
  fn from_scalar(scalar: Scalar) -> Self? { Self.from(try scalar.as_text()) }
}

data Amount<V> { name: V, amount: F64 }

// This tells a stop in making the tree from one in converting it back.
fn made<T: Leaf>(take tree: Tree<T>) -> Tree<T> {
  Log.line("made")
  tree
}

fn as_value<V: Sample + Leaf + Nested<V> + Nested<F64>>(place: Str, text: Str) -> Text {
  value = V.from(text)
  back = match place {
    "leaf" => made(Tree<V>.of([V.from("ni"), value].list())).to<List<V>>()[1]
    "fixed" => made(Tree<F64>.of(Amount { name: value, amount: 1.0 })).to<Amount<V>>().name
    else => panic("there's no such place")
  }

  back.held()
}

fn as_key<V: Sample + Leaf + Nested<V> + Nested<F64> + Key + AsKey>(place: Str, text: Str) -> Text {
  value = V.from(text)
  back = match place {
    "key" => key_back(value)
    else => return as_value<V>(place, text)
  }

  back.held()
}

fn key_back<K: Key + Copy + AsKey>(key: K) -> K {
  made(Tree<F64>.of(Map.of_pairs([(key, 1.0)]))).to<Map<K, F64>>().keys()[0]
}

fn main() {
  [kind, place, text] = Env.args().map(arg => "{arg}") else panic("it takes three arguments")
  Console.print(match kind {
    "Name" => as_key<Name>(place, text)
    "Caseless" => as_value<Caseless>(place, text)
    "WithPath" => as_value<WithPath>(place, text)
    else => panic("there's no such type")
  })
}
