// Converts back recursive values that hold large arrays, which mustn't use up the stack.
import leaves { Nested, Tree }

data State<n> { grid: [[F64; n]; n], previous: Box<State<n>>? }
data Patch { grid: [[F64; 1024]; 1024], finer: List<Patch> }
type Grid = [[F64; 512]; 512]
type Chain = end | link(Box<Grid>, Chain)

fn exercise<V: Nested<F64> + Equal>(name: Str, value: V) {
  Console.print(name)
  (values, shape) = Tree<F64>.of(value).flatten()
  if shape.rebuild(values).to<V>() != value { panic("converting {name} went wrong") }
}

fn states<n>(count: Int) -> Box<State<n>> {
  var state = Box.of(State<n> { grid: [[0.0; n]; n], previous: none })
  for i in 1..count {
    state = Box.of(State<n> { grid: [[F64(i); n]; n], previous: state })
  }

  state
}

fn patches(depth: Int) -> List<Patch> {
  var finer = List<Patch>()
  for i in 0..depth { finer = [Patch { grid: [[F64(i); 1024]; 1024], finer }] }
  finer
}

fn links(count: Int) -> Chain {
  var chain = Chain.end
  for i in 0..count { chain = :link(Box.of([[F64(i); 512]; 512]), chain) }
  chain
}

fn main() {
  exercise("32 states", states<512>(32))
  exercise("64 states", states<512>(64))
  exercise("4,000 states", states<64>(4000))
  exercise("6 patches", patches(6))
  exercise("12 patches", patches(12))
  exercise("40 links", links(40))
}
