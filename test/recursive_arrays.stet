// Tries records that hold themselves in a Box, a Frozen or a List. Each chain has more in its
// arrays than the whole stack holds, so it only converts back if no level keeps its array there.
import leaves { Nested, Tree }

type Row = [F64; 65_536]
const depth = 520  // A row takes 0.5 MiB, and the stack has 256.

data ByBox { row: Row, next: Box<ByBox>? }
data ByFrozen { next: Frozen<ByFrozen>?, row: Row }
data ByList { row: Row?, next: List<ByList> }
data ByTuple { next: List<(Row, ByTuple)> }
data ByArray { row: Row, next: [Box<ByArray>?; 2] }
data ByCase { row: Row, next: History }
type History = start | after(Box<ByCase>)
data ByRule { row: Row, next: List<Ruled> } where next.size <= 1
type Ruled = ByRule where it.row[0] >= 0.0

fn exercise<V: Nested<F64> + Equal>(name: Str, take end: V, link: fn(Row, take V) -> V) {
  Console.print(name)
  var chain = end
  for i in 0..depth { chain = link([F64(i); 65_536], chain) }

  (values, shape) = Tree<F64>.of(chain).flatten()
  if shape.rebuild(values).to<V>() != chain { panic("converting by {name} went wrong") }
}

fn main() {
  exercise<Box<ByBox>?>("a Box", none, (row, take next) => Box.of(ByBox { row, next }))
  exercise<Frozen<ByFrozen>?>("a Frozen", none, (row, take next) => Frozen.of(ByFrozen {
    next,
    row,
  }))

  exercise<List<ByList>>("a List", [], (row, take next) => [ByList { row, next }])
  exercise<ByTuple>("a tuple", ByTuple { next: [] }, (row, take next) => ByTuple {
    next: [(row, next)],
  })

  exercise<Box<ByArray>?>("an array", none, (row, take next) => Box.of(ByArray {
    row,
    next: [next, none],
  }))

  exercise<History>("a case", :start, (row, take next) => :after(Box.of(ByCase { row, next })))
  exercise<List<Ruled>>("a refined type", [], (row, take next) => [ByRule { row, next }])
}
