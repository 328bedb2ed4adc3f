// A call mustn't pay for one large part many times over, wherever that is and whatever it holds.
import leaves { Leaf, Nested, Shape, Tree, Weighed }
import tasks
import ./model { Model }

// Each large part takes 200 kB or more. So there's room for a few copies, but not for 256.
const limits = tasks.Limits { memory: 8 << 20 }

fn expect_back<T: Leaf, V: Nested<T> + Equal>(value: V) {
  expect tasks.isolated(limits, () => Tree<T>.of(value).to<V>() == value)
}

fn expect_paid_once<T: Leaf + Weighed, V: Nested<T> + Equal + Copy>(small: V, large: V, at: Size) {
  var row = [small; 256], grid = [[small; 16]; 16]
  row[at] = large
  grid[at / 16][at % 16] = large

  expect_back<T, [V; 256]>(row)
  expect_back<T, [[V; 16]; 16]>(grid)
  expect_back<T, List<V>>(row)
  expect_back<T, Map<Int, V>>(Map.of_pairs(List.filled_by(256, i => (i, row[i]))))
}

// This is one leaf, however much it holds.
data Sample<V: Owned + Copy> { held: V }
Sample<V> is Leaf

Sample<V> is Nested<Sample<V>> {
  fn to_tree(self) -> Tree<Self> { :leaf(self) }
  fn from_tree(tree: Tree<Self>) -> Self { tree.leaf_value() }
}

fn expect_leaf_paid_once<V: Owned + Copy + Equal + Weighed>(small: V, large: V, at: Size) {
  expect_paid_once<Sample<V>, Sample<V>>(Sample { held: small }, Sample { held: large }, at)
}

type Spectrum { bins: List<F64> }
Spectrum is Weighed { may read }

const places: [Size; 5] = [0, 1, 16, 128, 255]

test "converting back pays for a large item once" {
  at = each(places)
  (numbers, text) = (List.filled(25_000, 1.0), "x".repeat(200_000))
  expect_paid_once<F64, List<F64>>([], numbers, at)
  expect_paid_once<F64, List<F64>>(numbers[..100], numbers, at)
  expect_paid_once<F64, Box<List<F64>>?>(none, Box.of(numbers), at)
  expect_paid_once<Text, Text>("", text, at)
  expect_paid_once<F64, Text>("", text, at)
  expect_paid_once<F64, Map<Text, F64>>(Map(), Map.of_pairs([(text, 1.0)]), at)
}

test "converting back pays for a large leaf of a program's own type once" {
  at = each(places)
  (numbers, text) = (List.filled(25_000, 1.0), "x".repeat(200_000))
  expect_leaf_paid_once<List<F64>>([], numbers, at)
  expect_leaf_paid_once<[Box<Text>?; 1]>([none], [Box.of(text)], at)
  expect_leaf_paid_once<Set<Text>>(Set(), Set.of([text]), at)
  expect_leaf_paid_once<Map<Int, Text>>(Map(), Map.of_pairs([(0, text)]), at)
  expect_leaf_paid_once(Spectrum { bins: [] }, Spectrum { bins: numbers }, at)
}

type Leafless = fixed_values | empty_lists | cases | nested

fn Leafless.branch(self) -> Model {
  item: Model = match self {
    :fixed_values => :fixed(1)
    :empty_lists => :list([])
    :cases => :case(:on, :unnamed, [])
    :nested => :map(Map.of_pairs([(0, Model.fixed(1))]))
  }

  :list(List.filled(1000, item))
}

test "swapping levels pays for a branch with no leaves once" (
  sample: Model,
  route: List<u8>,
  leafless: Leafless,
) {
  model = sample.with_part(route, leafless.branch())
  stacked = model.graft(value => :list(List.filled(256, Model.leaf(value)))).tree()
  tree = model.tree()
  shape = tree.shape()
  expect tasks.isolated(limits, () => shape.unstack(stacked, 256)[255] == tree)
  expect tasks.isolated(
    limits,
    () => stacked.transpose(shape, Shape.list(256)).children()[0] == tree,
  )
}
