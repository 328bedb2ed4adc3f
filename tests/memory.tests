// A call mustn't pay for one large part many times over, wherever that is and whatever it holds.
import leaves { Leaf, Nested, Tree }
import tasks

// Each large part takes 200 kB or more. So there's room for a few copies, but not for 256.
const limits = tasks.Limits { memory: 8 << 20 }

fn expect_back<T: Leaf, V: Nested<T> + Equal>(value: V) {
  expect tasks.isolated(limits, () => Tree<T>.of(value).to<V>() == value)
}

fn expect_paid_once<T: Leaf, V: Nested<T> + Equal + Copy>(small: V, large: V, at: Size) {
  var row = [small; 256], grid = [[small; 16]; 16]
  row[at] = large
  grid[at / 16][at % 16] = large

  expect_back<T, [V; 256]>(row)
  expect_back<T, [[V; 16]; 16]>(grid)
  expect_back<T, List<V>>(row)
  expect_back<T, Map<Int, V>>(Map.of_pairs(List.filled_by(256, i => (i, row[i]))))
}

// This is one leaf, so a tree can't tell how large it is.
data Spectrum { bins: List<F64> }
Spectrum is Leaf

Spectrum is Nested<Spectrum> {
  fn to_tree(self) -> Tree<Spectrum> { :leaf(self) }
  fn from_tree(tree: Tree<Spectrum>) -> Spectrum { tree.leaf_value() }
}

type LargePart = list | optional | text_leaf | fixed_text | key | own_leaf

test "converting back pays for a large item once" {
  at: Size = each(0, 1, 16, 128, 255)
  (numbers, text) = (List.filled(25_000, 1.0), "x".repeat(200_000))
  match each(LargePart.all) {
    :list => expect_paid_once<F64, List<F64>>([], numbers, at)
    :optional => expect_paid_once<F64, Box<List<F64>>?>(none, Box.of(numbers), at)
    :text_leaf => expect_paid_once<Text, Text>("", text, at)
    :fixed_text => expect_paid_once<F64, Text>("", text, at)
    :key => expect_paid_once<F64, Map<Text, F64>>(Map(), Map.of_pairs([(text, 1.0)]), at)
    :own_leaf =>
      expect_paid_once<Spectrum, Spectrum>(Spectrum { bins: [] }, Spectrum { bins: numbers }, at)
  }
}
