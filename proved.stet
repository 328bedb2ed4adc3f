// The conversions are put together anew for each type, so their rules are proved here for sample
// types. This isn't a `pub module`, so the package's users don't see it.
import ./leaves { AsKey, Leaf, MapKey, Nested, Tree }

// Whether `a` comes back from being a leaf, a fixed value and a key, and is ordered against `b` as
// a key.
spec fn is_kept<D: Ordered + AsKey + Leaf + Nested<D> + Nested<F64>>(a: D, b: D) -> Bool {
  Tree<D>.of(a) is :leaf(leaf)
    and leaf == a
    and Tree<D>.of(a).to<D>() returns from_leaf
    and from_leaf == a
    and Tree<F64>.of(a).node() is :fixed(_)
    and Tree<F64>.of(a).to<D>() returns from_shape
    and from_shape == a
    and MapKey.of(a).to<D>() == a
    and (MapKey.of(a) < MapKey.of(b)) == (a < b)
}

pub proof fn every_bool_is_kept(a: Bool, b: Bool) { claim is_kept(a, b) }
pub proof fn every_text_is_kept(a: Text, b: Text) { claim is_kept<Text>(a, b) }
pub proof fn every_int_is_kept(a: Int, b: Int) { claim is_kept<Int>(a, b) }
pub proof fn every_i8_is_kept(a: i8, b: i8) { claim is_kept<i8>(a, b) }
pub proof fn every_i16_is_kept(a: i16, b: i16) { claim is_kept<i16>(a, b) }
pub proof fn every_i32_is_kept(a: i32, b: i32) { claim is_kept<i32>(a, b) }
pub proof fn every_i128_is_kept(a: i128, b: i128) { claim is_kept<i128>(a, b) }
pub proof fn every_u8_is_kept(a: u8, b: u8) { claim is_kept<u8>(a, b) }
pub proof fn every_u16_is_kept(a: u16, b: u16) { claim is_kept<u16>(a, b) }
pub proof fn every_u32_is_kept(a: u32, b: u32) { claim is_kept<u32>(a, b) }
pub proof fn every_u64_is_kept(a: u64, b: u64) { claim is_kept<u64>(a, b) }

pub type Species = oxygen | argon
pub type Floor = Int where 0 <= it <= 9
pub data Site { species: Species, floor: Floor, cell: (i16, u64), name: Text }

// So no two sites have the same key.
pub proof fn a_compound_key_reads_back(site: Site) { claim MapKey.of(site).to<Site>() == site }

pub proof fn keys_are_ordered_part_by_part(a: (Bool, Int, Text), b: (Bool, Int, Text)) {
  claim (MapKey.of(a) < MapKey.of(b)) == (a < b)
}

pub data Cell { row: Int, col: Int }
pub data Square { row: Int, col: Int }
pub data BackwardCell { col: Int, row: Int }

// A row is never taken for a column, or for a number with no name.
pub proof fn a_key_keeps_its_names(cell: Cell, backward: BackwardCell, pair: (Int, Int)) {
  claim MapKey.of(cell).to<Square>() == Square { row: cell.row, col: cell.col }
  claim MapKey.of(cell) != MapKey.of(backward) and MapKey.of(cell).to<BackwardCell>() is none
  claim MapKey.of(cell) != MapKey.of(pair) and MapKey.of(cell).to<(Int, Int)>() is none
}

pub proof fn record_keys_are_ordered_part_by_part(a: Cell, b: Cell) {
  claim (MapKey.of(a) < MapKey.of(b)) == ((a.row, a.col) < (b.row, b.col))
}

fn there_and_back<V: Nested<F64>>(value: V) -> V { Tree<F64>.of(value).to<V>() }

pub type Mass = F64 where it > 0.0
pub type Force = free | spring(F64, F64, F64) | tether(Int)
pub data Span { low: F64, high: F64 } where low <= high

pub data Body {
  name: Text,
  position: [F64; 3],
  mass: Mass,
  reach: Span,
  charge: F64?,
  force: Force,
}

pub proof fn an_f32_comes_back(x: F32) {
  claim Tree<F32>.of(x) is :leaf(leaf) and identical(leaf, x)
  claim identical(Tree<F32>.of(x).to<F32>(), x)
}

pub proof fn an_array_comes_back(items: [F64; 5]) { claim identical(there_and_back(items), items) }

pub proof fn a_list_comes_back(items: List<F64>) {
  claim identical(there_and_back<List<F64>>(items), items)
}

pub proof fn a_record_comes_back(body: Body) { claim identical(there_and_back(body), body) }

pub type Link = rod | spring(k: F64, rest: F64)
pub type Coil = spring(k: F64, rest: F64) | slack
pub type BackwardLink = rod | spring(rest: F64, k: F64)
pub type UnnamedLink = rod | spring(F64, F64)

// A spring's k is never read as its rest, or as a value with no name.
pub proof fn a_case_keeps_its_names(k: F64, rest: F64) {
  claim identical(Tree<F64>.of(Link.spring(k, rest)).to<Coil>(), Coil.spring(k, rest))
  claim Tree<F64>.of(Link.spring(k, rest)).to<BackwardLink>() fails _
  claim Tree<F64>.of(Link.spring(k, rest)).to<UnnamedLink>() fails _
  claim Tree<F64>.of(UnnamedLink.spring(k, rest)).to<Link>() fails _
}

// A map comes back with the same entries, though now in the order of their keys.
pub fn map_there_and_back(entries: Map<Int, Int>) -> Map<Int, Int> {
  claim succeeds and every key: Int { result.get(key) == entries.get(key) }

  Tree<Int>.of(entries).to<Map<Int, Int>>()
}

pub spec fn is_span(tree: Tree<F64>) -> Bool {
  tree.node() is :record(names)
    and names.value == ["low", "high"]
    and tree.children() is [:leaf(low), :leaf(high)]
    and low <= high
}

// New leaves that break a record's rule are refused, and don't stop the program.
pub fn span_from(tree: Tree<F64>) -> Span {
  claim never panics
  claim succeeds == is_span(tree)

  tree.to<Span>()
}

// Nor does any other tree, whatever kinds of container it's read into.
pub fn bodies_from(tree: Tree<F64>) -> Map<Site, List<Body>> {
  claim never panics

  tree.to<Map<Site, List<Body>>>()
}

pub type Layers = Map<Text, Map<(Int, Int), Int>>

// `==` ignores the order of a map's entries, at both levels.
pub proof fn equal_maps_of_maps_give_one_tree(a: Layers, b: Layers) {
  require a == b
  require every name, grid in a {
    Tree<Int>.of(grid) returns _ and Tree<Int>.of(b[name]) returns _
  }

  claim if Tree<Int>.of(a) returns first and Tree<Int>.of(b) returns second {
    identical(first, second)
  }

  if Tree<Int>.of(a) returns _ and Tree<Int>.of(b) returns _ {
    prove every name, grid in a {
      leaves.give_same_tree<Int, Map<(Int, Int), Int>>(grid, b[name])
    } by {
      leaves.converting_ignores_insertion_order<Int, (Int, Int), Int>(grid, b[name])
    }

    leaves.converting_ignores_insertion_order<Int, Text, Map<(Int, Int), Int>>(a, b)
  }
}
