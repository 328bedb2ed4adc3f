# leaves

A Stet package that takes nested lists, records and maps apart into one flat list of leaves and a
reusable shape, and rebuilds them from new leaves. It also stretches a shallow tree over a deep one,
and swaps a tree's inner and outer levels.

Add it to your project with `stet add PATH/TO/leaves sim/leaves`, and then:

```stet
import sim/leaves { Tree }

data Body { position: List<F64>, mass: F64 }
data Tolerance { position: F64, mass: F64 }

fn main() {
  body = Tree<F64>.of(Body { position: [1.0, 2.0], mass: 3.0 })
  (values, shape) = body.flatten()
  Console.print("{values} {shape}")  // [1, 2, 3] (position: [*, *], mass: *)

  doubled = shape.rebuild(values.map(x => 2.0 * x))
  Console.print("{doubled.to<Body>()}")  // Body { position: [2, 4], mass: 6 }

  tolerance = Tree<F64>.of(Tolerance { position: 0.5, mass: 0.1 })
  Console.print("{tolerance.stretch_over(shape).leaves()}")  // [0.5, 0.5, 0.1]

  stacked = shape.stack([body, doubled])
  Console.print("{stacked}")  // (position: [[1, 2], [2, 4]], mass: [3, 6])
  Console.print("{shape.unstack(stacked) == [body, doubled]}")  // true

  shape.check(tolerance) catch mismatch {
    Console.print("{mismatch}")  // at $.position: expected a list of 2, but found a leaf
  }
}
```

demo/main.stet is a slightly larger program.

## Calls

| Call | What it does |
|-|-|
| `Tree<T>.of(value)`, `tree.to<V>()` | Convert your own value to a tree whose leaves are its `T`s, and back. |
| `Tree.leaf`, `.list`, `.list_of_leaves`, `.record`, `.map` | Build a tree by hand, with leaves of any type that can be copied. |
| `tree.flatten()`, `.leaves()`, `.shape()` | Take it apart. |
| `shape.rebuild(leaves)` | Put it together again. The new leaves may be of another type. |
| `shape.check(tree)`, `.check_shape(other)` | Fail unless a tree, or another shape, matches this one. |
| `tree.stretch_over(shape)` | Repeat each leaf over the branch that the shape has at its path. |
| `shape.stack(trees)`, `shape.unstack(tree)` | Turn trees of this shape into one tree of lists, and back. |
| `tree.transpose(outer, inner)` | Swap any two levels, as from a map of records to a record of maps. |
| `Shape.list(n)`, `outer.around(inner)` | Make a shape without a tree. |
| `shape.leaf_count`, `shape.paths()` | Count the leaves, and name each by its path. |
| `tree.at(path)`, `.node()`, `.children()`, `.leaf_value()` | Look inside a tree. |

Leaves come in the order of a list's items, a record's fields and a map's sorted keys. A tree that
doesn't fit fails with a `Mismatch`, which has the `path`, what was `expected` and what was `found`.
`rebuild` fails with `WrongLeafCount`. A shape with no leaves can't show how many trees were stacked,
so there `unstack` fails with `UnknownCount` unless you pass it a `count`.

## Your own types

`Tree.of` goes through Lists, arrays, tuples, Maps, `data` records, variants, optionals, refined
types, Boxes and Trees, with nothing to declare. A map's keys may be integers, texts, Bools, plain
cases, or tuples and records of those. `to` checks your types' `where` rules.

- Integers, texts and Bools that aren't of the leaf type are kept in the shape, as is the case that a
  variant is in. So names and ids survive a rebuild, and trees that differ in them don't match.
- The names of a case's values and of a key's fields count, as a record's do. `spring(k, rest)`
  doesn't fit `spring(rest, k)`, and a key `{ row, col }` fits neither `{ col, row }` nor a tuple.
  Paths use those names, as in `$[(row: 1, col: 2)].rest`.
- A float is never kept in the shape, so `Tree<Int>.of` a value that holds one doesn't compile.
- For a record with private fields, write `pub Body is Nested<F64> { may read, build }`.
- To make a type of your own the leaf, give it lines for `Leaf` and `Nested`, as `Complex` has in
  tests/nested.tests. With only the first, `Tree.of` and `to` don't compile for it.

## What's proved

For every tree and shape:

- Taking a tree apart and rebuilding it gives the very same tree, empty containers and NaNs included.
- `rebuild` fails exactly when the number of leaves is wrong, and reports both numbers. Otherwise its
  tree has that shape, and those leaves in order.
- A tree that's built by hand holds what you gave it. `Tree.record` fails exactly when a field's name
  is repeated.
- Every map in a tree has its keys in ascending order. `Tree.map` and `Tree.of` give the same tree
  for maps with the same entries, however those were inserted, and whatever the type of their keys.
- `check`, `check_shape`, `stretch_over`, `transpose`, `stack` and `unstack` fail with a `Mismatch`
  for exactly the trees that don't fit. It has the first path in leaf order where they disagree, and
  what was expected and found there.
- A stretched tree has the shape that was asked for, and each leaf has the setting that's above it.
- `transpose`, `stack` and `unstack` swap the two levels and put each leaf in its swapped place.
  Transposing back gives the tree that you started with.
- `unstack` returns the trees that were stacked. It asks for their count only if the shape has no
  leaves.
- A map that `to` returns has as many entries as its tree, whatever the type of its keys.

The conversions are put together anew for each type, so these are proved for every value of the
sample types in proved.stet, and not for your own types:

- A Bool, a text or an integer of each width comes back from being a leaf, a fixed value or a key,
  and such keys are ordered as their values are. One record reads back from its key, and one tuple's
  and one record's keys are ordered part by part.
- A key `{ row, col }` reads as another record with those fields. It never equals, or reads as, a
  `{ col, row }` or a pair of Ints.
- `to` reads `spring(k, rest)` as another type's `spring(k, rest)`, and refuses it as
  `spring(rest, k)` or as a spring whose values have no names.
- `to` undoes `Tree.of` for an F32, a List, an array and a Map, and for a record that holds a text, an
  array, a refined type, a record with a `where`, an optional and a variant.
- For one record with a `where`, `to` never panics, and accepts exactly the trees that have its
  fields and keep its rule. For one map of lists of records, it never panics either.
- The order of insertion is ignored at both levels of a map of maps.

Where the proofs stop:

- Apart from those two uses of `to`, they cover the calls that return or fail, and don't rule out a
  panic or running out of memory.
- Generic code is mostly checked for leaves of F64, and for Int in `Tree.record` and `list_of_leaves`.

These are only tested, mostly on generated values or against the plain model in tests/model.tests:

- Converting other types, such as tuples, recursive types, Boxes and leaves of your own type, and
  ignoring the order of insertion where maps are inside lists.
- Which trees `to` refuses for other types, and the paths in all of its refusals.
- That other keys and cases keep their names in a tree, including keys with your own lines.
- That a leaf type without its line for `Nested` doesn't compile.
- `paths`, `at`, printing, and the order of keys that are plain cases.
- That a small tree is refused without first taking memory for a huge shape or count.

These are checked at run time:

- `to` tests your types' `where` rules on every call.
- `to` writes each key and fixed value again, and refuses one that comes out differently. That
  keeps two spellings of a key, such as "7" and "007", from becoming one entry.
- `Tree.map` and `Tree.of` panic if two of a map's keys are written alike, as they can be if your own
  line for `Discrete` or `AsKey` loses something. `Tree.of` also panics if a `Discrete` leaf
  doesn't read back from its Scalar.

## Limits

- A tree so deep that it overflows the stack panics. Natively, 100,000 levels worked and a million
  didn't. `around` panics if its shape would have more than 2^56 leaves.
- Printing a tree, and building a refusal's path, take time that grows with the square of the depth.
  That's up to 0.2 s at 25,000 levels, and 5 s at 100,000.
- `at` goes through a record's fields one by one, so keep thousands of names in a map.
- `to` doesn't compile for a type that holds an array of size 0, such as `[F64; 0]`. `Tree.of` takes
  one, and `to` can read it back as a List.
- If a leaf type lacks its line for `Nested`, and has a part that doesn't convert, such as a float,
  the compiler's error names that part and the missing line, but calls the type T.
- `Tree.of` doesn't compile for other types of std, such as Char, Set and Duration, unless you wrap
  them in a type that has a line for `Nested`.
