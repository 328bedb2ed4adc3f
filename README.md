# leaves

A Stet package that takes nested lists, records and maps apart into one flat list of leaves and a
reusable shape, and rebuilds them from new leaves. It also stretches a shallow tree over a deep one,
swaps a tree's inner and outer levels, and chooses leaves or gives them settings by pattern.

Add it to your project with `stet add PATH/TO/leaves sim/leaves`, and then:

```stet
import sim/leaves { Tree }

data Body { position: List<F64>, mass: F64 }
data Tolerance { position: F64, mass: F64 }

fn main() {
  body = Tree<F64>.of(Body { position: [1.0, 2.0], mass: 3.0 })
  (values, shape) = body.flatten()
  Console.print("{values} {shape}")  // [1, 2, 3] (position: [*, *], mass: *)

  doubled = shape.rebuild(values.map(x => 2.0 * x))
  Console.print("{doubled.to<Body>()}")  // Body { position: [2, 4], mass: 6 }

  tolerance = Tree<F64>.of(Tolerance { position: 0.5, mass: 0.1 })
  Console.print("{tolerance.stretch_over(shape).leaves()}")  // [0.5, 0.5, 0.1]

  stacked = shape.stack([body, doubled])
  Console.print("{stacked}")  // (position: [[1, 2], [2, 4]], mass: [3, 6])
  Console.print("{shape.unstack(stacked) == [body, doubled]}")  // true

  shape.check(tolerance) catch mismatch {
    Console.print("{mismatch}")  // at $.position: expected a list of 2, but found a leaf
  }
}
```

demo/main.stet is a slightly larger program.

## Calls

| Call | What it does |
|-|-|
| `Tree<T>.of(value)`, `tree.to<V>()` | Convert your own value to a tree whose leaves are its `T`s, and back. |
| `Tree.leaf`, `.list`, `.list_of_leaves`, `.record`, `.map` | Build a tree by hand, with leaves of any type that can be copied. |
| `tree.flatten()`, `.leaves()`, `.shape()` | Take it apart. |
| `shape.rebuild(leaves)` | Put it together again. The new leaves may be of another type. |
| `shape.check(tree)`, `.check_shape(other)` | Fail unless a tree, or another shape, matches this one. |
| `tree.stretch_over(shape)` | Repeat each leaf over the branch that the shape has at its path. |
| `shape.stack(trees)`, `shape.unstack(tree)` | Turn trees of this shape into one tree of lists, and back. |
| `tree.transpose(outer, inner)` | Swap any two levels, as from a map of records to a record of maps. |
| `shape.select(chosen, left_out, order)` | Make a `Selection` of leaves from patterns. `left_out` and `order` are optional. |
| `selection.count()`, `.paths()`, `.positions` | Count its leaves, name them, or find them in the full flat list. |
| `selection.block_sizes` | See how many leaves each chosen pattern has, in pattern order. |
| `selection.take_from(tree)`, `.put_into(tree, values)` | Get its leaves as a flat list, or a tree with others in their places. |
| `shape.with_settings(default, settings)` | Make a tree from a default and a list of `(pattern, setting)`. |
| `Shape.list(n)`, `outer.around(inner)` | Make a shape without a tree. |
| `shape.leaf_count`, `shape.paths()` | Count the leaves, and name each by its path. |
| `tree.at(path)`, `.node()`, `.children()`, `.leaf_value()` | Look inside a tree. |

Leaves come in the order of a list's items, a record's fields and a map's sorted keys. A tree that
doesn't fit fails with a `Mismatch`, which has the `path`, what was `expected` and what was `found`.
`rebuild` fails with `WrongLeafCount`. A shape with no leaves can't show how many trees were stacked,
so there `unstack` fails with `UnknownCount` unless you pass it a `count`.

## Patterns

Say that your solver moves every body's position, but not its mass. Make a selection once, and use
it to split and merge those numbers at each step. This is from demo/solver.stet, where `world` is the
tree of two bodies:

```stet
shape = world.shape()

moving = shape.select(["$.bodies"], left_out: ["$.bodies[*].mass"])
Console.print("{moving.take_from(world)}")  // [1, 2, 4, 5]

strides = shape.with_settings(0.5, [("$.bodies[*].position[1]", Tree.leaf(10.0))])
solved = solve(moving.take_from(world), moving.take_from(strides))
moved = moving.put_into(world, solved).to<World>()
Console.print("{moved.bodies[1]}")  // Body { id: 2, position: [4.5, 15], mass: 6 }

_ = shape.select(["$.bodies"], left_out: ["$.bodies[*].mas"]) catch refusal {
  Console.print("{refusal}")  // at $.bodies[0]: expected the step .mas of $.bodies[*].mas, but …
}
```

A pattern is written exactly as a path prints, as in `$.gases["argon"]` or `$[(row: 1, col: 2)].k`,
and any step may be `[*]`, for every child of a list, record, map or case.

- A place where a step can't be taken is dropped, so `$[*].k` finds the springs among the rods. If
  that drops every place, the call fails with a `Mismatch` at the first. Once an empty container
  leaves no places, the rest is accepted, so a misspelled name goes unnoticed there.
- A step that names several keys of one map fails with a `Mismatch` at the first such map, even if
  it's fine at other places. Keys can only print alike if your own line for `AsKey` removes, repeats
  or reorders the Scalars that a record wrote. `[*]` still reaches them all.
- Text that isn't a pattern fails with `NotAPattern`. Of several refusals you get the earliest
  pattern's or setting's, with chosen patterns before left-out ones.
- A selection has each leaf that's at or under a chosen place, and not at or under a left-out one,
  once. They're in leaf order unless you ask for pattern order. It serves any tree of its shape, with
  any type of leaf. Another shape fails with a `Mismatch`, even outside the selection, and after that
  `put_into` fails with `WrongLeafCount` for too few or too many values.
- A setting is a tree that's stretched over each place that its pattern reaches. Where settings
  overlap the later wins, but each must fit all of its places, or the call fails with a `Mismatch`.

### Pattern order

Say that your integrator wants all the positions first, and then all the velocities. Ask for
`order: :by_pattern`, in place of the default `:by_leaf`. This is from demo/integrator.stet:

```stet
state = shape.select(["$.bodies[*].position", "$.bodies[*].velocity"], order: :by_pattern)
values = state.take_from(world)
Console.print("{values} {state.block_sizes}")  // [1, 2, 6, 7, 3, 4, 8, 9] [4, 4]

velocities_start = state.block_sizes[0]
Console.print("{state.paths()[velocities_start]}")  // $.bodies[0].velocity[0]

next = integrate(values[..velocities_start], values[velocities_start..])
moved = state.put_into(world, next).to<World>()
Console.print("{moved.bodies[1]}")  // Body { position: [10, 11.5], velocity: [8, 9], mass: 10 }
```

- The selection has a block for each chosen pattern, in the order that you listed them. A block has
  the leaves that are at or under its pattern's places and aren't left out, in leaf order. It may be
  empty.
- A leaf that several chosen patterns reach is only in the first one's block, so that putting back
  never has two values for it. So `["$.bodies[*].position", "$"]` is the positions, and then the rest.
- `positions`, `paths()`, `take_from` and `put_into` all go through the blocks one after another.
- `block_sizes` adds up to `count()`. A selection in leaf order has just one block.

## Your own types

`Tree.of` goes through Lists, arrays, tuples, Maps, `data` records, variants, optionals, refined
types, Boxes and Trees, with nothing to declare. A map's keys may be integers, texts, Bools, plain
cases, or tuples and records of those. `to` checks your types' `where` rules.

- Integers, texts and Bools that aren't of the leaf type are kept in the shape, as is the case that a
  variant is in. So names and ids survive a rebuild, and trees that differ in them don't match.
- **Integers of another type than the leaf's give no leaves, with no warning.** `Tree<F64>.of([1, 2])`
  and `Tree<i32>.of([1, 2])` have none, since those are Ints. Nor has `Tree<Int>.of` a `List<i32>`.
- The names of a case's values and of a key's fields count, as a record's do. `spring(k, rest)`
  doesn't fit `spring(rest, k)`, and a key `{ row, col }` fits neither `{ col, row }` nor a tuple.
  Paths use those names, as in `$[(row: 1, col: 2)].rest`.
- A float is never kept in the shape, so `Tree<Int>.of` a value that holds one doesn't compile.
- For a record with private fields, write `pub Body is Nested<F64> { may read, build }`.
- To make a type of your own the leaf, give it lines for `Leaf` and `Nested`, as `Complex` has in
  tests/nested.tests. With only the first, `Tree.of` and `to` don't compile for it.
- A line for `Discrete` lets your type be a leaf, a fixed value or a key, as a text can. If one of its
  values doesn't read back `==` to itself, making a tree or a `MapKey` of it stops the program, with
  a message such as `Name.from_scalar for Discrete: require not scalar.marks_lossy_value()`. A leaf that
  you rebuilt or put in by hand is checked by `to`. Limits, below, says which types aren't checked.
- A function that's generic in the leaf type, and names an array to convert, needs
  `T: Leaf + Weighed`. Every type meets that.

## What's proved

For every tree and shape:

- Taking a tree apart and rebuilding it gives the very same tree, empty containers and NaNs included.
  (A tree that holds a NaN still isn't `==` to anything, even itself.)
- `rebuild` fails exactly when the number of leaves is wrong, and reports both numbers. Otherwise its
  tree has that shape, and those leaves in order.
- A tree that's built by hand holds what you gave it. `Tree.record` fails exactly when a field's name
  is repeated.
- Every map in a tree has its keys in ascending order. `Tree.map` gives the same tree for maps with
  the same entries, however those were inserted, and whatever the type of their keys.
- `check`, `check_shape`, `stretch_over`, `transpose`, `stack` and `unstack` fail with a `Mismatch`
  for exactly the trees that don't fit. It has the first path in leaf order where they disagree, and
  what was expected and found there.
- A stretched tree has the shape that was asked for, and each leaf has the setting that's above it.
- `transpose`, `stack` and `unstack` swap the two levels and put each leaf in its swapped place.
  Transposing back gives the tree that you started with.
- `unstack` returns the trees that were stacked. It asks for their count only if the shape has no
  leaves.
- A map that `to` returns has as many entries as its tree, whatever the type of its keys.
- A selection never has a position twice, and its blocks' sizes add up to the number of positions.
- `take_from` gives the leaves at a selection's positions, in that order, and `put_into` changes
  those leaves, in the same order, and nothing else. Taking again gives the values that were put, and
  putting back what was taken gives the very same tree.
- `take_from` and `put_into` fail with the first `Mismatch` for exactly the trees of another shape.
  Otherwise `put_into` fails exactly when the number of values is wrong, and reports both numbers.

Reading a pattern, finding the places that it reaches and deciding whether to refuse it are only
tested. If those are right, then these are proved:

- If `select` succeeds, its selection has each leaf that's chosen and not left out, and no others.
  Unless you ask for pattern order, they're one block, in leaf order.
- In pattern order there's a block for each chosen pattern. Each selected leaf is in the block of the
  first pattern that reaches it, and each block is in leaf order.
- `with_settings` fails exactly when a pattern is refused, or a setting doesn't fit one of its places.
  Otherwise its tree has the shape, and each leaf has its value from the last setting that reaches
  it, or else the default.

`Tree.of` and `to` are put together anew for each type. So these are proved for every value of the
sample types in proved.stet, and not for your own types:

- A Bool, a text or an integer of any width comes back unchanged, whether it's a leaf, a key or a
  fixed value (one that's kept in the shape). Such keys are ordered as their values are.
- A record that's used as a key comes back unchanged. Tuple and record keys are ordered part by part.
- A key `{ row, col }` reads as another record with those fields. It never equals, or reads as, a
  `{ col, row }` or a pair of Ints.
- `to` reads `spring(k, rest)` as another type's `spring(k, rest)`, and refuses it as
  `spring(rest, k)` or as a spring whose values have no names.
- `to` undoes `Tree.of` for an F32, a List, an array and a Map, and for a record that holds a text, an
  array, a refined type, a record with a `where`, an optional and a variant.
- For one record with a `where`, `to` never panics, and accepts exactly the trees that have its
  fields and keep its rule. For one map of lists of records, it never panics either.
- `Tree.of` ignores the order in which keys were inserted, at both levels of a map of maps.

Where the proofs stop:

- They don't rule out a panic, apart from those two uses of `to`, and say nothing of time or memory.
- Calls that take any type of leaf are proved for a sample type. That's mostly F64, but an integer
  for `stretch_over`, `with_settings`, `Tree.record` and `list_of_leaves`.

These are only tested, mostly on generated values or against the plain model in tests/model.tests:

- Converting other types, such as tuples, recursive types, Boxes and leaves of your own type.
- That `Tree.of` ignores the order of insertion in other maps, such as those inside lists.
- That `Tree.of` keeps your items and fields in their order, and under their own names. The proofs
  mostly say just that `to` undoes it.
- Which trees `to` refuses for other types, and the paths in all of its refusals.
- That other keys and cases keep their names in a tree, including keys with your own lines.
- That a path, even in a `Mismatch`, calls a case's value by the right name.
- That a leaf's printed path, used as a pattern, chooses that leaf and no other, and is refused only
  where keys on the way print alike.
- That `select` accepts every good pattern.
- Which refusal `select` and `with_settings` report, and that pattern order doesn't change it.
- A selection's `count` and `paths`, and that its paths are in the order of its positions.
- That a leaf type without its line for `Nested` doesn't compile.
- `paths`, `at`, printing, and the order of keys that are plain cases.
- That a small tree is refused without first taking memory for a huge shape or count.
- That `to` takes memory for a large item about once, wherever it is, as `unstack` and `transpose` do
  for a branch with no leaves.
- That arrays don't limit the depth of a record that holds itself in a Box, a Frozen or a List.
- That the check of a `Discrete` value stops the program, and compares as `==` does.

These are checked at run time:

- `to` tests your types' `where` rules on every call.
- `to` writes each key and fixed value again, and refuses one that comes out differently. That
  keeps two spellings of a key, such as "7" and "007", from becoming one entry.
- `Tree.map` and `Tree.of` panic if two of a map's keys are written alike, as they can be if your own
  line for `Discrete` or `AsKey` loses something.
- Each value of your own `Discrete` types is read back and compared as it's written, within the
  limits below. Whatever its type, `Tree.of` panics if `from_scalar` returns none for a leaf's Scalar.

## Limits

- A tree so deep that it overflows the stack panics. Natively, 100,000 levels worked and a million
  didn't. `around` panics if its shape would have more than 2^56 leaves.
- Large arrays don't limit the depth of a record that holds itself in a `Box<State>`, a
  `Frozen<State>` or a `List<State>`. `to` read 1,000 states of 512 by 512, 100 patches of 1,024 by
  1,024, and 130,000 states of 16 by 16. In the types below, each level keeps its arrays on the stack,
  and `to` ends with `stopped: Depth` past these depths, as measured natively for grids of 512 by 512.
  A grid that's a List avoids that too.

  | The type | Most levels | The way round it |
  |-|-|-|
  | `type Chain = end \| link(Grid, Chain)` | 27 | `link(Box<Grid>, Chain)` |
  | `next: Box<State?>` | 30 | `Box<State>?` |
  | `next: Map<Int, State>` | 14 | `Map<Int, Box<State>>` |
  | `next: Box<[State; 1]>?` | 15 | `[Box<State>?; 1]` |

- A `Discrete` type with no equality, such as one that holds a Path, isn't checked. If it loses
  something, your values change without warning. **Nor is a record with private fields checked,** or a
  type that holds one, unless that record has its own `equals` or says `pub Name is Comparable`. A
  plain `Name is Equal` isn't enough. A type that holds another package's such record, as a date is,
  or a stored function, needs that line itself.
- `to` starts an array as copies of a light item, which it finds by weighing the items' trees. It
  can't see a leaf's private fields, so if those can be large, write
  `pub Spectrum is Weighed { may read }`. Nor can it tell if your own `from_tree` or `from_scalar` makes
  a large value from a small tree.
- Fixed values cost far more than leaves, and cost again in each shape and each rebuilt tree. For
  100,000 integers, every `flatten` or `rebuild` takes about 5 ms and 6 MiB. Stretching, settings and
  `put_into` make them again too. The trees from one `unstack` or `transpose` share them, but `stack`
  still goes through each tree's, which took 2.5 s for 1,000 such trees.
- Printing a tree, and building a refusal's path, take time that grows with the square of the depth.
  That's up to 0.2 s at 25,000 levels, and 5 s at 100,000.
- `at` and patterns go through a record's fields one by one, so keep thousands of names in a map.
- Making a selection or giving settings visits the whole shape once, and each pattern visits the
  places that it reaches. Selecting from a million leaves takes about 0.1 s, even with 10,000
  patterns that each name one cell. Pattern order does all that twice, and takes about 0.25 s.
- So thousands of patterns with `[*]` are slow, where exact paths are quick. In a list of 100,000 maps
  of 3 entries, leaving out 2,000 columns as in `$[*][7]` took about 70 s. Leaving out those leaves
  by their 6,000 paths took under 0.2 s.
- `take_from` and `put_into` cost a `check` on top of taking apart or rebuilding, in either order. If
  a map wasn't rebuilt from the selection's own shape, that compares its keys, in about 15 ms for
  250,000.
- `to` doesn't compile for a type that holds an array of size 0, such as `[F64; 0]`. `Tree.of` takes
  one, and `to` can read it back as a List.
- If a leaf type lacks its line for `Nested`, and has a part that doesn't convert, such as a float,
  the compiler's error names that part and the missing line, but calls the type T.
- `Tree.of` doesn't compile for other types of std, such as Char, Set and Duration, unless you wrap
  them in a type that has a line for `Nested`.
