# leaves

Simulation code often keeps its numbers in nested lists, records and maps, while the routines that it
calls want one flat list. This Stet package takes such a value apart into its numbers, called
*leaves*, and a reusable *shape*, and rebuilds it from new leaves. It also stretches one setting over
a whole branch, turns a list of trees into a tree of lists, and chooses leaves by pattern.

## A first example

Add the package to your project with `stet add PATH/TO/leaves sim/leaves`, and run this program:

```stet
import sim/leaves { Tree }

data Body { name: Text, position: List<F64>, mass: F64 }

fn main() {
  probe = Body { name: "probe", position: [1.0, 2.0], mass: 3.0 }
  (values, shape) = Tree<F64>.of(probe).flatten()
  Console.print("{values}")  // [1, 2, 3]
  Console.print("{shape}")   // (name: fixed "probe", position: [*, *], mass: *)

  doubled = shape.rebuild(values.map(x => 2.0 * x))
  Console.print("{doubled.to<Body>()}")  // Body { name: "probe", position: [2, 4], mass: 6 }

  // One setting covers a whole branch, which here is the whole tree.
  Console.print("{Tree.leaf(0.5).stretch_over(shape).leaves()}")  // [0.5, 0.5, 0.5]

  // A list of trees becomes a tree of lists, and then a list again.
  stacked = shape.stack([Tree<F64>.of(probe), doubled])
  Console.print("{stacked}")  // (name: fixed "probe", position: [[1, 2], [2, 4]], mass: [3, 6])
  Console.print("{shape.unstack(stacked)[1] == doubled}")  // true

  shape.check(Tree<F64>.of(Body { ..probe, position: [1.0] })) catch mismatch {
    Console.print("{mismatch}")  // at $.position: expected a list of 2, but found a list of 1
  }
}
```

`Tree.of` goes through Lists, arrays, tuples, Maps, `data` records, variants, optionals, refined
types, Boxes and Trees, with nothing to declare. A map's keys may be integers, texts, Bools, plain
cases, or tuples and records of those. Leaves come in the order of a list's items, a record's fields
and a map's sorted keys. Integers, texts and Bools that aren't of the leaf type stay in the shape as
*fixed values*, so names and ids survive a rebuild.

## The limits that most programs meet

- **Integers of another type than the leaf's give no leaves, with no warning.** `Tree<F64>.of([1, 2])`
  and `Tree<i32>.of([1, 2])` have none, since those are Ints. Nor has `Tree<Int>.of` a `List<i32>`.
- A float is never a fixed value, so `Tree<Int>.of` a value that holds one doesn't compile.
- Trees don't match if they differ in a fixed value, in a variant's case, or in the names or order of
  fields. That goes for cases and keys too: `spring(k, rest)` doesn't fit `spring(rest, k)`, and a key
  `{ row, col }` fits neither `{ col, row }` nor a tuple.
- A record with private fields needs the line `pub Body is Nested<F64> { may read, build }`.
- `Tree.of` doesn't compile for other types of std, such as Char, Set and Duration, unless you wrap
  them in a type that has a line for `Nested`.
- Fixed values cost far more than leaves, and cost again in each shape and each rebuilt tree.

## Calls

| Call | What it does |
|-|-|
| `Tree<T>.of(value)`, `tree.to<V>()` | Convert your own value to a tree whose leaves are its `T`s, and back. |
| `Tree.leaf`, `.list`, `.list_of_leaves`, `.record`, `.map` | Build a tree by hand, with leaves of any type that can be copied. |
| `tree.flatten()`, `.leaves()`, `.shape()` | Take it apart. |
| `shape.rebuild(leaves)` | Put it together again. The new leaves may be of another type. |
| `shape.check(tree)`, `.check_shape(other)` | Fail unless a tree, or another shape, matches this one. |
| `tree.stretch_over(shape)` | Repeat each leaf over the branch that the shape has at its path. |
| `shape.stack(trees)`, `shape.unstack(tree)` | Turn trees of this shape into one tree of lists, and back. |
| `tree.transpose(outer, inner)` | Swap any two levels, as from a map of records to a record of maps. |
| `shape.select(chosen, left_out, order)` | Make a `Selection` of leaves from patterns. `left_out` and `order` are optional. |
| `selection.count()`, `.paths()`, `.positions` | Count its leaves, name them, or find them in the full flat list. |
| `selection.take_from(tree)`, `.put_into(tree, values)` | Get its leaves as a flat list, or a tree with others in their places. |
| `shape.with_settings(default, settings)` | Make a tree from a default and a list of `(pattern, setting)`. |
| `Shape.list(n)`, `outer.around(inner)` | Make a shape without a tree. |
| `shape.leaf_count`, `shape.paths()` | Count the leaves, and name each by its path. |
| `tree.at(path)`, `.node()`, `.children()`, `.leaf_value()` | Look inside a tree. |

A tree that doesn't fit fails with a `Mismatch`, which has the `path`, what was `expected` and what
was `found`. `rebuild` fails with `WrongLeafCount`. A shape with no leaves can't show how many trees
were stacked, so there `unstack` fails with `UnknownCount` unless you pass it a `count`.

## Patterns

Say that your solver moves every body's position, but not its mass. Make a selection once, and use
it to split and merge those numbers at each step. This is from demo/solver.stet, where `world` is the
tree of two bodies:

```stet
shape = world.shape()

moving = shape.select(["$.bodies"], left_out: ["$.bodies[*].mass"])
Console.print("{moving.take_from(world)}")  // [1, 2, 4, 5]

strides = shape.with_settings(0.5, [("$.bodies[*].position[1]", Tree.leaf(10.0))])
solved = solve(moving.take_from(world), moving.take_from(strides))
moved = moving.put_into(world, solved).to<World>()
Console.print("{moved.bodies[1]}")  // Body { id: 2, position: [4.5, 15], mass: 6 }
```

A pattern is spelled exactly as a path prints, as in `$.gases["argon"]` or `$[(row: 1, col: 2)].k`,
and any step may be `[*]`, for every child of a list, record, map or case. Paths call a case's values
and a key's fields by their names.

- A selection has each leaf that's at or under a chosen place, and not at or under a left-out one,
  once. It serves any tree of its shape, with any type of leaf.
- Its leaves are in one block, in leaf order. With `order: :by_pattern`, each chosen pattern has its
  own block instead, in the order that you listed them. Each block is in leaf order, and may be empty.
  `positions`, `paths()`, `take_from` and `put_into` all go through the blocks one after another, and
  `block_sizes` has their sizes. demo/integrator.stet uses this to put positions before velocities.
- A leaf that several chosen patterns reach is only in the first one's block, so that putting back
  never has two values for it. So `["$.bodies[*].position", "$"]` is the positions, and then the rest.
- A setting is a tree that's stretched over each place that its pattern reaches. Where settings
  overlap the later wins, but each must fit all of its places, or the call fails with a `Mismatch`.
- A place where a step can't be taken is dropped, so `$[*].k` finds the springs among the rods. If
  that drops every place, the call fails with a `Mismatch` at the first. Once an empty container
  leaves no places, the rest is accepted, **so a misspelled name goes unnoticed there.**
- Text that isn't a pattern fails with `NotAPattern`. Of several refusals you get the earliest
  pattern's or setting's, with chosen patterns before left-out ones.
- A tree of another shape fails with a `Mismatch`, even if it differs only outside the selection.
  After that, `put_into` fails with `WrongLeafCount` for too few or too many values.

## Leaves and keys of your own types

To make your own type the leaf, give it lines for `Leaf` and `Nested`, as `Complex` has in
tests/nested.tests. With only the first, `Tree.of` and `to` don't compile for any type that can hold
it, and the error names the missing line.

A line for `Discrete` lets your type be a leaf, a fixed value or a key, as a text can. Its values go
through [the read-back check](#the-read-back-check). A line for `AsKey` lets it be just a key.

## What's proved

These are proved for every tree and shape:

- **Rebuilding.** Taking a tree apart and rebuilding it gives the very same tree, even with empty
  containers or NaNs (though a tree with a NaN isn't `==` to itself). `rebuild` fails exactly when the
  number of leaves is wrong. Otherwise its tree has that shape, and those leaves in order.
- **Building.** A tree that's built by hand holds what you gave it, and `Tree.record` fails exactly
  when a name is repeated. A map's keys are in ascending order, and `Tree.map` ignores the order in
  which they were inserted. A map that `to` returns has as many entries as its tree.
- **Refusing.** `check`, `check_shape`, `stretch_over`, `transpose`, `stack`, `unstack`, `take_from`
  and `put_into` fail with a `Mismatch` for exactly the trees that don't fit. It has the first path in
  leaf order where they disagree, and what was expected and found there.
- **Stretching.** The tree has the shape that was asked for, and each leaf has the setting above it.
- **Swapping levels.** `transpose`, `stack` and `unstack` put each leaf in its swapped place.
  Transposing back or unstacking gives what you started with.
- **Taking and putting.** A selection never has a position twice. `take_from` gives the leaves at its
  positions, in order, and `put_into` changes just those, or refuses the wrong number of values.
  Taking again gives the values that were put, and putting back what was taken gives the same tree.

Reading a pattern, finding its places and deciding whether to refuse it are only tested. If those
are right, then it's proved that `select` gives exactly the leaves and the blocks that are described
above. It's also proved that `with_settings` gives each leaf the last setting that reaches it, or
else the default, and fails exactly when a pattern is refused or a setting doesn't fit.

`Tree.of` and `to` are put together anew for each type. So these are proved for every value of the
sample types in proved.stet, and not for your own types:

- A Bool, a text or an integer comes back unchanged from being a leaf, a key or a fixed value, and a
  record does from being a key. Such keys are ordered by their values, part by part.
- A key `{ row, col }` and a case `spring(k, rest)` read as other types with those names, and never
  with the names swapped or missing.
- `to` undoes `Tree.of` for an F32, a List, an array, a Map and a record with many kinds of field.
- For one record with a `where`, `to` never panics, and accepts exactly the trees that have its
  fields and keep its rule. For one map of lists of records, it never panics either.
- `Tree.of` ignores the order in which keys were inserted, at both levels of a map of maps.

The proofs don't rule out a panic, apart from those two uses of `to`, and say nothing of time or
memory. Calls that take any type of leaf are proved for a sample type. That's mostly F64, but an
integer for `stretch_over`, `with_settings`, `Tree.record` and `list_of_leaves`.

## What's only tested

Most of these tests use generated values, or compare the package with a slow, plain model.

- **Converting.** Tests cover other types, such as tuples, recursive types, Boxes and your own leaves,
  and which trees `to` refuses for them. They check the paths in all of its refusals, and that
  `Tree.of` keeps items, fields, cases and keys in order and under their own names, even with your own
  lines. The proofs mostly say just that `to` undoes it. Tests also check that it ignores the order of
  insertion in other maps, and that a leaf type without its line for `Nested` doesn't compile.
- **Paths.** Tests cover `paths`, `at`, printing and the order of keys that are plain cases. They
  check that a path, even in a `Mismatch`, calls a case's value by the right name.
- **Patterns.** Tests check that `select` accepts every good pattern, and that a leaf's printed path
  chooses just that leaf, or is refused only where keys on the way print alike. They cover which
  refusal `select` and `with_settings` report, in either order, and a selection's `count` and `paths`,
  which must follow its positions.
- **Memory.** Tests check that a small tree is refused without taking memory for a huge shape or
  count, that `to` pays for a large item about once, and that `unstack` and `transpose` do so for a
  branch with no leaves. They check that arrays don't limit the [depth](#depth) of most records.
- **The read-back check.** Tests show that it stops the program, and compares as `==` does.

Besides the read-back check, three rules are checked on every call. `to` tests your types' `where`
rules. It also writes each key and fixed value again, and refuses one that comes out differently, so
two spellings such as "7" and "007" can't become one entry. And `Tree.map` and `Tree.of` panic if two
of a map's keys are written alike, as they can be if your line for `Discrete` or `AsKey` loses
something.

## Other limits

### Time and memory

- For 100,000 fixed integers, every `flatten` or `rebuild` takes about 5 ms and 6 MiB. Stretching,
  settings and `put_into` make them again too. The trees from one `unstack` or `transpose` share them,
  but `stack` still goes through each tree's, which took 2.5 s for 1,000 such trees.
- `at` and patterns go through a record's fields one by one, so keep thousands of names in a map.
- Making a selection or giving settings visits the whole shape once, and each pattern visits the
  places that it reaches. Selecting from a million leaves takes about 0.1 s, even with 10,000
  patterns that each name one cell. Pattern order does all that twice, and takes about 0.25 s.
- So thousands of patterns with `[*]` are slow, where exact paths are quick. In a list of 100,000 maps
  of 3 entries, leaving out 2,000 columns as in `$[*][7]` took about 70 s. Leaving out those leaves
  by their 6,000 paths took under 0.2 s.
- `take_from` and `put_into` cost a `check` on top of taking apart or rebuilding, in either order. If
  a map wasn't rebuilt from the selection's own shape, that compares its keys, in about 15 ms for
  250,000.

### Depth

- A tree so deep that it overflows the stack panics. Natively, 100,000 levels worked and a million
  didn't.
- Building a refusal's path takes time that grows with the square of the depth. It took 0.4 s at
  25,000 levels, and 11 s at 100,000. Printing a tree grows in the same way, but took only 0.04 s
  and 0.7 s.
- Large arrays don't limit the depth of a record that holds itself in a `Box<State>`, a
  `Frozen<State>` or a `List<State>`. `to` read 1,000 states of 512 by 512, 100 patches of 1,024 by
  1,024, and 130,000 states of 16 by 16. In the types below, each level keeps its arrays on the stack,
  and `to` ends with `stopped: Depth` past these depths, as measured natively for grids of 512 by 512.
  A grid that's a List avoids that too.

  | The type | Most levels | The way round it |
  |-|-|-|
  | `type Chain = end \| link(Grid, Chain)` | 27 | `link(Box<Grid>, Chain)` |
  | `next: Box<State?>` | 30 | `Box<State>?` |
  | `next: Map<Int, State>` | 14 | `Map<Int, Box<State>>` |
  | `next: Box<[State; 1]>?` | 15 | `[Box<State>?; 1]` |

### The read-back check

Each value of your own `Discrete` types is read back as you make a tree or a `MapKey` of it. If it
doesn't come back `==` to itself, the program stops with a message such as
`Name.from_scalar for Discrete: require not scalar.marks_lossy_value()`. A leaf that you rebuilt or
put in by hand is checked by `to`. The types below aren't checked, so if one loses something, your
values change without warning.

- **A record with private fields isn't checked,** and nor is a type that holds one, unless that
  record has its own `equals` or says `pub Name is Comparable`. A plain `Name is Equal` isn't
  enough. A type that holds another package's such record, as a date is, or a stored function, needs
  that line itself.
- A type with no equality, such as one that holds a Path, is never checked.

Whatever the type, `Tree.of` panics if `from_scalar` returns none for a leaf's Scalar.

### Large items in arrays

`to` starts an array as copies of a light item, which it finds by weighing the items' trees. If it
takes a large item for a light one, it pays for that item many times over. It can't see a leaf's
private fields, so if those can be large, write `pub Spectrum is Weighed { may read }`. Nor can it
tell if your own `from_tree` or `from_scalar` makes a large value from a small tree.

### Rare types and shapes

- A function that's generic in the leaf type, and names an array to convert, needs
  `T: Leaf + Weighed`. Every type meets that.
- `to` doesn't compile for a type that holds an array of size 0, such as `[F64; 0]`. `Tree.of` takes
  one, and `to` can read it back as a List.
- If a leaf type lacks its line for `Nested`, and has a part that doesn't convert, such as a float,
  the compiler's error names that part and the missing line, but calls the type T.
- Keys can print alike only if your own line for `AsKey` removes, repeats or reorders the Scalars that
  a record wrote. A pattern's step that names several such keys fails with a `Mismatch` at the first
  such map, even if it's fine at other places. `[*]` still reaches them all.
- `around` panics if its shape would have more than 2^56 leaves.

## Working on the package

`stet test` runs the tests, most of which are in tests/. With `--scripts` it also runs the programs
in test/, which check time, memory and what mustn't build. AGENTS.md says what goes where.
`stet prove` proves the claims, which are on the functions themselves, in laws.stet and in
proved.stet.
