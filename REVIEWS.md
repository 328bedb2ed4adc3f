# Reviews

## 2027-01-08, at 6f2ce3a

### Bug: `to` an array takes gigabytes if its first item is large

A grid has 4,096 cells, and all the particles start in the first one:

```stet
var cells = [List<F64>(); 4096]
cells[0] = List.filled(300_000, 1.0)
back = Tree<F64>.of(cells).to<[List<F64>; 4096]>()
```

That's 2.4 MB of leaves, so it should take milliseconds and a few MB, as it does when the particles
are in another cell, or when the same tree is read as a List. The answer is right, but it took 9 GiB:

| Leaves | In cell | Read as | Time of `to` | Peak memory |
|-|-|-|-|-|
| 100,000 | 1 | `[List<F64>; 4096]` | 0.8 ms | 13 MiB |
| 100,000 | 0 | `List<List<F64>>` | 0.6 ms | 13 MiB |
| 10,000 | 0 | `[List<F64>; 4096]` | 0.25 s | 314 MiB |
| 100,000 | 0 | `[List<F64>; 4096]` | 3.8 s | 3,131 MiB |
| 300,000 | 0 | `[List<F64>; 4096]` | 8.4 s | 9,388 MiB |

At that rate a million leaves need about 31 GiB, which I didn't run. README.md names no such limit.

### For the owner to decide

README.md or NOTES.md allows each of these, but they could hurt a user.

- **Overlapping patterns shorten a block without warning.** Over `[[1, 2], [3, 4]]`, choosing `$[0]`
  and `$[*][0]` in pattern order gives the sizes `[2, 1]`, where the ticket's words give `[2, 2]`. Code
  that pairs two blocks item by item gets the wrong leaves. This is the open question in NOTES.md.
- **A line for `Discrete` that loses something changes values without warning.** If `to_scalar`
  lowercases a name, `Tree<Name>.of` the names "Co" and "CO" has the leaves "co" and "co", and fixed
  values come back the same way. Such a line breaks the trait's rule. As keys of one map, they panic.
- **Thousands of patterns with `[*]` are slow, even if each ends at few places.** A sparse matrix is a
  list of 100,000 maps of 3 entries. Leaving out 2,000 columns, each as in `$[*][7]`, took 69 s.
  Leaving out the same leaves by their 5,999 paths took 0.17 s.
- **A misspelled name past an empty container or a `none` is accepted,** as in `$.moon[*].mas`, and
  **of two keys that print alike, both paths choose the first.** The owner has accepted both already.

### What I tried, and found right

- 20,000 generated trees with odd names and keys, and known answers. I chose their printed paths in a
  shuffled pattern order, and checked positions, paths, taking, putting back, settings, `at`,
  rebuilding and stacking.
- The same with every Unicode character as a key, a key of 20 MB, and integers at the ends of i128.
- Malformed patterns, empty keys, nested optionals, refined and Decimal leaves, skipped fields, two
  types of one name, and `where` rules that overflow or divide by zero.
- A million patterns on a million cells (8 s), 150,000 stacked trees, and 100,000 levels.
- README.md's first example in a separate project, and a release there with types of its own.

## 2027-01-08, a second review, at 8384be5

The code hasn't changed since the review above, so its bug is still open.

### Bug: `to` panics a few levels deep if a recursive type holds a large array

A simulation's state has a grid and the state before it, and there are 32 of them:

```stet
data State { grid: [[F64; 512]; 512], previous: Box<State>? }

var state = Box.of(State { grid: [[1.0; 512]; 512], previous: none })
for _ in 1..32 { state = Box.of(State { grid: [[1.0; 512]; 512], previous: state }) }
back = Tree<F64>.of(state).to<Box<State>>()
```

`back` should equal `state`, by rule 1. But `to` stops the program with `stopped: Depth` and exit code
101. README.md warns of deep trees, but says that 100,000 levels worked, and this tree has under 100.
Copying and comparing the value, `Tree.of`, `flatten` and `rebuild` all work on it. So does `to`, on 40
such states, if the grid is a `List<List<F64>>`.

| Grid | Nested through | Most that `to` reads | It panics at |
|-|-|-|-|
| 1024 by 1024 | `finer: List<Patch>` | 5 patches | 6 |
| 512 by 512 | `previous: Box<State>?` | 31 states | 32 |
| 256 by 256 | the same | 127 | 128 |
| 64 by 64 | the same | 2,018 | 2,019 |

### For the owner to decide

README.md allows each of these, but they could hurt a user.

- **Fixed values are costly, and cost again in each tree that's rebuilt.** Take a run with a mesh of
  100,000 Ints and two F64 leaves. Each `rebuild` of those two leaves took 3 ms. Unstacking 1,000 runs,
  from under 1 MB of data, took 7 s and 6 GiB. Flattening a mask of 10 million Bools beside one F64 took
  1.9 GiB. README.md's limits don't mention this.
- **Integers of another type give no leaves, without warning.** `Tree<F64>.of([1, 2, 3])` and
  `Tree<i32>.of([1, 2, 3])` both have no leaves, since the literals are Ints and so are kept in the
  shape. `Tree<Int>.of` passes over a `List<i32>` in the same way.

### What I tried, and found right

- Five kinds of recursive type without arrays, 100,000 deep, through `Tree.of` and `to`.
- One array of 2048 by 2048, and one of 1024 by 1024 in tasks and in parallel loops. `to` one of 4096
  by 4096 doesn't build, and the compiler says why.
- One shape and one selection shared by 200,000 parallel passes, each of which put back, took, stacked,
  converted and was refused twice. Every answer was right, and memory stayed at 13 MiB.
- Maps of 200,000 keys that might hash or sort badly, such as multiples of 2^64 and texts that share
  1,000 bytes. Each conversion and refusal took under 0.6 s.
- A record of 300 fields, variants of 300 cases, refined variants and lists, and generic `Discrete`
  leaf types that differ only in their arguments.
- Forging or editing a `Branch` from outside, and `Tree.of` a Decimal, a Moment, a Deque, a Shape or a
  tree of another leaf type. None of those builds.
- I tried only native builds, and not JavaScript or Wasm.
