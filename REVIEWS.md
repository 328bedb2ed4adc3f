# Reviews

## 2027-01-08, at 6f2ce3a

### Bug: `to` an array takes gigabytes if its first item is large

A grid has 4,096 cells, and all the particles start in the first one:

```stet
var cells = [List<F64>(); 4096]
cells[0] = List.filled(300_000, 1.0)
back = Tree<F64>.of(cells).to<[List<F64>; 4096]>()
```

That's 2.4 MB of leaves, so it should take milliseconds and a few MB, as it does when the particles
are in another cell, or when the same tree is read as a List. The answer is right, but it took 9 GiB:

| Leaves | In cell | Read as | Time of `to` | Peak memory |
|-|-|-|-|-|
| 100,000 | 1 | `[List<F64>; 4096]` | 0.8 ms | 13 MiB |
| 100,000 | 0 | `List<List<F64>>` | 0.6 ms | 13 MiB |
| 10,000 | 0 | `[List<F64>; 4096]` | 0.25 s | 314 MiB |
| 100,000 | 0 | `[List<F64>; 4096]` | 3.8 s | 3,131 MiB |
| 300,000 | 0 | `[List<F64>; 4096]` | 8.4 s | 9,388 MiB |

At that rate a million leaves need about 31 GiB, which I didn't run. README.md names no such limit.

### For the owner to decide

README.md or NOTES.md allows each of these, but they could hurt a user.

- **Overlapping patterns shorten a block without warning.** Over `[[1, 2], [3, 4]]`, choosing `$[0]`
  and `$[*][0]` in pattern order gives the sizes `[2, 1]`, where the ticket's words give `[2, 2]`. Code
  that pairs two blocks item by item gets the wrong leaves. This is the open question in NOTES.md.
- **A line for `Discrete` that loses something changes values without warning.** If `to_scalar`
  lowercases a name, `Tree<Name>.of` the names "Co" and "CO" has the leaves "co" and "co", and fixed
  values come back the same way. Such a line breaks the trait's rule. As keys of one map, they panic.
- **Thousands of patterns with `[*]` are slow, even if each ends at few places.** A sparse matrix is a
  list of 100,000 maps of 3 entries. Leaving out 2,000 columns, each as in `$[*][7]`, took 69 s.
  Leaving out the same leaves by their 5,999 paths took 0.17 s.
- **A misspelled name past an empty container or a `none` is accepted,** as in `$.moon[*].mas`, and
  **of two keys that print alike, both paths choose the first.** The owner has accepted both already.

### What I tried, and found right

- 20,000 generated trees with odd names and keys, and known answers. I chose their printed paths in a
  shuffled pattern order, and checked positions, paths, taking, putting back, settings, `at`,
  rebuilding and stacking.
- The same with every Unicode character as a key, a key of 20 MB, and integers at the ends of i128.
- Malformed patterns, empty keys, nested optionals, refined and Decimal leaves, skipped fields, two
  types of one name, and `where` rules that overflow or divide by zero.
- A million patterns on a million cells (8 s), 150,000 stacked trees, and 100,000 levels.
- README.md's first example in a separate project, and a release there with types of its own.
