# Notes

## Open questions
- Should a Discrete record with private fields be checked unless it opts out? Stet can't ask whether
  such a type has `==`. It can only demand it, and then one that has none wouldn't build. So for now
  it's checked only if it has its own `equals` or says `is Comparable`, which falls short of rule 12.
- Is it enough that a leaf type with private fields opts in to rule 13, by a line for `Weighed`?
  Without one, `to` can't tell which of an array's leaves are large. std's `arrays` would make the
  weighing needless, but this kit leaves it out.

## Rules that must always hold
1. Taking a tree apart and rebuilding it gives an equal tree, empty containers included.
2. Rebuilding uses every leaf that I give it, once and in order. Too few or too many are refused.
3. Leaf order never depends on the order in which map keys were inserted.
4. Shapes that don't fit are refused with the first path where they disagree, and shapes that fit
   are never refused.
5. A stretched setting reaches every leaf of its own branch, and no leaf of another.
6. Swapping levels loses and mixes up nothing: a list of trees that's turned into a tree of lists
   and back is the list that I started with.
7. Converting or combining trees never puts a value, or a part of a key, under a name other than the
   one I gave it. Trees that differ in such names are refused at the first path where they disagree.
8. Every value of my leaf type that `Tree.of` reaches becomes a leaf, or the program doesn't build.
9. Putting back changes the selected leaves and nothing else. Taking again gives the values that I
   put, and putting back what I took gives the tree that I had.
10. A leaf's printed path, used as a pattern, chooses that leaf and no other. It's refused only
    where keys on the way print alike.
11. A selection's positions and paths, taking and putting back all use one and the same order.
12. A discrete value whose type has an equality never comes back from a tree unequal without warning.
13. Converting back never pays for one large item many times over, and nor does unstacking for a
    branch with no leaves.

## Other rules
- The order of a record's fields is part of its shape, since its leaves come in that order.
- Containers that differ in length or keys are reported at the container's path, and the message
  names a key that differs.
- A container that disagrees comes before anything inside it, and a deep disagreement comes before a
  shallow one that's later in leaf order.
- A list, a record and a map never fit each other, even when they're empty. Arrays and tuples are
  lists.
- The names of a case's values, in order, are part of its shape, and a value with no name fits only
  a value with no name. A disagreement is reported at the case's own path, with both sides' names.
  Where only some values have names, the others are shown there as `_`.
- A case's named value prints with its name, and its path has that name in place of its position.
- A record is known by its fields' names and not by its type's, and can't have a field twice.
- Two keys are the same only if they have the same parts, in the same order, each under the same
  field names at every depth. A type's own name doesn't count, and nor does the nesting of tuples.
  A record key doesn't fit a tuple key or a bare value, even a tuple of records that has the same
  names. What has no parts, such as a field of `()`, adds nothing to a key.
- An empty map fits any empty map, whatever its keys would be.
- A record key prints with its names, as `(row: 1, col: 2)`, in trees, paths and refusals.
- The Scalars that a program's own line for `AsKey` writes have no names of their own. If it hands a
  record to that record's `write_key`, the record's names count.
- `to` accepts a key or a fixed value only in the spelling that its type writes, even if the type's
  `from_scalar` reads others.
- A Discrete value doesn't read back equal if `from_scalar` returns none for it, or if it holds a NaN.
- Integer keys are ordered by value, texts by their bytes, plain cases by their names, and tuples and
  records part by part. Field names don't change the order.
- `Tree<T>.of` and `to` don't build for a type that can hold a T, if T lacks its line for `Nested`,
  even where the value holds none. The error names the line.
- Only a leaf stretches: a list of one doesn't fit a list of three. A setting over a branch that has
  no leaves is accepted, and appears nowhere in the result.
- A path in `stack`'s refusal begins with the index of the tree that doesn't fit.
- Without a count, `unstack` takes the size of the list that's in place of the first leaf, so it's a
  later list of another size that's refused.
- `to` reports a record's broken `where` at the record's own path, and only once all its fields fit.
- Stacking no trees gives an empty list in place of each leaf.
- A pattern has only the spelling that a path prints in. So `$[01]`, `$."mass"` and `$[(1,2)]` aren't
  patterns. All of its text is read before any step is taken, even past an empty container.
- `[1]` in a pattern leads to a list's item, to a case's value that has no name, or to a map's entry
  for the integer 1.
- A place where a pattern's step can't be taken is dropped. If that drops all the places, the pattern
  is refused with a `Mismatch` at the first of them. `[*]` can be taken from an empty container,
  which includes a case with no values, and steps that have no places to start from are accepted.
- A step that names several keys is refused at the first such map in leaf order, whichever of the
  pattern's steps reaches it. That comes before a later step that can't be taken.
- Leaving out wins over choosing. A left-out pattern is checked even if nothing is chosen.
- In pattern order every chosen pattern has a block, even if it's listed twice or all its leaves are
  left out or in earlier blocks. A selection in leaf order has one block, even if it's empty.
- Taking and putting back check the tree's whole shape, and do so before counting the values.
- Of settings that overlap, the later wins, but each has to fit all of its places. One that doesn't
  is refused at the first such place in leaf order.
- The earliest pattern or setting that's refused is the one reported, even if a later text isn't a
  pattern at all.
