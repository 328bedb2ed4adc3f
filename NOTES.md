# Notes

## Rules that must always hold
1. Taking a tree apart and rebuilding it gives an equal tree, empty containers included.
2. Rebuilding uses every leaf that I give it, once and in order. Too few or too many are refused.
3. Leaf order never depends on the order in which map keys were inserted.
4. Shapes that don't fit are refused with the first path where they disagree, and shapes that fit
   are never refused.
5. A stretched setting reaches every leaf of its own branch, and no leaf of another.
6. Swapping levels loses and mixes up nothing: a list of trees that's turned into a tree of lists
   and back is the list that I started with.
7. Converting or combining trees never puts a value, or a part of a key, under a name other than the
   one I gave it. Trees that differ in such names are refused at the first path where they disagree.
8. Every value of my leaf type that `Tree.of` reaches becomes a leaf, or the program doesn't build.
9. Putting back changes the selected leaves and nothing else. Taking again gives the values that I
   put, and putting back what I took gives the tree that I had.
10. A leaf's printed path, used as a pattern, chooses that leaf and no other. It's refused only
    where keys on the way print alike.
11. A selection's positions and paths, taking and putting back all use one and the same order.
12. A discrete value whose type has an equality never comes back from a tree unequal without warning,
    within README.md's [limits of the read-back check](README.md#the-read-back-check). A record with
    private fields opts in to that check.
13. Converting back never pays for one large item many times over, and nor does unstacking for a
    branch with no leaves, within README.md's [limits on large
    items](README.md#large-items-in-arrays). A leaf with private fields opts in to being weighed.

## Other rules

### Shapes
- A list, a record and a map never fit each other, even when they're empty. Arrays and tuples are
  lists, and an empty map fits any empty map, whatever its keys would be.
- A record or a case is known by the names in it, in their order, and not by its type's name. A case's
  value with no name fits only a value with no name.
- A case's named value prints with its name. A refusal lists both sides' names, and where only some
  values have names, it shows the others as `_`.
- Only a leaf stretches: a list of one doesn't fit a list of three. A setting over a branch that has
  no leaves is accepted, and appears nowhere in the result.
- Stacking no trees gives an empty list in place of each leaf.

### Keys and discrete values
- Two keys are the same only if they have the same parts, in the same order, each under the same
  field names at every depth, and a key prints with those names. So a record key doesn't fit a bare
  value, or even a tuple of records that has the same names. A type's own name doesn't count, nor does
  the nesting of tuples, nor what has no parts, such as a field of `()`. The Scalars that a program's
  own line for `AsKey` writes have names only if it hands a record to that record's `write_key`.
- Integer keys are ordered by value, texts by their bytes, plain cases by their names, and tuples and
  records part by part. Field names don't change the order.
- A Discrete value doesn't read back equal if `from_scalar` returns none for it, or if it holds a NaN.

### Refusals
- A container that differs in its length, its keys or its names is reported at its own path, before
  anything inside it, and for a map the message names a key that differs. A deep disagreement comes
  before a shallow one that's later in leaf order. `to` reports a record's broken `where` at the
  record's own path too, but only once all its fields fit.
- A path in `stack`'s refusal begins with the index of the tree that doesn't fit.
- Without a count, `unstack` takes the size of the list that's in place of the first leaf, so it's a
  later list of another size that's refused.

### Patterns
- `[1]` leads to a list's item, to a case's value that has no name, or to a map's entry for the
  integer 1. `[*]` can be taken from an empty container, which includes a case with no values.
- All of a pattern's text is read before any step is taken, even past an empty container. A left-out
  pattern is checked even if nothing is chosen.
- A pattern or a setting that's refused at several places is reported at the first in leaf order. For
  a step that names several keys, that's the first such map whichever of the pattern's steps reaches
  it, and it comes before a later step that can't be taken.
