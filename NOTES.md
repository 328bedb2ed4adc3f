# Notes

## Open questions
- Should the names inside a map's key be part of the shape? For now only
  their positions are. So a map keyed by `{ row, col }` fits one keyed by `{ col, row }`, and `to`
  swaps the two numbers without a word.
  Keeping the names would refuse those, but then a tuple key would no longer fit a record key.

## Rules that must always hold
1. Taking a tree apart and rebuilding it gives an equal tree, empty containers included.
2. Rebuilding uses every leaf that I give it, once and in order. Too few or too many are refused.
3. Leaf order never depends on the order in which map keys were inserted.
4. Shapes that don't fit are refused with the first path where they disagree, and shapes that fit
   are never refused.
5. A stretched setting reaches every leaf of its own branch, and no leaf of another.
6. Swapping levels loses and mixes up nothing: a list of trees that's turned into a tree of lists
   and back is the list that I started with.

## Other rules
- The order of a record's fields is part of its shape, since its leaves come in that order.
- Containers that differ in length or keys are reported at the container's path, and the message
  names a key that differs.
- A container that disagrees comes before anything inside it, and a deep disagreement comes before a
  shallow one that's later in leaf order.
- A list, a record and a map never fit each other, even when they're empty. Arrays and tuples are
  lists.
- The names of a case's values, in order, are part of its shape, and a value with no name fits only
  a value with no name. A disagreement is reported at the case's own path, with both sides' names.
  Where only some values have names, the others are shown there as `_`.
- A case's named value prints with its name, and its path has that name in place of its position.
- A record is known by its fields' names and not by its type's, and can't have a field twice.
- `to` accepts a key or a fixed value only in the spelling that its type writes, even if the type's
  `from_scalar` reads others.
- Integer keys are ordered by value, texts by their bytes, plain cases by their names, and tuples and
  records part by part.
- Only a leaf stretches: a list of one doesn't fit a list of three. A setting over a branch that has
  no leaves is accepted, and appears nowhere in the result.
- A path in `stack`'s refusal begins with the index of the tree that doesn't fit.
- Without a count, `unstack` takes the size of the list that's in place of the first leaf, so it's a
  later list of another size that's refused.
- `to` reports a record's broken `where` at the record's own path, and only once all its fields fit.
- Stacking no trees gives an empty list in place of each leaf.
