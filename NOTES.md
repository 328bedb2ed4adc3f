# Notes

## Open questions
- Should two records with the same fields in another order fit each other? For now they don't: a
  record's leaves come in the order of its fields, so that order is part of its shape.
- When two containers differ in length or keys, is the first path where they disagree the
  container's, or the missing child's? For now it's the container's, since both trees have that
  path, and the message names the key.

## Rules that must always hold
1. Taking a tree apart and rebuilding it gives an equal tree, empty containers included.
2. Rebuilding uses every leaf that I give it, once and in order. Too few or too many are refused.
3. Leaf order never depends on the order in which map keys were inserted.
4. Shapes that don't fit are refused with the first path where they disagree, and shapes that fit
   are never refused.
5. A stretched setting reaches every leaf of its own branch, and no leaf of another.
6. Swapping levels loses and mixes up nothing: a list of trees that's turned into a tree of lists
   and back is the list that I started with.
