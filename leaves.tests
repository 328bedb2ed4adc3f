// Reading patterns and comparing by parts, which the package's users don't call. The other tests
// are in tests/.
data Cell { row: i128, col: u64 }
data Site { cell: Cell, tags: (Text, Bool, Cell), trueish: Bool }

test "a printed path reads as its own steps" (name: Text, index: Size, site: Site) {
  steps: List<Step> = [
    :field(name),
    :index(index),
    :key(MapKey.of(name)),
    :key(MapKey.of(-1 - index)),
    :key(MapKey.of(site.trueish)),
    :key(MapKey.of(site)),
    :key(MapKey.of(site.tags)),
    :key(MapKey.of((index, name))),
    :key(MapKey.of((site.cell, site.cell))),
    :key(MapKey.of(())),
    :field(name),
  ]

  path = TreePath { steps }
  expect Pattern.parse("{path}").steps == steps.map(step => PatternStep.child(step))
}

test "only a bare star in brackets means every child" {
  expect Pattern.parse("$").steps == []
  expect Pattern.parse(`$[*]["*"]."[*]"`).steps
    == [:every_child, :child(:key(MapKey.of<Text>("*"))), :child(:field("[*]"))]
}

test "an integer may be as large as a key's, and no larger" {
  expect Pattern.parse("$[170141183460469231731687303715884105727]") succeeds
  expect Pattern.parse("$[-170141183460469231731687303715884105728]") succeeds
  expect Pattern.parse("$[170141183460469231731687303715884105728]") fails NotAPattern { .. }
  expect Pattern.parse("$[-170141183460469231731687303715884105729]") fails NotAPattern { .. }
}

fn expect_refused(texts: [Str]) {
  for text in texts { expect Pattern.parse(text) fails NotAPattern { .. } }
}

test "text that no path prints as isn't a pattern" {
  expect_refused(["", "bodies", ".a", "[0]", "$$", " $", "$ ", "$a"])
  expect_refused(["$.", "$..a", "$.*", "$.a b", "$.é", `$."a"`, `$."a b`, `$."\`])
  expect_refused(["$.nothing[", "$]", "$[]", "$[0", "$[0]]", "$[*", "$[**]", "$[ *]", "$[truer]"])
  expect_refused(["$[01]", "$[+1]", "$[-0]", "$[-]", "$[1.0]", "$[1_000]"])
  expect_refused(["$[a]", `$["a]`, `$["a\"]`, `$["\u0061"]`, `$["\q"]`, `$['a']`])
  expect_refused(["$[1, 2]", "$[(1)]", "$[(1,2)]", "$[(1, 2]", "$[(1, 2))]", "$[(1, 2, )]"])
  expect_refused(["$[((1, 2), 3)]", "$[(*, 2)]", "$[a: 1]", "$[(a:1)]", "$[(: 1)]", `$[("a": 1)]`])
  expect_refused(["$[(a: 1, 2)]", "$[(1, a: 2)]", "$[(a: 1, a: 2)]", "$[(a: ())]", "$[((a: 1))]"])
}

type Few = u8 where it <= 1
type Term = number(Few) | pair(Term, Term) | nothing

data Parts {
  list: List<Few>,
  array: [Bool; 2],
  map: Map<Few, Few>,
  set: Set<Few>,
  deque: Deque<Few>,
  term: Box<Term>?,
  float: F64,
}

fn expect_compared_alike<V: MaybeEqual + Equal>(a: V, b: V) {
  expect can_compare<V> and a.is_equal_to(b) == (a == b)
}

test "comparing by parts agrees with ==" (a: Parts, b: Parts) {
  expect_compared_alike(a, a)
  expect_compared_alike(a, Parts { ..a, list: b.list })
  expect_compared_alike(a, Parts { ..a, array: b.array })
  expect_compared_alike(a, Parts { ..a, map: b.map })
  expect_compared_alike(a, Parts { ..a, set: b.set })
  expect_compared_alike(a, Parts { ..a, deque: b.deque })
  expect_compared_alike(a, Parts { ..a, term: b.term })
  expect_compared_alike(a, Parts { ..a, float: b.float })
}

type Folder = folders(List<Folder>) | file(Path)

test "a type has no equality if any part of it has none" {
  expect not can_compare<Folder>
  expect not can_compare<(Int, Map<Int, [Box<Deque<Path>>; 1]>)>
}
