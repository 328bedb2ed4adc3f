import leaves { MapKey }

type Species = oxygen | argon
type Floor = Int where 0 <= it <= 9
data Floors { low: Int, high: Int } where low <= high
data Site { species: Species, floor: Floor, cell: (Int, u64), name: Text, is_open: Bool }

test "a key reads back" (site: Site) { expect MapKey.of(site).to<Site>() == site }

test "keys are ordered as their values are" (a: (Bool, Int, Text), b: (Bool, Int, Text)) {
  expect (MapKey.of(a) < MapKey.of(b)) == (a < b)
  expect (MapKey.of(a) == MapKey.of(b)) == (a == b)
}

test "plain cases are ordered by their names, and texts by their bytes" {
  expect MapKey.of(Species.argon) < MapKey.of(Species.oxygen)
  expect ["", "10", "9", "B", "a", "ab", "é"].map(name => MapKey.of<Text>(name)).is_sorted()
}

test "a key isn't read as a type that it doesn't fit" {
  expect MapKey.of(1).to<Bool>() is none
  expect MapKey.of(1).to<Text>() is none
  expect MapKey.of(256).to<u8>() is none
  expect MapKey.of(10).to<Floor>() is none
  expect MapKey.of((2, 1)).to<Floors>() is none
  expect MapKey.of(true).to<Int>() is none
  expect MapKey.of(0).to<Species>() is none
  expect MapKey.of(1).to<(Int, Int)>() is none
  expect MapKey.of((1, 2)).to<Int>() is none
  expect MapKey.of<Text>("neon").to<Species>() is none
}

test "a key prints as it's written" {
  expect "{MapKey.of(-3)}" == "-3"
  expect "{MapKey.of<Text>("a\"b")}" == `"a\"b"`
  expect "{MapKey.of((Species.argon, true))}" == `("argon", true)`
}
