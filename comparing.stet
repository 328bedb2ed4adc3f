// Comparing values of a type that may have no equality, for read_back.stet. Generic code can't ask
// whether a type has `==`, so this works that out from the type's parts, as the language does.
part of leaves

// A type whose `==` this package may use. It can't see a record's private fields, so such a record
// needs the line `T is Comparable`, unless it has its own `equals`.
pub trait Comparable: Equal {}

pub Bool is Comparable
pub Char is Comparable
pub Text is Comparable
pub Int is Comparable
pub i8 is Comparable
pub i16 is Comparable
pub i32 is Comparable
pub i128 is Comparable
pub u8 is Comparable
pub u16 is Comparable
pub u32 is Comparable
pub u64 is Comparable
pub F32 is Comparable
pub F64 is Comparable
pub Duration is Comparable
pub Moment is Comparable
pub Scalar is Comparable
pub Set<K: Key> is Comparable

// Every type meets this.
pub trait MaybeEqual reads {
  // `seen` has the types that are already being asked, which ends the search in a recursive one.
  has_equality(edit _seen: Set<Text>) -> Bool uses nothing { true }

  // This is `==`, for a type that has it.
  is_equal_to(self, other: Self) -> Bool uses nothing
}

const can_compare<V: MaybeEqual>: Bool = find_equality<V>()

fn find_equality<V: MaybeEqual>() -> Bool {
  var seen = Set<Text>()
  V.has_equality(edit seen)
}

pub List<V: MaybeEqual> is MaybeEqual {
  fn has_equality(edit seen: Set<Text>) -> Bool { V.has_equality(edit seen) }
  fn is_equal_to(self, other: Self) -> Bool { have_equal_items(self, other) }
}

pub Array<V: MaybeEqual, n> is MaybeEqual {
  fn has_equality(edit seen: Set<Text>) -> Bool { V.has_equality(edit seen) }
  fn is_equal_to(self, other: Self) -> Bool { have_equal_items(self, other) }
}

fn have_equal_items<V: MaybeEqual>(a: [V], b: [V]) -> Bool {
  a.size == b.size and every i, item in a { item.is_equal_to(b[i]) }
}

pub Deque<V: MaybeEqual> is MaybeEqual {
  fn has_equality(edit seen: Set<Text>) -> Bool { V.has_equality(edit seen) }

  fn is_equal_to(self, other: Self) -> Bool {
    @size == other.size and every i in 0..@size { self[i].is_equal_to(other[i]) }
  }
}

pub Map<K: Key, V: MaybeEqual> is MaybeEqual {
  fn has_equality(edit seen: Set<Text>) -> Bool { V.has_equality(edit seen) }

  fn is_equal_to(self, other: Self) -> Bool {
    @size == other.size
      and @all((key, mine) => other.get(key) is some(theirs) and mine.is_equal_to(theirs))
  }
}

every Comparable is MaybeEqual {
  fn is_equal_to(self, other: Self) -> Bool { self == other }
}

every Decimal is MaybeEqual {
  fn is_equal_to(self, other: Self) -> Bool { self == other }
}

every Index is MaybeEqual {
  fn is_equal_to(self, other: Self) -> Bool { Int(self) == Int(other) }
}

// In a block's head, this fits a type whose line for Equal gives its own `equals`.
trait OwnEqual = Equal

every OwnEqual is MaybeEqual {
  fn is_equal_to(self, other: Self) -> Bool { @equals(other) }
}

every variant of MaybeEqual is MaybeEqual {
  fn has_equality(edit seen: Set<Text>) -> Bool {
    if not seen.add(Self.facts.full_name) { return true }

    for case in Self {
      for _value<F> in case {
        if not F.has_equality(edit seen) { return false }
      }
    }

    true
  }

  fn is_equal_to(self, other: Self) -> Bool {
    match self {
      for case(mine) => {
        case(theirs) = other else return false
        for value in case {
          if not mine[value].is_equal_to(theirs[value]) { return false }
        }

        true
      }
    }
  }
}

every record of MaybeEqual is MaybeEqual {
  fn has_equality(edit seen: Set<Text>) -> Bool {
    if not seen.add(Self.facts.full_name) { return true }

    for _field<F> in Self {
      if not F.has_equality(edit seen) { return false }
    }

    true
  }

  fn is_equal_to(self, other: Self) -> Bool {
    for field in Self {
      if not self[field].is_equal_to(other[field]) { return false }
    }

    true
  }
}

every wrapper of MaybeEqual is MaybeEqual {
  fn has_equality(edit seen: Set<Text>) -> Bool {
    for _inner<F> in Self { return F.has_equality(edit seen) }
    never
  }

  fn is_equal_to(self, other: Self) -> Bool {
    for inner in Self { return self[inner].is_equal_to(other[inner]) }
    never
  }
}

every other type is MaybeEqual {
  fn has_equality(edit _seen: Set<Text>) -> Bool { false }
  fn is_equal_to(self, _other: Self) -> Bool { panic("`can_compare` is asked first") }
}
