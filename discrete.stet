// Discrete types, whose values can be leaves, fixed values or keys.
part of leaves

// A type whose values are Scalars. Different values must give different Scalars, and `from_scalar`
// must undo `to_scalar`, or making a tree stops the program. If it reads other Scalars too, `to`
// still refuses those.
pub trait Discrete: Owned + Copy {
  to_scalar(self) -> Scalar uses nothing

  // Every Scalar that a program can make meets this `require`. The read-back check breaks it on
  // purpose, to stop with a report that names the type. See read_back.stet.
  from_scalar(scalar: Scalar) -> Self? uses nothing
    require not scalar.marks_lossy_value()

  // A type that's proved to read back needn't be checked.
  internal const is_proved: Bool = false
}

pub Bool is Discrete {
  is_proved = true
  fn to_scalar(self) -> Scalar { Scalar.of_bool(self) }
  fn from_scalar(scalar: Scalar) -> Bool? { scalar.as_bool() }
}

pub Text is Discrete {
  is_proved = true
  fn to_scalar(self) -> Scalar { Scalar.of_text(self) }
  fn from_scalar(scalar: Scalar) -> Text? { scalar.as_text() }
}

pub Int is Discrete {
  is_proved = true
  fn to_scalar(self) -> Scalar { Scalar.of_integer(self) }
  fn from_scalar(scalar: Scalar) -> Int? { Int.of(try scalar.as_integer()) }
}

pub i8 is Discrete {
  is_proved = true
  fn to_scalar(self) -> Scalar { Scalar.of_integer(self) }
  fn from_scalar(scalar: Scalar) -> i8? { i8.of(try scalar.as_integer()) }
}

pub i16 is Discrete {
  is_proved = true
  fn to_scalar(self) -> Scalar { Scalar.of_integer(self) }
  fn from_scalar(scalar: Scalar) -> i16? { i16.of(try scalar.as_integer()) }
}

pub i32 is Discrete {
  is_proved = true
  fn to_scalar(self) -> Scalar { Scalar.of_integer(self) }
  fn from_scalar(scalar: Scalar) -> i32? { i32.of(try scalar.as_integer()) }
}

pub i128 is Discrete {
  is_proved = true
  fn to_scalar(self) -> Scalar { Scalar.of_integer(self) }
  fn from_scalar(scalar: Scalar) -> i128? { scalar.as_integer() }
}

pub u8 is Discrete {
  is_proved = true
  fn to_scalar(self) -> Scalar { Scalar.of_integer(self) }
  fn from_scalar(scalar: Scalar) -> u8? { u8.of(try scalar.as_integer()) }
}

pub u16 is Discrete {
  is_proved = true
  fn to_scalar(self) -> Scalar { Scalar.of_integer(self) }
  fn from_scalar(scalar: Scalar) -> u16? { u16.of(try scalar.as_integer()) }
}

pub u32 is Discrete {
  is_proved = true
  fn to_scalar(self) -> Scalar { Scalar.of_integer(self) }
  fn from_scalar(scalar: Scalar) -> u32? { u32.of(try scalar.as_integer()) }
}

pub u64 is Discrete {
  is_proved = true
  fn to_scalar(self) -> Scalar { Scalar.of_integer(self) }
  fn from_scalar(scalar: Scalar) -> u64? { u64.of(try scalar.as_integer()) }
}
