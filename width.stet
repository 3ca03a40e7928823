// The two sizes of number that a layer is kept in, so that one loop can be written for both.

internal trait Width {
  // The number itself, or the largest that fits.
  nearest(number: u32) -> Self

  widened(self) -> u32
  eighth(self) -> Self
  larger(self, other: Self) -> Self

  // These two wrap.
  plus(self, other: Self) -> Self
  minus(self, other: Self) -> Self
}

pub u16 is Width {
  fn nearest(number: u32) -> u16 { u16(min(number, 0xffff)) }
  fn widened(self) -> u32 { self }
  fn eighth(self) -> u16 { self >> 3 }
  fn larger(self, other: u16) -> u16 { max(self, other) }
  fn plus(self, other: u16) -> u16 { self +% other }
  fn minus(self, other: u16) -> u16 { self -% other }
}

pub u32 is Width {
  fn nearest(number: u32) -> u32 { number }
  fn widened(self) -> u32 { self }
  fn eighth(self) -> u32 { self >> 3 }
  fn larger(self, other: u32) -> u32 { max(self, other) }
  fn plus(self, other: u32) -> u32 { self +% other }
  fn minus(self, other: u32) -> u32 { self -% other }
}
