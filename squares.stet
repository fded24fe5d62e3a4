// Adds up squares as whole numbers. A sum of floats depends on their order, so it would break a tie
// between two items that have the same evidence in different orders.

// The squares are sorted into levels by their exponents, and each level's are added exactly. Only
// the top three levels are kept, since any lower square is less than 2^-64 of the largest.
pub data Squares { top: Level = 0, high: Sum = 0, middle: Sum = 0, low: Sum = 0 }

const level_bits = 32

type Level = Int where 0 <= it < 2048 / level_bits

// A level's unit is 2^(level * level_bits - 1075). It would take 2^41 squares to fill one.
const full = i128(1) << 126

type Sum = i128 where 0 <= it <= full

// Returns the total with the square of one more number, which should be finite.
pub fn Squares.plus(self, number: F64) -> Squares {
  square = exactly(number * number)
  top = max(@top, square.top)
  Squares {
    top,
    high: min(@sum_at(top) + square.sum_at(top), full),
    middle: min(@sum_at(top - 1) + square.sum_at(top - 1), full),
    low: min(@sum_at(top - 2) + square.sum_at(top - 2), full),
  }
}

// The square root of the total.
pub fn Squares.root(self) -> F64 {
  step = 1.0 / F64(1 << level_bits)
  units = F64(@high) + (F64(@middle) + F64(@low) * step) * step
  units.ldexp(@top * level_bits - 1075).sqrt()
}

// A total of just this square. Its bits are a sign, 11 of exponent and 52 of fraction.
fn exactly(square: F64) -> Squares {
  claim result.high < i128(1) << 85 and result.middle == 0 and result.low == 0

  exponent = Int((square.bits() >> 52) & 2047)
  fraction = i128(square.bits() & ((1 << 52) - 1))
  digits = if exponent == 0 { 2 * fraction } else { (1 << 52) + fraction }
  Squares { top: exponent / level_bits, high: digits << (exponent % level_bits) }
}

fn Squares.sum_at(self, level: Int) -> Sum {
  match @top - level {
    0 => @high
    1 => @middle
    2 => @low
    else => 0
  }
}

// Swapping neighbors changes nothing, and so neither does any other reordering.
pub proof fn order_is_ignored(earlier: Squares, a: F64, b: F64) {
  claim identical(earlier.plus(a).plus(b), earlier.plus(b).plus(a))
}
