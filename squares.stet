// Adds up squares, and keeps what each addition rounds off. A plain sum of floats depends on their
// order, so it would break a tie between two items that have the same evidence in different orders.

// `sum + lost` is the total, to about twice the precision of an F64.
pub data Squares { sum: F64 = 0.0, lost: F64 = 0.0 }

// Returns the total with the square of one more number.
pub fn Squares.plus(self, number: F64) -> Squares {
  square = number * number
  sum = @sum + square
  rounded_off = min(@sum, square) - (sum - max(@sum, square))
  Squares { sum, lost: @lost + rounded_off }
}

// The square root of the total.
pub fn Squares.root(self) -> F64 { (@sum + @lost).sqrt() }

// Swapping neighbors changes nothing, and so neither does any other reordering.
pub proof fn order_is_ignored(earlier: Squares, a: F64, b: F64) {
  claim identical(earlier.plus(a).plus(b), earlier.plus(b).plus(a))
}
