import random

fn root_of(numbers: [F64]) -> F64 {
  var squares = Squares {}
  for number in numbers { squares = squares.plus(number) }
  squares.root()
}

expect root_of([]) == 0.0 and root_of([3.0, 4.0]) == 5.0

test "squares that are each too small to move the sum still add up" {
  tiny = List.filled(1024, 0.5.powi(30))
  expect root_of([1.0] + tiny) == 1.0 + 0.5.powi(51)
}

type Spread = Int where 0 <= it <= 30

// The numbers range over up to `spread` powers of ten.
test "the order of the numbers makes no difference" (seed: Int, count: u8, spread: Spread) {
  var rng = random.new(seed)
  var numbers = List.filled_by(count, _ => 0.1.pow(F64(spread) * rng.float()) * rng.float())
  first = root_of(numbers)
  for _ in 0..10 {
    rng.shuffle(edit numbers)
    expect root_of(numbers) == first
  }
}

test "it's close to a plain sum, for numbers of any size" (seed: Int, count: u8, spread: Spread) {
  var rng = random.new(seed), plain = 0.0
  largest = 0.1.pow(100.0 * rng.float())
  numbers = List.filled_by(count, _ => largest * 0.1.pow(F64(spread) * rng.float()))
  for number in numbers { plain += number * number }
  expect (root_of(numbers) - plain.sqrt()).abs() <= 1e-13 * plain.sqrt()
}

expect root_of([0.0]) == 0.0 and root_of([0.5.powi(530)]) == 0.5.powi(530)
