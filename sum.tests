type Denominator = Int where 1 <= it <= 1 << 32

test "a sum is the exact one, rounded down" (fractions: List<(u32, u8)>) {
  // Every number from 1 to 20 divides this.
  common = 232_792_560
  var sum = Sum(), exact = i128(0)
  for (numerator, drawn) in fractions {
    denominator = 1 + Int(drawn) % 20
    sum.add(numerator, denominator)
    exact += i128(numerator) * (common / denominator)
    expect sum.rounded_down == exact / common
  }
}

test "fractions reach a whole number with their last part, and not before" (size: Denominator) {
  var sum = Sum()
  sum.add(size - 1, size)
  expect sum.rounded_down == 0
  sum.add(1, size)
  expect sum.rounded_down == 1
}
