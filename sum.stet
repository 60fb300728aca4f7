// Adds up fractions without rounding each one down, so that 1/3 + 1/3 + 1/3 ties with 1/2 + 1/2.

// Each fraction is rounded up to a whole number of these parts. So a sum is never too low, and it's
// only too high if it falls short of a whole number by less than a part for each fraction.
const parts_in_one = 1 << 62

pub type Sum { pub readonly rounded_down: i128, parts: i128 }
  claim @rounded_down >= 0 and 0 <= @parts < parts_in_one

pub fn Sum.new() -> Sum { Sum { rounded_down: 0, parts: 0 } }

pub fn Sum.add(edit self, numerator: i128, denominator: Int) {
  proved require denominator >= 1 and 0 <= numerator <= i128.max_value() - @rounded_down
  claim @rounded_down <= old @rounded_down + numerator

  @rounded_down += numerator / denominator
  @parts += (numerator % denominator * parts_in_one + denominator - 1) / denominator
  if @parts >= parts_in_one {
    @rounded_down += 1
    @parts -= parts_in_one
  }
}
