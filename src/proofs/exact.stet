// Why a shift rounds a coordinate up to a whole unit.
part of exact

proof fn shift_rounds_up(digits: Int, shift: Int, units: Int) {
  require 0 <= shift <= 1044 and digits.abs() < 1 << 53
  require units == -((-4 * digits) >> min(1044 - shift, 63))
  claim in_grains(units - 1) < digits * power(2, shift) <= in_grains(units)

  (step, scale) = (power(2, 1044 - shift), power(2, shift))
  big.power_of_two_is_shift(min(1044 - shift, 63))
  big.power_of_two_is_monotonic(min(1044 - shift, 63), 1044 - shift)
  prove (units - 1) * step < 4 * digits <= units * step

  big.exponents_add(2, 1044 - shift, shift)
  prove step * scale == 4 * (1 << 1042)
  scaling_keeps_order((units - 1) * step, 4 * digits, scale)
  scaling_keeps_order(4 * digits, units * step, scale)
}
