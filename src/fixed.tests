import math { pi }

test "products round to the nearest unit" {
  expect mul(3 * one / 2, -5 * one) == -15 * one / 2
  expect mul(one / 4, 3) == 1
  expect mul(one / 4, -1) == 0
  expect mul_add(one / 4, 1, one / 4, 2) == 1
  expect mul_sub(2 * one, 3 * one, one, 7 * one) == -one
  expect ratio(2, 3) == (2 * one + 1) / 3
}

test "the square root is rounded down" (excess: u32, scale: u8) {
  cosh = one + 1 + (Int(excess) << (Int(scale) % 29))
  sinh = i128(sinh_from_cosh(cosh))
  square = i128(cosh) * cosh - i128(one) * one
  expect sinh * sinh <= square < (sinh + 1) * (sinh + 1)
}

test "sines and cosines agree with floating point" {
  for parts in 3..=1000 {
    angle = Angle.pi_over(parts)
    expect (F64(angle.sin) / F64(fine_one) - (pi / F64(parts)).sin()).abs() < 3e-16
    expect (F64(angle.cos) / F64(fine_one) - (pi / F64(parts)).cos()).abs() < 3e-16
  }
}

test "sines and cosines are exact to the last few of their extra bits" {
  expect (Angle.pi_over(3).cos - fine_one / 2).abs() <= 4
  expect (Angle.pi_over(6).sin - fine_one / 2).abs() <= 4
  expect (Angle.pi_over(4).sin - Angle.pi_over(4).cos).abs() <= 4
}
