// Lemmas about whole numbers, which know nothing of the picture.

pub proof fn square_is_positive(x: Int) { claim x * x >= 0 }

pub proof fn squares_are_near(a: Int, b: Int) {
  require a.abs() <= 1 << 20, b.abs() <= 1 << 20, (a - b).abs() <= 64
  claim (a * a - b * b).abs() <= 1 << 27
}

pub proof fn product_is_bounded(factor: Int, x: Int, bound: Int) {
  require -bound <= x <= bound
  claim -(factor.abs() * bound) <= factor * x <= factor.abs() * bound
}

pub proof fn product_is_at_most(a: Int, a_bound: Int, b: Int, b_bound: Int) {
  require -a_bound <= a <= a_bound, -b_bound <= b <= b_bound
  claim a * b <= a_bound * b_bound
}

pub proof fn products_are_near(a: Int, b: Int, near_a: Int, near_b: Int, radius: Int) {
  require -radius <= near_a - a <= radius, -radius <= near_b - b <= radius
  claim (near_a * near_b - a * b).abs() <= a.abs() * radius + b.abs() * radius + radius * radius
}
