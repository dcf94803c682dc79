// Lemmas about square roots, and about the floats that estimate them.
part of roots

pub proof fn root_compares(root: Int, n: Int, other: Int) {
  require is_root(root, n)
  claim (other <= root) == (other <= 0 or other * other <= n)
}

pub proof fn root_is_unique(root: Int, n: Int) {
  require is_root(root, n), n < 1 << 120
  claim root == root_of(n)
}

// These are the three estimates that the program makes. Each is right if it settles on a number.
pub proof fn root_of_product(a: Int, b: Int, whole: Int) {
  require 0 <= a <= 1 << 39, 0 <= b <= 1 << 39, settles((F64(a) * F64(b)).sqrt(), whole)
  claim is_root(whole, a * b)

  if whole > 0 { product_is_above(a, b, whole - 1) }
  prove a * b < (whole + 1) * (whole + 1)
}

pub proof fn times_root(n: Int, squared: Int, whole: Int) {
  require 0 <= n <= 1 << 38, 1 <= squared < 1 << 41, settles(F64(n) * F64(squared).sqrt(), whole)
  claim is_root(whole, n * n * squared)

  if whole > 0 { multiple_is_above(n, squared, whole - 1) }
}

pub proof fn over_root(n: Int, squared: Int, whole: Int) {
  require 0 <= n <= 1 << 58, 1 <= squared < 1 << 41, settles(F64(n) / F64(squared).sqrt(), whole)
  claim is_root(whole, n * n / squared)

  prove n * n < (whole + 1) * (whole + 1) * squared
}

// The prover only finds these when they're put in terms of the number before the root.
proof fn product_is_above(a: Int, b: Int, k: Int) {
  require 0 <= a <= 1 << 39, 0 <= b <= 1 << 39, 0 <= k <= 1 << 40
  require settles((F64(a) * F64(b)).sqrt(), k + 1)
  claim (k + 1) * (k + 1) <= a * b
}

proof fn multiple_is_above(n: Int, squared: Int, k: Int) {
  require 0 <= n <= 1 << 38, 1 <= squared < 1 << 41, 0 <= k <= 1 << 40
  require settles(F64(n) * F64(squared).sqrt(), k + 1)
  claim (k + 1) * (k + 1) <= n * n * squared
}
