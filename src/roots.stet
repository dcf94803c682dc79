// Exact square roots, which floats find quickly nearly every time.
part proofs/roots

pub inline fn square(n: Int) -> i128 { i128(n) * n }

// Rounds down.
pub fn square_root(n: i128) -> Int {
  require 0 <= n < 1 << 120
  claim 0 <= result and result * result <= n < (result + 1) * (result + 1)

  if n <= Int.max_value() { return Int(n).isqrt() }
  var low = 0, high = 1 << 60
  while high - low > 1 {
    middle = (low + high) / 2
    if square(middle) <= n { low = middle } else { high = middle }
  }

  low
}

// Whether `root` is the square root of `n`, rounded down.
pub spec fn is_root(root: Int, n: Int) -> Bool {
  0 <= root and root * root <= n < (root + 1) * (root + 1)
}

pub spec fn root_of(n: Int) -> Int {
  opaque

  claim result >= 0 and if 0 <= n < 1 << 120 { is_root(result, n) }

  if 0 <= n < 1 << 120 { square_root(n) } else { 0 }
}

// Below this, a float that has been through a few roundings is off by less than `max_error`.
const max_trusted = F64(1 << 40)
const max_error = 0.002

// The whole part of a square root. `estimate` is that root as floats work it out, and `squared` is
// only called if the estimate is too large or too near a whole number to settle it.
pub inline fn root_near(estimate: F64, squared: fn() -> i128) -> Int {
  claim if estimate >= 0.0 { settles(estimate, result) or is_root(result, squared()) }

  whole = estimate.to_int_clamped()
  is_settled = estimate < max_trusted and max_error < estimate - F64(whole) < 1.0 - max_error
  if is_settled { whole } else { square_root(squared()) }
}

pub spec fn settles(estimate: F64, whole: Int) -> Bool {
  0 <= whole <= 1 << 40 and max_error < estimate - F64(whole) < 1.0 - max_error
}
