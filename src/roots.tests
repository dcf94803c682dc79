test "a square root is rounded down" (n: u64) {
  root = Int(n >> 5) + 1
  expect square_root(square(root)) == root
  expect square_root(square(root) - 1) == root - 1
}

test "an estimate gives the exact root, however near a square it is" (
  n: u64,
  shift: u8,
  over: i32,
) {
  root = Int(n >> (5 + shift % 59))
  squared = max(square(root) + each(-1, 0, 1, Int(over)), 0)
  expect root_near(F64(squared).sqrt(), () => squared) == square_root(squared)
}
