test "a chain of joins reaches 0 from either end" {
  var joined = Sets.new(7)
  for (a, b) in [(6, 5), (2, 3), (5, 4), (4, 1), (6, 0)] { joined.join(a, b) }
  expect joined.with_zero() == [true, true, false, false, true, true, true]
}
