// These check `whole_floats_are_exact`, which the proofs about arcs take as given. A float's root
// never falls as the float grows, so it's enough to try each square and the number before it.
test "floats multiply whole numbers exactly, and round their roots down rightly" {
  set_time_limit(120s)
  var wrong = 0
  for n in 1..=1 << 26 {
    (float, squared) = (F64(n), F64(n * n))
    is_right = float * float == squared
      and float * F64(dot) == F64(n * dot)
      and squared.sqrt() == float
      and F64(n * n - 1).sqrt() < float
    if not is_right { wrong += 1 }
  }

  expect wrong == 0
}

// One fine unit from its widest, a circle is so nearly as wide that a float may not tell. That only
// shows if the side is also within a fine unit of a column's end, as it is here.
test "an arc that's too large for floats still has its exact column" {
  radius = (1 << each(25..37)) + 1
  (rise, reach) = (1, radius - 1)
  for past in [0, 1] {
    arc = Arc { x: F64(dot - 1 - reach + past) + 0.5, y: F64(-rise), radius: F64(radius) }
    expect column_of(Curve.arc(arc).position(0)) == past
  }
}

test "no arc has a position in a row that it doesn't reach" {
  radius = each(1e5, 1e10) * each(-1.0, 1.0)
  expect Curve.arc(Arc { x: 0.5, y: -radius.abs() - 1.0, radius }).position(0).is_nan()
}
