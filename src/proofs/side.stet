// Why the floats give exact columns.
part of side

// Every way of reading a position gives the column that it lies in.
pub proof fn column_is_read(position: F64, column: Int) {
  require lies_in(position, column)
  claim column_of(position) == column
  claim every width: i32 { on_film(position, width) == min(max(column, 0), width) }
}

pub spec fn Line.has_terms(self, start: Int, step: Int, divisor: Int) -> Bool {
  -(1 << 43) <= start <= 1 << 43
    and -1_000_000 <= step <= 1_000_000
    and 1 <= divisor <= 1_000_000
    and identical(self, Line {
      start: F64(start) + 0.5,
      step: F64(step),
      scale: 1.0 / F64(divisor),
    })
}

pub proof fn Line.is_exact(self, start: Int, step: Int, divisor: Int, row: Int, column: Int) {
  require @has_terms(start, step, divisor), -(1 << 22) <= row <= 1 << 22
  require -(1 << 23) <= column <= 1 << 23
  require column * divisor <= start + step * row < (column + 1) * divisor
  claim lies_in(@position(F64(row)), column)
}

pub proof fn upright_is_exact(x: Int, row: Int) {
  require -(1 << 38) <= x <= 1 << 38, -(1 << 22) <= row <= 1 << 22
  claim lies_in(Line.upright(x).position(F64(row)), x.floor_div(dot))
}

pub spec fn Arc.has_terms(self, x: Int, y: Int, radius: Int) -> Bool {
  -(1 << 37) <= x <= 1 << 37
    and -(1 << 37) <= y <= 1 << 37
    and -(1 << 37) <= radius <= 1 << 37
    and identical(self, Arc { x: F64(x) + 0.5, y: F64(y), radius: F64(radius) })
}

// How far to the right of its center an arc is, in whole fine units, at some height above that.
pub spec fn arc_reach(radius: Int, rise: Int) -> Int {
  if radius < 0 {
    -root_of(radius * radius - rise * rise)
  } else {
    root_of(radius * radius - rise * rise)
  }
}

pub proof fn Arc.is_exact(self, x: Int, y: Int, radius: Int, row: Int) {
  require whole_floats_are_exact(), @has_terms(x, y, radius), -(1 << 22) <= row <= 1 << 22
  require (row * dot - y).abs() <= radius.abs()
  claim lies_in(
    Curve.arc(self).position(row),
    (x + arc_reach(radius, row * dot - y)).floor_div(dot),
  )

  spec rise = row * dot - y
  spec reach = root_of(radius * radius - rise * rise)
  spec float_rise = F64(row) * F64(dot) - @y
  sums_are_exact(F64(row) * F64(dot), @y, row * dot, y)
  if @is_small() {
    small_reach_is_exact(radius, rise, float_rise)
    @reach_gives_column(
      x,
      y,
      radius,
      reach,
      (@radius * @radius - float_rise * float_rise).sqrt().floor(),
    )
  } else {
    whole_is_exact(@radius, radius)
    whole_is_exact(float_rise, rise)
    large_reach_is_exact(radius.abs(), rise, @radius.abs(), float_rise)
    prove float_rise.abs() <= @radius.abs() <= max_radius
    prove large_reach(@radius.abs(), float_rise) == reach
    @reach_gives_column(x, y, radius, reach, F64(large_reach(@radius.abs(), float_rise)))
  }
}

pub proof fn reach_is_bounded(radius: Int, rise: Int) {
  require 0 <= rise <= radius <= 1 << 38
  claim 0 <= radius * radius - rise * rise < 1 << 120
  claim root_of(radius * radius - rise * rise) <= radius
}

proof fn sums_are_exact(float_a: F64, float_b: F64, a: Int, b: Int) {
  require -(1 << 52) <= a <= 1 << 52, -(1 << 52) <= b <= 1 << 52
  require float_a == F64(a), float_b == F64(b)
  claim float_a + float_b == F64(a + b) and float_a - float_b == F64(a - b)

  prove F64(a) + F64(b) == F64(a + b)
  prove F64(a) - F64(b) == F64(a - b)
  prove float_a + float_b == F64(a) + F64(b)
  prove float_a - float_b == F64(a) - F64(b)
}

proof fn small_reach_is_exact(radius: Int, rise: Int, float_rise: F64) {
  require whole_floats_are_exact(), rise.abs() <= radius.abs() < 1 << 26, float_rise == F64(rise)
  claim (F64(radius) * F64(radius) - float_rise * float_rise).sqrt().floor()
    == F64(root_of(radius * radius - rise * rise))

  prove 0 <= rise * rise <= radius * radius < 1 << 52

  sums_are_exact(F64(radius) * F64(radius), float_rise * float_rise, radius * radius, rise * rise)
}

proof fn large_reach_is_exact(radius: Int, rise: Int, float_radius: F64, float_rise: F64) {
  require rise.abs() <= radius <= 1 << 37, float_radius == F64(radius), float_rise == F64(rise)
  claim large_reach(float_radius, float_rise) == root_of(radius * radius - rise * rise)

  spec found = large_reach(float_radius, float_rise)
  sums_are_exact(float_radius, float_rise, radius, rise)
  whole_is_exact(float_radius, radius)
  whole_is_exact(float_rise, rise)
  estimate_is_right(
    float_radius - float_rise,
    float_radius + float_rise,
    radius - rise,
    radius + rise,
    found,
  )
}

proof fn estimate_is_right(float_a: F64, float_b: F64, a: Int, b: Int, found: Int) {
  require 0 <= a <= 1 << 39, 0 <= b <= 1 << 39, float_a == F64(a), float_b == F64(b)
  claim (float_a * float_b).sqrt() >= 0.0
  claim if roots.settles((float_a * float_b).sqrt(), found) { is_root(found, a * b) }

  if roots.settles((float_a * float_b).sqrt(), found) { roots.root_of_product(a, b, found) }
}

proof fn whole_is_exact(float: F64, n: Int) {
  require -(1 << 38) <= n <= 1 << 38, float == F64(n)
  claim whole(float.abs()) == n.abs() and float.abs() == F64(n.abs())

  sums_are_exact(0.0, float, 0, n)
}

proof fn Arc.reach_gives_column(self, x: Int, y: Int, radius: Int, reach: Int, float_reach: F64) {
  require @has_terms(x, y, radius), 0 <= reach <= 1 << 37, float_reach == F64(reach)
  claim lies_in(
    (@x + float_reach * @sign()) * dots_per_fine,
    (if radius < 0 { x - reach } else { x + reach }).floor_div(dot),
  )

  if radius < 0 {
    sum_gives_column(x, -reach, float_reach * @sign())
  } else {
    sum_gives_column(x, reach, float_reach * @sign())
  }
}

proof fn sum_gives_column(x: Int, reach: Int, float_reach: F64) {
  require -(1 << 37) <= x <= 1 << 37, -(1 << 37) <= reach <= 1 << 37
  require (float_reach - F64(reach)).abs() <= 0.001
  claim lies_in((F64(x) + 0.5 + float_reach) * dots_per_fine, (x + reach).floor_div(dot))

  spec column = (x + reach).floor_div(dot)
  prove -(1 << 23) <= column <= 1 << 23 and column * dot <= x + reach < (column + 1) * dot
}
