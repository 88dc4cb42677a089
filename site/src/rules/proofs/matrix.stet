// Just enough algebra, in five dimensions, to show why Bareiss's divisions are exact. None of this
// runs.
import ../circuit { node_count }

// A number for each node.
pub spec data Vector { a: Int, b: Int, c: Int, d: Int, e: Int }

pub spec fn Vector.at(self, index: Int) -> Int {
  match index {
    0 => @a
    1 => @b
    2 => @c
    3 => @d
    else => @e
  }
}

pub spec fn Vector.scaled(self, factor: Int) -> Vector {
  Vector { a: factor * @a, b: factor * @b, c: factor * @c, d: factor * @d, e: factor * @e }
}

spec fn Vector.plus(self, other: Vector) -> Vector {
  Vector { a: @a + other.a, b: @b + other.b, c: @c + other.c, d: @d + other.d, e: @e + other.e }
}

spec fn Vector.with_entry(self, index: Int, entry: Int) -> Vector {
  match index {
    0 => Vector { ..self, a: entry }
    1 => Vector { ..self, b: entry }
    2 => Vector { ..self, c: entry }
    3 => Vector { ..self, d: entry }
    else => Vector { ..self, e: entry }
  }
}

// These are its columns.
pub spec data Matrix { a: Vector, b: Vector, c: Vector, d: Vector, e: Vector }

pub spec fn identity() -> Matrix {
  claim result.determinant() == 1

  zero = Vector { a: 0, b: 0, c: 0, d: 0, e: 0 }
  Matrix {
    a: Vector { ..zero, a: 1 },
    b: Vector { ..zero, b: 1 },
    c: Vector { ..zero, c: 1 },
    d: Vector { ..zero, d: 1 },
    e: Vector { ..zero, e: 1 },
  }
}

pub spec fn Matrix.column(self, index: Int) -> Vector {
  match index {
    0 => @a
    1 => @b
    2 => @c
    3 => @d
    else => @e
  }
}

pub spec fn Matrix.with_column(self, index: Int, column: Vector) -> Matrix {
  match index {
    0 => Matrix { ..self, a: column }
    1 => Matrix { ..self, b: column }
    2 => Matrix { ..self, c: column }
    3 => Matrix { ..self, d: column }
    else => Matrix { ..self, e: column }
  }
}

pub spec fn Matrix.times(self, x: Vector) -> Vector {
  Vector {
    a: @a.a * x.a + @b.a * x.b + @c.a * x.c + @d.a * x.d + @e.a * x.e,
    b: @a.b * x.a + @b.b * x.b + @c.b * x.c + @d.b * x.d + @e.b * x.e,
    c: @a.c * x.a + @b.c * x.b + @c.c * x.c + @d.c * x.d + @e.c * x.e,
    d: @a.d * x.a + @b.d * x.b + @c.d * x.c + @d.d * x.d + @e.d * x.e,
    e: @a.e * x.a + @b.e * x.b + @c.e * x.c + @d.e * x.d + @e.e * x.e,
  }
}

pub spec fn Matrix.determinant(self) -> Int { det5(@a, @b, @c, @d, @e) }

spec fn det5(u: Vector, v: Vector, w: Vector, x: Vector, y: Vector) -> Int {
  opaque

  u.a * det4(v, w, x, y)
    - v.a * det4(u, w, x, y)
    + w.a * det4(u, v, x, y)
    - x.a * det4(u, v, w, y)
    + y.a * det4(u, v, w, x)
}

// These are the determinants of their columns' last four, three and two rows.
spec fn det4(u: Vector, v: Vector, w: Vector, x: Vector) -> Int {
  opaque

  u.b * det3(v, w, x) - v.b * det3(u, w, x) + w.b * det3(u, v, x) - x.b * det3(u, v, w)
}

spec fn det3(u: Vector, v: Vector, w: Vector) -> Int {
  u.c * det2(v, w) - v.c * det2(u, w) + w.c * det2(u, v)
}

spec fn det2(u: Vector, v: Vector) -> Int { u.d * v.e - v.d * u.e }

proof fn det5_is_linear(t: Vector, p: Int, u: Vector, q: Int, m: Matrix) {
  claim det5(t.scaled(p).plus(u.scaled(q)), m.b, m.c, m.d, m.e)
    == p * det5(t, m.b, m.c, m.d, m.e) + q * det5(u, m.b, m.c, m.d, m.e)

  det4_is_linear(t, p, u, q, m.c, m.d, m.e)
  det4_is_linear(t, p, u, q, m.b, m.d, m.e)
  det4_is_linear(t, p, u, q, m.b, m.c, m.e)
  det4_is_linear(t, p, u, q, m.b, m.c, m.d)
}

proof fn det4_is_linear(t: Vector, p: Int, u: Vector, q: Int, v: Vector, w: Vector, x: Vector) {
  claim det4(t.scaled(p).plus(u.scaled(q)), v, w, x) == p * det4(t, v, w, x) + q * det4(u, v, w, x)
}

proof fn repeated_column(v: Vector, w: Vector, x: Vector, y: Vector) {
  claim det5(v, v, w, x, y) == 0, det5(w, v, w, x, y) == 0
  claim det5(x, v, w, x, y) == 0, det5(y, v, w, x, y) == 0
}

spec fn Matrix.rotated(self) -> Matrix { Matrix { a: @b, b: @c, c: @d, d: @e, e: @a } }

proof fn rotating_keeps_the_determinant(m: Matrix) {
  claim det5(m.a, m.b, m.c, m.d, m.e) == det5(m.b, m.c, m.d, m.e, m.a)
}

proof fn cramers_rule(m: Matrix, x: Vector, target: Vector, factor: Int, index: Int) {
  require 0 <= index < node_count, m.times(x) == target.scaled(factor)
  decreases index
  claim m.determinant() * x.at(index) == factor * m.with_column(index, target).determinant()

  if index == 0 {
    // The other columns add nothing to the determinant when they're mixed into the first.
    two = m.a.scaled(x.a).plus(m.b.scaled(x.b))
    three = two.scaled(1).plus(m.c.scaled(x.c))
    four = three.scaled(1).plus(m.d.scaled(x.d))
    repeated_column(m.b, m.c, m.d, m.e)
    det5_is_linear(m.a, x.a, m.b, x.b, m)
    det5_is_linear(two, 1, m.c, x.c, m)
    det5_is_linear(three, 1, m.d, x.d, m)
    det5_is_linear(four, 1, m.e, x.e, m)
    det5_is_linear(target, factor, target, 0, m)
  } else {
    cramers_rule(
      m.rotated(),
      Vector { a: x.b, b: x.c, c: x.d, d: x.e, e: x.a },
      target,
      factor,
      index - 1,
    )
    rotating_keeps_the_determinant(m)
  }
}

// Whether x says how much of each column makes up the target, in fractions over the determinant.
pub spec fn Matrix.expresses(self, target: Vector, x: Vector) -> Bool {
  opaque

  @times(x) == target.scaled(@determinant())
}

// What Cramer's rule gives for that x. These are whole numbers, since nothing is divided.
pub spec fn Matrix.solution(self, target: Vector) -> Vector {
  opaque

  Vector {
    a: @with_column(0, target).determinant(),
    b: @with_column(1, target).determinant(),
    c: @with_column(2, target).determinant(),
    d: @with_column(3, target).determinant(),
    e: @with_column(4, target).determinant(),
  }
}

// When `entering` replaces a column, Bareiss's formula gives the target's new solution.
pub proof fn exchange(
  m: Matrix,
  index: Int,
  entering: Vector,
  f: Vector,
  target: Vector,
  x: Vector,
) {
  require 0 <= index < node_count, m.determinant() > 0, f.at(index) > 0
  require m.expresses(entering, f), m.expresses(target, x)

  spec next = m.with_column(index, entering)
  spec y = next.solution(target)
  claim next.determinant() == f.at(index), next.expresses(target, y), y.at(index) == x.at(index)
  claim every row in 0..node_count {
    row == index or m.determinant() * y.at(row) == f.at(index) * x.at(row) - f.at(row) * x.at(index)
  }

  (scale, pivot) = (m.determinant(), f.at(index))
  cramers_rule(m, f, entering, scale, index)
  prove next.determinant() == pivot
  cleared = x.scaled(pivot).plus(f.scaled(-x.at(index)))
  undivided = cleared.with_entry(index, scale * x.at(index))
  times_is_linear(m, x, pivot, f, -x.at(index))
  with_column_times(m, index, entering, cleared, scale * x.at(index))
  prove next.times(undivided) == target.scaled(scale * pivot)
  prove every row in 0..node_count { undivided.at(row) == scale * y.at(row) } by {
    cramers_rule(next, undivided, target, scale * pivot, row)
  }

  divide_through(next, undivided, y, target, scale, pivot)
}

proof fn times_is_linear(m: Matrix, x: Vector, p: Int, y: Vector, q: Int) {
  claim m.times(x.scaled(p).plus(y.scaled(q))) == m.times(x).scaled(p).plus(m.times(y).scaled(q))
}

proof fn with_column_times(m: Matrix, index: Int, column: Vector, x: Vector, entry: Int) {
  require 0 <= index < node_count, x.at(index) == 0
  claim m.with_column(index, column).times(x.with_entry(index, entry))
    == m.times(x).plus(column.scaled(entry))
}

proof fn divide_through(m: Matrix, x: Vector, y: Vector, target: Vector, scale: Int, factor: Int) {
  require scale > 0, every row in 0..node_count { x.at(row) == scale * y.at(row) }
  require m.times(x) == target.scaled(scale * factor)
  claim m.times(y) == target.scaled(factor)

  equal_everywhere(x, y.scaled(scale))
  prove m.times(y.scaled(scale)) == m.times(y).scaled(scale)
  cancel(m.times(y), target.scaled(factor), scale)
}

proof fn cancel(x: Vector, y: Vector, scale: Int) {
  require scale > 0, x.scaled(scale) == y.scaled(scale)
  claim x == y
}

pub proof fn equal_everywhere(x: Vector, y: Vector) {
  require every index in 0..node_count { x.at(index) == y.at(index) }
  claim x == y
}

pub proof fn unused_columns_are_ignored(m: Matrix, other: Matrix, x: Vector) {
  require every index in 0..node_count {
    m.column(index) == other.column(index) or x.at(index) == 0
  }

  claim m.times(x) == other.times(x)

  // Each of the five columns adds the same to both.
  prove m.column(0).scaled(x.at(0)) == other.column(0).scaled(x.at(0))
  prove m.column(1).scaled(x.at(1)) == other.column(1).scaled(x.at(1))
  prove m.column(2).scaled(x.at(2)) == other.column(2).scaled(x.at(2))
  prove m.column(3).scaled(x.at(3)) == other.column(3).scaled(x.at(3))
  prove m.column(4).scaled(x.at(4)) == other.column(4).scaled(x.at(4))
}
