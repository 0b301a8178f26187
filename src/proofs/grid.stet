// Shows that a strut's steps visit every grid point on its center line, in order.
part of grid

// Two numbers are a common divisor times two quotients, and a sum of the quotients' multiples is 1.
spec data Euclid { divisor: Int, a_quotient: Int, b_quotient: Int, a_times: Int, b_times: Int }

spec fn euclid(a: Int, b: Int) -> Euclid {
  decreases b.abs()
  claim a == result.divisor * result.a_quotient and b == result.divisor * result.b_quotient
  claim result.divisor == a * result.a_times + b * result.b_times
  claim result.divisor >= 0

  if b == 0 {
    sign = if a < 0 { -1 } else { 1 }
    return Euclid { divisor: a * sign, a_quotient: sign, b_quotient: 0, a_times: sign, b_times: 0 }
  }

  rest = euclid(b, a % b)
  Euclid {
    divisor: rest.divisor,
    a_quotient: a / b * rest.a_quotient + rest.b_quotient,
    b_quotient: rest.a_quotient,
    a_times: rest.b_times,
    b_times: rest.a_times - a / b * rest.b_times,
  }
}

type Span = Int where -3 * max_length <= it <= 3 * max_length

proof fn euclid_finds_gcd(a: Span, b: Span) {
  claim euclid(a, b).divisor == a.gcd(b)

  spec found = euclid(a, b)
  spec gcd = a.gcd(b)
  if a != 0 or b != 0 {
    // What's found divides the gcd.
    prove gcd % found.divisor == 0

    // The gcd divides it too, so they're equal.
    prove found.divisor == gcd * (a / gcd * found.a_times + b / gcd * found.b_times)
  }
}

// Multiplying a strut's step by these, and adding up, gives 1. So no shorter step is in line with
// it.
spec data Weights { x: Int, y: Int, z: Int }

spec fn weights(strut: Strut) -> Weights {
  span = strut.span()
  level = euclid(span.x, span.y)
  all = euclid(level.divisor, span.z)
  Weights { x: level.a_times * all.a_times, y: level.b_times * all.a_times, z: all.b_times }
}

proof fn step_is_shortest(strut: Strut, step: Offset) {
  require step == strut.steps().step
  claim step.x * weights(strut).x + step.y * weights(strut).y + step.z * weights(strut).z == 1

  spec span = strut.span()
  spec count = strut.steps().count
  spec w = weights(strut)

  // The count is the gcd of all three spans, so it's a sum of their multiples.
  euclid_finds_gcd(span.x, span.y)
  euclid_finds_gcd(span.x.gcd(span.y), span.z)
  prove count == count * (step.x * w.x + step.y * w.y + step.z * w.z)
}

// How many steps lead from the strut's low end to a point on it.
pub spec fn Strut.steps_to(self, point: Point) -> Int {
  opaque
  (point.x - @low.x) * weights(self).x
    + (point.y - @low.y) * weights(self).y
    + (point.z - @low.z) * weights(self).z
}

pub proof fn steps_reach(strut: Strut, point: Point) {
  require strut.passes_through(point)
  claim point.is_steps_from(strut.low, strut.steps().step, strut.steps_to(point))
  claim 0 <= strut.steps_to(point) <= strut.steps().count

  spec step = strut.steps().step
  spec count = strut.steps().count
  spec w = weights(strut)
  spec x = point.x - strut.low.x
  spec y = point.y - strut.low.y
  spec z = point.z - strut.low.z
  step_is_shortest(strut, step)
  prove x * step.y * count == y * step.x * count
  prove y * step.z * count == z * step.y * count
  prove z * step.x * count == x * step.z * count
  prove x * step.y == y * step.x and y * step.z == z * step.y and z * step.x == x * step.z
  prove strut.steps_to(point) == x * w.x + y * w.y + z * w.z
  prove point.is_steps_from(strut.low, step, strut.steps_to(point))
  steps_are_in_order(strut, point, strut.steps_to(point), strut.high, count)
}

proof fn steps_are_in_order(strut: Strut, a: Point, to_a: Int, b: Point, to_b: Int) {
  require a.is_steps_from(strut.low, strut.steps().step, to_a)
  require b.is_steps_from(strut.low, strut.steps().step, to_b)
  claim a.is_before(b) == (to_a < to_b) and b.is_before(a) == (to_b < to_a)
}

pub proof fn steps_stay_on_strut(strut: Strut, point: Point, taken: Int) {
  require 0 <= taken <= strut.steps().count
  require point.is_steps_from(strut.low, strut.steps().step, taken)
  claim strut.passes_through(point) and strut.steps_to(point) == taken

  steps_are_in_order(strut, strut.low, 0, point, taken)
  steps_reach(strut, point)
}

// Lets other proofs treat a strut as a row of numbered points, and do no geometry.
pub proof fn points_are_numbered(strut: Strut) {
  claim strut.steps_to(strut.low) == 0 and strut.steps_to(strut.high) == strut.steps().count
  claim every point: Point {
    if strut.passes_through(point) { 0 <= strut.steps_to(point) <= strut.steps().count }
  } by {
    steps_reach(strut, point)
  }

  claim every a: Point {
    every b: Point {
      if strut.passes_through(a) and strut.passes_through(b) {
        a.is_before(b) == (strut.steps_to(a) < strut.steps_to(b))
          and (a == b) == (strut.steps_to(a) == strut.steps_to(b))
      }
    }
  } by {
    steps_reach(strut, a)
    steps_reach(strut, b)
    steps_are_in_order(strut, a, strut.steps_to(a), b, strut.steps_to(b))
  }
}

pub spec fn Strut.point_at(self, taken: Int) -> Point {
  opaque

  require 0 <= taken <= @steps().count
  claim result.is_steps_from(@low, @steps().step, taken) and @spans(result)

  step = @steps().step
  proof steps_stay_between(@low.x, @high.x, step.x, @steps().count, taken)
  proof steps_stay_between(@low.y, @high.y, step.y, @steps().count, taken)
  proof steps_stay_between(@low.z, @high.z, step.z, @steps().count, taken)
  Point { x: @low.x + step.x * taken, y: @low.y + step.y * taken, z: @low.z + step.z * taken }
}

pub proof fn step_leads_to_neighbor(strut: Strut, point: Point, next: Point, times: Int) {
  require strut.passes_through(point), next.is_steps_from(point, strut.steps().step, times)
  require 0 <= strut.steps_to(point) + times <= strut.steps().count
  claim strut.passes_through(next) and strut.steps_to(next) == strut.steps_to(point) + times

  steps_reach(strut, point)
  steps_stay_on_strut(strut, next, strut.steps_to(point) + times)
}

// The point is in the box that has the strut as a diagonal.
pub spec fn Strut.spans(self, point: Point) -> Bool {
  min(@low.x, @high.x) <= point.x <= max(@low.x, @high.x)
    and min(@low.y, @high.y) <= point.y <= max(@low.y, @high.y)
    and @low.z <= point.z <= @high.z
}

proof fn steps_stay_between(from: Int, to: Int, step: Int, count: Int, taken: Int) {
  require to == from + step * count, 0 <= taken <= count
  claim min(from, to) <= from + step * taken <= max(from, to)
}

pub proof fn points_are_spanned(strut: Strut) {
  claim every point: Point {
    if strut.passes_through(point) { strut.spans(point) }
  }
}

// A part has exactly those points of the whole that are between its ends.
pub proof fn part_has_points_between(part: Strut, whole: Strut) {
  require part.is_part_of(whole)
  claim every point: Point {
    part.passes_through(point)
      == (whole.passes_through(point)
        and not point.is_before(part.low)
        and not part.high.is_before(point))
  } by {
    part_is_in_line(part, whole, point)
  }
}

proof fn part_is_in_line(part: Strut, whole: Strut, point: Point) {
  require part.is_part_of(whole)
  claim part.passes_through(point)
    == (whole.passes_through(point)
      and not point.is_before(part.low)
      and not part.high.is_before(point))

  spec step = whole.steps().step
  spec first = whole.steps_to(part.low)
  spec last = whole.steps_to(part.high)
  steps_reach(whole, part.low)
  steps_reach(whole, part.high)
  any_step_gives_line(part, step, last - first, point)
}

proof fn any_step_gives_line(strut: Strut, step: Offset, count: Int, point: Point) {
  require count > 0, strut.high.is_steps_from(strut.low, step, count)
  claim strut.passes_through(point)
    == (is_in_line(point, strut.low, step)
      and not point.is_before(strut.low)
      and not strut.high.is_before(point))
}
