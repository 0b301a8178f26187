// Points and struts on the whole-number grid. z is the height above the base.
part proofs/grid

// The longest side of a cell or a shape, in grid steps. It keeps the arithmetic exact, and is a
// meter even on a grid of one micrometer.
pub const max_length = 1_000_000

pub type Length = Int where 1 <= it <= max_length

// Before it's trimmed, a tiled cell may stick out of its shape by up to its own size.
pub type Coordinate = Int where -max_length <= it <= 2 * max_length

pub data Point { x: Coordinate, y: Coordinate, z: Coordinate }

pub Point is Shown {
  fn text(self) -> Text { "({@x}, {@y}, {@z})" }
}

pub fn Point.is_on_base(self) -> Bool { @z == 0 }

// Orders points from the bottom up, then from front to back, then from left to right.
pub fn Point.is_before(self, other: Point) -> Bool {
  if @z != other.z { @z < other.z } else if @y != other.y { @y < other.y } else { @x < other.x }
}

pub data Offset { x: Int, y: Int, z: Int }

pub fn Point.moved(self, offset: Offset, times: Int = 1) -> Point {
  Point { x: @x + offset.x * times, y: @y + offset.y * times, z: @z + offset.z * times }
}

pub fn Point.offset_to(self, other: Point) -> Offset {
  Offset { x: other.x - @x, y: other.y - @y, z: other.z - @z }
}

pub spec fn Point.is_steps_from(self, start: Point, step: Offset, count: Int) -> Bool {
  @x == start.x + step.x * count
    and @y == start.y + step.y * count
    and @z == start.z + step.z * count
}

// The ends are in order, so a strut has just one spelling, whichever way it was described.
pub data Strut { low: Point, high: Point } where low.is_before(high)

// Returns none if the two points are the same.
pub fn Strut.between(a: Point, b: Point) -> Strut? {
  claim (result is none) == (a == b)
  claim if result is some(strut) { strut.ends_at(a) and strut.ends_at(b) }

  if a == b { return none }
  if a.is_before(b) { Strut { low: a, high: b } } else { Strut { low: b, high: a } }
}

pub fn Strut.ends_at(self, point: Point) -> Bool { @low == point or @high == point }

// The point is on the strut's center line: in line with its ends, and at one or between them.
pub spec fn Strut.passes_through(self, point: Point) -> Bool {
  opaque

  claim if result { not point.is_before(@low) and not @high.is_before(point) }
  claim if @ends_at(point) { result }

  is_in_line(point, @low, @span()) and not point.is_before(@low) and not @high.is_before(point)
}

// The way from `start` to the point is parallel to `direction`, since their cross product is 0.
spec fn is_in_line(point: Point, start: Point, direction: Offset) -> Bool {
  (x, y, z) = (point.x - start.x, point.y - start.y, point.z - start.z)
  x * direction.y == y * direction.x
    and y * direction.z == z * direction.y
    and z * direction.x == x * direction.z
}

pub spec fn Strut.is_part_of(self, whole: Strut) -> Bool {
  whole.passes_through(@low) and whole.passes_through(@high)
}

pub spec fn Strut.meets_only_at_ends(self, other: Strut) -> Bool {
  every point: Point {
    if @passes_through(point) and other.passes_through(point) {
      @ends_at(point) and other.ends_at(point)
    }
  }
}

// The two have some length in common. That runs between two of their ends, which are on the grid.
pub spec fn Strut.overlaps(self, other: Strut) -> Bool {
  any common: Strut { common.is_part_of(self) and common.is_part_of(other) }
}

pub fn Strut.moved(self, offset: Offset) -> Strut {
  Strut { low: @low.moved(offset), high: @high.moved(offset) }
}

pub fn Strut.span(self) -> Offset { @low.offset_to(@high) }

// A strut passes through a grid point after each of `count` equal steps from its low end.
pub data Steps { step: Offset, count: Int }

pub fn Strut.steps(self) -> Steps {
  claim result.count >= 1 and @high.is_steps_from(@low, result.step, result.count)

  span = @span()
  count = span.x.gcd(span.y).gcd(span.z)
  Steps { step: Offset { x: span.x / count, y: span.y / count, z: span.z / count }, count }
}

// The angle above the horizontal, for people to read. The support module makes the decisions.
pub fn Strut.degrees(self) -> F64 {
  span = @span()
  F64(span.z).atan2(F64(span.x).hypot(F64(span.y))).to_degrees()
}
