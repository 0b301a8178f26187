// The pattern that repeats.
part proofs/cell

import ./grid { Offset, Point, Strut }
import ./shape { Cuboid }

// A cell's struts are split wherever another strut of the repeated pattern meets them on the grid.
// So two struts that overlap, even from neighboring cells, are made of the very same pieces there.
pub type Cell { pub readonly size: Cuboid, pub readonly struts: List<Strut> }
  claim every strut in @struts { holds(@size, strut) }
  claim every a in @struts {
    every b in @struts { meet_only_at_ends(a, b, @size) }
  }

pub spec fn holds(size: Cuboid, strut: Strut) -> Bool {
  size.contains(strut.low) and size.contains(strut.high)
}

// If a repeat of b passes through a grid point that's partway along a, then that repeat is a.
pub spec fn meet_only_at_ends(a: Strut, b: Strut, size: Cuboid) -> Bool {
  opaque
  every on_a: Point {
    every on_b: Point {
      if a.passes_through(on_a)
          and not a.ends_at(on_a)
          and b.passes_through(on_b)
          and is_repeat(on_a, on_b, size) {
        on_a.offset_to(a.low) == on_b.offset_to(b.low)
          and on_a.offset_to(a.high) == on_b.offset_to(b.high)
      }
    }
  }
}

// Two points of a cell are the same, or face each other across it.
pub spec fn is_repeat(a: Point, b: Point, size: Cuboid) -> Bool {
  (a.x == b.x or (a.x - b.x).abs() == size.width)
    and (a.y == b.y or (a.y - b.y).abs() == size.depth)
    and (a.z == b.z or (a.z - b.z).abs() == size.height)
}

pub fn Cell.new(size: Cuboid, struts: [Strut]) -> Cell {
  require struts.all(strut => size.contains(strut.low) and size.contains(strut.high))
  claim result.size == size

  // Splitting adds nothing to the struts that were described, and loses nothing.
  claim every piece in result.struts {
    any strut in struts { piece.is_part_of(strut) }
  }

  claim every strut in struts { is_covered(strut, result.struts) }

  joints = find_joints(size, struts)
  var pieces = Set<Strut>()
  for at, strut in struts {
    invariant every piece in pieces {
      any whole in struts { is_piece(piece, whole, joints, size) }
    }

    invariant every done in struts[..at] { is_covered(done, pieces.keys()) }

    pieces.extend(split(strut, joints, size))
  }

  proof pieces_meet_only_at_ends(pieces.keys(), struts, joints, size)
  Cell { size, struts: pieces.into_list() }
}

// From each point of the strut but the last, one of its pieces leads on.
spec fn is_covered(strut: Strut, pieces: [Strut]) -> Bool {
  every point: Point {
    if strut.passes_through(point) and point != strut.high {
      any piece in pieces { leads_on(piece, strut, point) }
    }
  }
}

spec fn leads_on(piece: Strut, strut: Strut, point: Point) -> Bool {
  piece.is_part_of(strut) and not point.is_before(piece.low) and point.is_before(piece.high)
}

fn split(strut: Strut, joints: Set<Point>, size: Cuboid) -> List<Strut> {
  proved require joints.has(wrapped(strut.low, size)) and joints.has(wrapped(strut.high, size))
  claim every piece in result { is_piece(piece, strut, joints, size) }
  claim is_covered(strut, result)

  proof grid.points_are_numbered(strut)
  steps = strut.steps()
  var pieces = List<Strut>(), low = strut.low
  for taken in 1..steps.count + 1 {
    invariant strut.passes_through(low) and strut.steps_to(low) < taken
    invariant joints.has(wrapped(low, size))
    invariant every point: Point {
      if strut.passes_through(point) and point.is_before(low) {
        any piece in pieces { leads_on(piece, strut, point) }
      }
    }

    invariant every point: Point {
      if strut.passes_through(point) and strut.steps_to(low) < strut.steps_to(point) < taken {
        not joints.has(wrapped(point, size))
      }
    }

    high = strut.low.moved(steps.step, taken)
    proof grid.steps_stay_on_strut(strut, high, taken)
    if joints.has(wrapped(high, size)) {
      pieces.push(Strut { low, high })
      low = high
    }
  }

  pieces
}

// Finds the wrapped points where a strut ends, or where two struts cross.
fn find_joints(size: Cuboid, struts: [Strut]) -> Set<Point> {
  claim has_all_joints(result, struts, size)

  var joints = Set<Point>(), first_direction = Map<Point, Offset>()
  for at, strut in struts {
    joints.add(wrapped(strut.low, size))
    joints.add(wrapped(strut.high, size))
    steps = strut.steps()
    proof grid.points_are_numbered(strut)
    for taken in 1..steps.count {
      invariant every done in struts[..at] { is_noted(done, joints, first_direction, size) }
      invariant joints.has(wrapped(strut.low, size)) and joints.has(wrapped(strut.high, size))
      invariant every passed: Point {
        if strut.passes_through(passed) and strut.steps_to(passed) < taken {
          joints.has(wrapped(passed, size))
            or first_direction.get(wrapped(passed, size)) == steps.step
        }
      }

      on_strut = strut.low.moved(steps.step, taken)
      proof grid.steps_stay_on_strut(strut, on_strut, taken)
      point = wrapped(on_strut, size)
      if first_direction.get_or_insert(point, steps.step) != steps.step { joints.add(point) }
    }
  }

  joints
}

// A point on one of the cell's far faces is also on the near face of the next cell.
fn wrapped(point: Point, size: Cuboid) -> Point {
  Point { x: point.x % size.width, y: point.y % size.depth, z: point.z % size.height }
}
