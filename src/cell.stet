// The pattern that repeats.
import ./grid { Offset, Point, Strut }
import ./shape { Cuboid }

// A cell's struts are split wherever another strut of the repeated pattern meets them on the grid.
// So two struts that overlap, even from neighboring cells, are made of the very same pieces there.
pub type Cell { pub readonly size: Cuboid, pub readonly struts: List<Strut> }

pub fn Cell.new(size: Cuboid, struts: [Strut]) -> Cell {
  require struts.all(strut => size.contains(strut.low) and size.contains(strut.high))

  joints = find_joints(size, struts)
  var pieces = Set<Strut>()
  for strut in struts {
    steps = strut.steps()
    var low = strut.low
    for taken in 1..=steps.count {
      high = strut.low.moved(steps.step, taken)
      if joints.has(wrapped(high, size)) {
        pieces.add(Strut { low, high })
        low = high
      }
    }
  }

  Cell { size, struts: pieces.into_list() }
}

// Finds the wrapped points where a strut ends, or where two struts cross.
fn find_joints(size: Cuboid, struts: [Strut]) -> Set<Point> {
  var joints = Set<Point>(), first_direction = Map<Point, Offset>()
  for strut in struts {
    joints.add(wrapped(strut.low, size))
    joints.add(wrapped(strut.high, size))
    steps = strut.steps()
    for taken in 1..steps.count {
      point = wrapped(strut.low.moved(steps.step, taken), size)
      if first_direction.get_or_insert(point, steps.step) != steps.step { joints.add(point) }
    }
  }

  joints
}

// A point on one of the cell's far faces is also on the near face of the next cell.
fn wrapped(point: Point, size: Cuboid) -> Point {
  Point { x: point.x % size.width, y: point.y % size.depth, z: point.z % size.height }
}
