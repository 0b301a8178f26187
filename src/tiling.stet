// Repeats a cell through a shape.
import ./cell { Cell }
import ./grid { Offset, Strut }
import ./shape { Shape }

// What happens to a strut that crosses the boundary.
pub type Trim =
  | cut   // It's shortened to the grid points that are inside.
  | drop  // It's left out.

// Returns what's inside the shape of a pattern that repeats in every direction, with a cell's
// corner at the origin. A strut that neighboring cells share is one member of the set.
pub fn tile(cell: Cell, shape: Shape, trim: Trim) -> Set<Strut> {
  claim every strut in result { is_inside(strut, shape) }

  bounds = shape.bounds()
  size = cell.size
  var struts = Set<Strut>()

  // The cells just outside the shape count too, since their faces may lie on its boundary.
  for z in -size.height..=bounds.height by size.height {
    for y in -size.depth..=bounds.depth by size.depth {
      for x in -size.width..=bounds.width by size.width {
        for strut in cell.struts {
          if trimmed(strut.moved(Offset { x, y, z }), shape, trim) is some(kept) {
            struts.add(kept)
          }
        }
      }
    }
  }

  struts
}

pub fn is_inside(strut: Strut, shape: Shape) -> Bool {
  shape.contains(strut.low) and shape.contains(strut.high)
}

fn trimmed(strut: Strut, shape: Shape, trim: Trim) -> Strut? {
  claim if result is some(kept) { is_inside(kept, shape) }

  if is_inside(strut, shape) { return strut }
  match trim {
    :cut => cut_back(strut, shape)
    :drop => none
  }
}

// Moves each end inward until it's in the shape. Returns none if the ends meet.
fn cut_back(strut: Strut, shape: Shape) -> Strut? {
  step = strut.steps().step
  var low = strut.low, high = strut.high
  while not shape.contains(low) {
    if low == high { return none }
    low = low.moved(step)
  }

  while not shape.contains(high) { high = high.moved(step, times: -1) }
  Strut.between(low, high)
}
