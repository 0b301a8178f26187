// Repeats a cell through a shape.
part proofs/tiling

import ./cell { Cell }
import ./grid { Offset, Point, Strut }
import ./shape { Cuboid, Shape }

// What happens to a strut that crosses the boundary.
pub type Trim =
  | cut   // It's shortened to the grid points that are inside.
  | drop  // It's left out.

// The strut is what trimming leaves of one in the endless pattern.
pub spec fn is_tiled(strut: Strut, cell: Cell, shape: Shape, trim: Trim) -> Bool {
  any corner: Offset {
    is_corner(corner, cell.size) and is_from_cell(strut, cell, corner, shape, trim)
  }
}

spec fn is_corner(corner: Offset, size: Cuboid) -> Bool {
  corner.x % size.width == 0 and corner.y % size.depth == 0 and corner.z % size.height == 0
}

spec fn is_from_cell(strut: Strut, cell: Cell, corner: Offset, shape: Shape, trim: Trim) -> Bool {
  opaque
  any piece in cell.struts {
    any placed: Strut {
      is_moved(placed, piece, corner) and is_trimmed(strut, placed, shape, trim)
    }
  }
}

spec fn is_moved(placed: Strut, piece: Strut, offset: Offset) -> Bool {
  piece.low.offset_to(placed.low) == offset and piece.high.offset_to(placed.high) == offset
}

// Cutting keeps every grid point of the strut that's inside, and dropping keeps all of it or none.
spec fn is_trimmed(kept: Strut, whole: Strut, shape: Shape, trim: Trim) -> Bool {
  is_inside(kept, shape) and kept.is_part_of(whole) and match trim {
    :cut => every point: Point {
      if whole.passes_through(point) and shape.contains(point) { kept.passes_through(point) }
    }
    :drop => kept == whole
  }
}

// Returns what's inside the shape of a pattern that repeats in every direction, with a cell's
// corner at the origin. A strut that neighboring cells share is one member of the set.
pub fn tile(cell: Cell, shape: Shape, trim: Trim) -> Set<Strut> {
  claim every strut in result { is_inside(strut, shape) }
  claim every strut: Strut { result.has(strut) == is_tiled(strut, cell, shape, trim) }
  claim every a in result {
    every b in result { a == b or a.meets_only_at_ends(b) }
  } by {
    tiled_struts_meet_only_at_ends(a, b, cell, shape, trim)
  }

  bounds = shape.bounds()
  size = cell.size
  var struts = Set<Strut>()

  proof far_cells_give_nothing(cell, shape, trim)

  // The cells just outside the shape count too, since their faces may lie on its boundary.
  for z in -size.height..=bounds.height by size.height {
    invariant is_tiled_up_to(
      Offset { x: -size.width, y: -size.depth, z },
      struts,
      cell,
      shape,
      trim,
    )

    for y in -size.depth..=bounds.depth by size.depth {
      invariant is_tiled_up_to(Offset { x: -size.width, y, z }, struts, cell, shape, trim)

      for x in -size.width..=bounds.width by size.width {
        invariant is_tiled_up_to(Offset { x, y, z }, struts, cell, shape, trim)

        proof corners_are_apart(Offset { x, y, z }, size)
        add_cell(edit struts, cell, Offset { x, y, z }, shape, trim)
      }
    }
  }

  struts
}

fn add_cell(edit struts: Set<Strut>, cell: Cell, corner: Offset, shape: Shape, trim: Trim) {
  claim every strut: Strut {
    struts.has(strut) == ((old struts).has(strut) or is_from_cell(strut, cell, corner, shape, trim))
  }

  for at, piece in cell.struts {
    invariant every strut: Strut {
      struts.has(strut)
        == ((old struts).has(strut) or any done in cell.struts[..at] {
          any placed: Strut {
            is_moved(placed, done, corner) and is_trimmed(strut, placed, shape, trim)
          }
        })
    }

    if trimmed(piece.moved(corner), shape, trim) is some(kept) { struts.add(kept) }
  }
}

pub fn is_inside(strut: Strut, shape: Shape) -> Bool {
  shape.contains(strut.low) and shape.contains(strut.high)
}

fn trimmed(strut: Strut, shape: Shape, trim: Trim) -> Strut? {
  claim every kept: Strut { (result == kept) == is_trimmed(kept, strut, shape, trim) }

  if is_inside(strut, shape) { return strut }
  match trim {
    :cut => cut_back(strut, shape)
    :drop => none
  }
}

// Moves each end inward until it's in the shape. Returns none if the ends meet.
fn cut_back(strut: Strut, shape: Shape) -> Strut? {
  claim every kept: Strut { (result == kept) == is_trimmed(kept, strut, shape, :cut) }

  proof grid.points_are_numbered(strut)
  step = strut.steps().step
  var low = strut.low, high = strut.high
  while not shape.contains(low) {
    invariant every point: Point {
      if strut.passes_through(point) and point.is_before(low) { not shape.contains(point) }
    }

    if low == high { return none }
    spec outside = low
    low = low.moved(step)
    proof grid.step_leads_to_neighbor(strut, outside, low, 1)
  }

  while not shape.contains(high) {
    invariant every point: Point {
      if strut.passes_through(point) and high.is_before(point) { not shape.contains(point) }
    }

    spec outside = high
    high = high.moved(step, times: -1)
    proof grid.step_leads_to_neighbor(strut, outside, high, -1)
  }

  proof if low != high { grid.part_has_points_between(Strut { low, high }, strut) }
  Strut.between(low, high)
}
