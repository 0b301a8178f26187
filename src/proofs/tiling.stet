// Shows that tiling visits every cell that reaches the shape.
part of tiling

// The struts are those of the cells that come before the one at `next`.
spec fn is_tiled_up_to(
  next: Offset,
  struts: Set<Strut>,
  cell: Cell,
  shape: Shape,
  trim: Trim,
) -> Bool {
  (every strut in struts { is_tiled(strut, cell, shape, trim) })
    and (every corner: Offset {
      every strut: Strut {
        if is_corner(corner, cell.size)
            and comes_before(corner, next)
            and is_from_cell(strut, cell, corner, shape, trim) {
          struts.has(strut)
        }
      }
    })
}

spec fn comes_before(a: Offset, b: Offset) -> Bool {
  a.z < b.z or (a.z == b.z and (a.y < b.y or (a.y == b.y and a.x < b.x)))
}

proof fn far_cells_give_nothing(cell: Cell, shape: Shape, trim: Trim) {
  claim every corner: Offset {
    every strut: Strut {
      if is_from_cell(strut, cell, corner, shape, trim) {
        is_inside(strut, shape)
          and -cell.size.width <= corner.x <= shape.bounds().width
          and -cell.size.depth <= corner.y <= shape.bounds().depth
          and -cell.size.height <= corner.z <= shape.bounds().height
      }
    }
  } by {
    prove every placed: Strut {
      if placed.passes_through(strut.low) { placed.spans(strut.low) }
    } by {
      grid.points_are_spanned(placed)
    }
  }
}

proof fn corners_are_apart(corner: Offset, size: Cuboid) {
  require is_corner(corner, size)
  claim every other: Offset {
    if is_corner(other, size) {
      is_same_or_apart(other.x, corner.x, size.width)
        and is_same_or_apart(other.y, corner.y, size.depth)
        and is_same_or_apart(other.z, corner.z, size.height)
    }
  } by {
    multiples_are_apart(other.x, corner.x, size.width)
    multiples_are_apart(other.y, corner.y, size.depth)
    multiples_are_apart(other.z, corner.z, size.height)
  }
}

spec fn is_same_or_apart(a: Int, b: Int, side: Int) -> Bool { a == b or (a - b).abs() >= side }

proof fn multiples_are_apart(a: Int, b: Int, side: Int) {
  require side > 0, a % side == 0, b % side == 0
  claim is_same_or_apart(a, b, side)

  prove a - b == side * (a / side - b / side)
}
