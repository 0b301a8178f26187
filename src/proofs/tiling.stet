// Shows that tiling visits every cell that reaches the shape, and that what it places never
// overlaps.
part of tiling

// The struts are those of the cells that come before the one at `next`.
spec fn is_tiled_up_to(
  next: Offset,
  struts: Set<Strut>,
  cell: Cell,
  shape: Shape,
  trim: Trim,
) -> Bool {
  (every strut in struts { is_tiled(strut, cell, shape, trim) })
    and (every corner: Offset {
      every strut: Strut {
        if is_corner(corner, cell.size)
            and comes_before(corner, next)
            and is_from_cell(strut, cell, corner, shape, trim) {
          struts.has(strut)
        }
      }
    })
}

spec fn comes_before(a: Offset, b: Offset) -> Bool {
  a.z < b.z or (a.z == b.z and (a.y < b.y or (a.y == b.y and a.x < b.x)))
}

proof fn far_cells_give_nothing(cell: Cell, shape: Shape, trim: Trim) {
  claim every corner: Offset {
    every strut: Strut {
      if is_from_cell(strut, cell, corner, shape, trim) {
        is_inside(strut, shape)
          and -cell.size.width <= corner.x <= shape.bounds().width
          and -cell.size.depth <= corner.y <= shape.bounds().depth
          and -cell.size.height <= corner.z <= shape.bounds().height
      }
    }
  } by {
    prove every placed: Strut {
      if placed.passes_through(strut.low) { placed.spans(strut.low) }
    }
  }
}

proof fn corners_are_apart(corner: Offset, size: Cuboid) {
  require is_corner(corner, size)
  claim every other: Offset {
    if is_corner(other, size) {
      is_same_or_apart(other.x, corner.x, size.width)
        and is_same_or_apart(other.y, corner.y, size.depth)
        and is_same_or_apart(other.z, corner.z, size.height)
    }
  }
}

spec fn is_same_or_apart(a: Int, b: Int, side: Int) -> Bool { a == b or (a - b).abs() >= side }

// Where a tiled strut came from.
spec data Origin { piece: Strut, corner: Offset, placed: Strut }

spec fn Origin.gives(self, strut: Strut, cell: Cell, shape: Shape, trim: Trim) -> Bool {
  cell.struts.has(@piece)
    and is_corner(@corner, cell.size)
    and is_moved(@placed, @piece, @corner)
    and is_trimmed(strut, @placed, shape, trim)
}

proof fn has_origin(strut: Strut, cell: Cell, shape: Shape, trim: Trim) {
  require is_tiled(strut, cell, shape, trim)
  claim any origin: Origin { origin.gives(strut, cell, shape, trim) }
}

proof fn tiled_struts_meet_only_at_ends(a: Strut, b: Strut, cell: Cell, shape: Shape, trim: Trim) {
  require is_tiled(a, cell, shape, trim), is_tiled(b, cell, shape, trim)
  claim a == b or a.meets_only_at_ends(b)

  // Each is what's left of some strut of the pattern.
  has_origin(a, cell, shape, trim)
  has_origin(b, cell, shape, trim)  // This may be the same strut, or another.
  prove every from_a: Origin {
    every from_b: Origin {
      every point: Point {
        if from_a.gives(a, cell, shape, trim)
            and from_b.gives(b, cell, shape, trim)
            and a.passes_through(point)
            and b.passes_through(point) {
          a == b or (a.ends_at(point) and b.ends_at(point))
        }
      }
    }
  } by {
    // A point partway along either is partway along its origin too, so they have the same origin.
    grid.part_has_points_between(a, from_a.placed)
    grid.part_has_points_between(b, from_b.placed)
    if not a.ends_at(point) { placed_once(from_a, from_b, point, cell) }
    if not b.ends_at(point) { placed_once(from_b, from_a, point, cell) }
  }
}

// Only one strut of the pattern passes through a grid point that's partway along it.
proof fn placed_once(a: Origin, b: Origin, point: Point, pattern: Cell) {
  require pattern.struts.has(a.piece),
    is_corner(a.corner, pattern.size),
    is_moved(a.placed, a.piece, a.corner)
  require pattern.struts.has(b.piece),
    is_corner(b.corner, pattern.size),
    is_moved(b.placed, b.piece, b.corner)
  require a.placed.passes_through(point),
    not a.placed.ends_at(point),
    b.placed.passes_through(point)
  claim a.placed == b.placed

  spec on_a = a.in_cell(point)
  spec on_b = b.in_cell(point)
  grid.points_are_spanned(a.piece)
  grid.points_are_spanned(b.piece)
  prove pattern.size.contains(on_a) and pattern.size.contains(on_b)
  prove cell.is_repeat(on_a, on_b, pattern.size)
  prove cell.meet_only_at_ends(a.piece, b.piece, pattern.size)
}

// The point of the cell that was placed at this one.
spec fn Origin.in_cell(self, point: Point) -> Point {
  opaque

  require is_moved(@placed, @piece, @corner), @placed.passes_through(point)
  claim result.offset_to(point) == @corner and @piece.passes_through(result)

  proof grid.points_are_spanned(@placed)

  Point { x: point.x - @corner.x, y: point.y - @corner.y, z: point.z - @corner.z }
}
