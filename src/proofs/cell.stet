// Shows that struts which are split at every joint meet only at their ends.
part of cell

// The piece runs from one joint on the strut to the next.
spec fn is_piece(piece: Strut, strut: Strut, joints: Set<Point>, size: Cuboid) -> Bool {
  piece.is_part_of(strut)
    and joints.has(wrapped(piece.low, size))
    and joints.has(wrapped(piece.high, size))
    and every point: Point {
      if strut.passes_through(point)
          and piece.low.is_before(point)
          and point.is_before(piece.high) {
        not joints.has(wrapped(point, size))
      }
    }
}

// The strut's ends are joints, and at its other points there's a joint or its own direction.
spec fn is_noted(
  strut: Strut,
  joints: Set<Point>,
  directions: Map<Point, Offset>,
  size: Cuboid,
) -> Bool {
  joints.has(wrapped(strut.low, size))
    and joints.has(wrapped(strut.high, size))
    and every point: Point {
      if strut.passes_through(point) {
        joints.has(wrapped(point, size))
          or directions.get(wrapped(point, size)) == strut.steps().step
      }
    }
}

spec fn has_all_joints(joints: Set<Point>, struts: [Strut], size: Cuboid) -> Bool {
  (every strut in struts {
    joints.has(wrapped(strut.low, size)) and joints.has(wrapped(strut.high, size))
  })
    and (every a in struts {
      every b in struts { cross_only_at_joints(a, b, joints, size) }
    })
}

spec fn cross_only_at_joints(a: Strut, b: Strut, joints: Set<Point>, size: Cuboid) -> Bool {
  every on_a: Point {
    every on_b: Point {
      if a.passes_through(on_a)
          and b.passes_through(on_b)
          and wrapped(on_a, size) == wrapped(on_b, size) {
        joints.has(wrapped(on_a, size)) or a.steps().step == b.steps().step
      }
    }
  }
}

proof fn repeats_wrap_alike(a: Point, b: Point, size: Cuboid) {
  require size.contains(a), size.contains(b), is_repeat(a, b, size)
  claim wrapped(a, size) == wrapped(b, size)
}

proof fn pieces_meet_only_at_ends(
  pieces: [Strut],
  struts: [Strut],
  joints: Set<Point>,
  size: Cuboid,
) {
  require every strut in struts { holds(size, strut) }
  require has_all_joints(joints, struts, size)
  require every piece in pieces {
    any strut in struts { is_piece(piece, strut, joints, size) }
  }

  claim every piece in pieces { holds(size, piece) } by {
    if struts.first_where(strut => is_piece(piece, strut, joints, size)) is some(strut) {
      grid.points_are_spanned(strut)
    }
  }

  claim every a in pieces {
    every b in pieces { meet_only_at_ends(a, b, size) }
  } by {
    if struts.first_where(strut => is_piece(a, strut, joints, size)) is some(whole_a)
        and struts.first_where(strut => is_piece(b, strut, joints, size)) is some(whole_b) {
      two_pieces_meet_only_at_ends(a, whole_a, b, whole_b, joints, size)
    }
  }
}

proof fn two_pieces_meet_only_at_ends(
  a: Strut,
  whole_a: Strut,
  b: Strut,
  whole_b: Strut,
  joints: Set<Point>,
  size: Cuboid,
) {
  require holds(size, whole_a), is_piece(a, whole_a, joints, size)
  require holds(size, whole_b), is_piece(b, whole_b, joints, size)
  require cross_only_at_joints(whole_a, whole_b, joints, size)
  claim meet_only_at_ends(a, b, size)

  grid.part_has_points_between(a, whole_a)
  grid.part_has_points_between(b, whole_b)
  grid.points_are_spanned(whole_a)
  grid.points_are_spanned(whole_b)
  prove every on_a: Point {
    every on_b: Point {
      if a.passes_through(on_a)
          and not a.ends_at(on_a)
          and b.passes_through(on_b)
          and is_repeat(on_a, on_b, size) {
        on_a.offset_to(a.low) == on_b.offset_to(b.low)
          and on_a.offset_to(a.high) == on_b.offset_to(b.high)
      }
    }
  } by {
    repeats_wrap_alike(on_a, on_b, size)

    // The point isn't a joint, so both pieces run through it, and in the same direction.
    prove not b.ends_at(on_b) and whole_a.steps().step == whole_b.steps().step

    // Neither stops short of the other, since its end would have split the other.
    spec in_a = Place { whole: whole_a, piece: a, point: on_a }
    spec in_b = Place { whole: whole_b, piece: b, point: on_b }
    end_is_not_partway(in_a, a.low, in_b, joints, size)
    end_is_not_partway(in_a, a.high, in_b, joints, size)
    end_is_not_partway(in_b, b.low, in_a, joints, size)
    end_is_not_partway(in_b, b.high, in_a, joints, size)
    same_steps_give_same_offset(in_a, a.low, in_b, b.low)
    same_steps_give_same_offset(in_a, a.high, in_b, b.high)
  }
}

// A point on a piece of a strut.
spec data Place { whole: Strut, piece: Strut, point: Point }

spec fn Place.is_partway(self, joints: Set<Point>, size: Cuboid) -> Bool {
  holds(size, @whole)
    and is_piece(@piece, @whole, joints, size)
    and @whole.passes_through(@point)
    and @piece.low.is_before(@point)
    and @point.is_before(@piece.high)
}

// This is negative for a point that comes earlier on the strut.
spec fn Place.steps_to(self, other: Point) -> Int {
  @whole.steps_to(other) - @whole.steps_to(@point)
}

proof fn end_is_not_partway(a: Place, end: Point, b: Place, joints: Set<Point>, size: Cuboid) {
  require a.is_partway(joints, size), b.is_partway(joints, size), a.piece.ends_at(end)
  require is_repeat(a.point, b.point, size), a.whole.steps().step == b.whole.steps().step
  claim if end == a.piece.low { a.steps_to(end) <= b.steps_to(b.piece.low) }
  claim if end == a.piece.high { a.steps_to(end) >= b.steps_to(b.piece.high) }

  grid.points_are_numbered(a.whole)
  grid.points_are_numbered(b.whole)
  if b.steps_to(b.piece.low) < a.steps_to(end) < b.steps_to(b.piece.high) {
    spec taken = b.whole.steps_to(b.point) + a.steps_to(end)
    spec repeat = b.whole.point_at(taken)
    grid.steps_stay_on_strut(b.whole, repeat, taken)
    same_steps_give_same_offset(a, end, b, repeat)
    grid.points_are_spanned(a.whole)
    repeats_wrap_alike(end, repeat, size)
    prove b.piece.low.is_before(repeat) and repeat.is_before(b.piece.high)
  }
}

proof fn same_steps_give_same_offset(a: Place, to_a: Point, b: Place, to_b: Point) {
  require a.whole.passes_through(a.point), a.whole.passes_through(to_a)
  require b.whole.passes_through(b.point), b.whole.passes_through(to_b)
  require a.whole.steps().step == b.whole.steps().step, a.steps_to(to_a) == b.steps_to(to_b)
  claim a.point.offset_to(to_a) == b.point.offset_to(to_b)

  grid.steps_reach(a.whole, a.point)
  grid.steps_reach(a.whole, to_a)
  grid.steps_reach(b.whole, b.point)
  grid.steps_reach(b.whole, to_b)
}
