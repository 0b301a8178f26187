// Keeps the struts that connect to the base, and joins their ends into points.
import ./grid { Point, Strut }

// The points are in order from the bottom up, and the struts in order of discovery from the base.
pub type Lattice { pub readonly points: List<Point>, pub readonly struts: List<Strut> }
  claim every i in 0..@struts.size {
    every j in 0..i { @struts[i] != @struts[j] }
  }
  claim every i in 0..@points.size {
    every j in 0..i { @points[i] != @points[j] }
  }

  // The points are exactly the ends of the struts.
  claim every strut in @struts { @points.has(strut.low) and @points.has(strut.high) }
  claim every point in @points {
    any strut in @struts { strut.ends_at(point) }
  }

  claim grows_from_base(@struts)

// Each strut stands on the base or touches an earlier one, so a chain leads from it to the base.
spec fn grows_from_base(struts: [Strut]) -> Bool {
  every i in 0..struts.size {
    struts[i].low.is_on_base()
      or struts[i].high.is_on_base()
      or any j in 0..i { touch(struts[i], struts[j]) }
  }
}

spec fn touch(a: Strut, b: Strut) -> Bool { b.ends_at(a.low) or b.ends_at(a.high) }

// It has no other struts, and lacks only loose ones: neither end of such a strut is on the base, or
// on what's kept.
pub spec fn Lattice.is_connected_part_of(self, struts: Set<Strut>) -> Bool {
  (every strut in @struts { struts.has(strut) })
    and (every strut in struts {
      @struts.has(strut) or (is_loose(strut.low, self) and is_loose(strut.high, self))
    })
}

pub fn Lattice.without_loose_fragments(struts: Set<Strut>) -> Lattice {
  claim result.is_connected_part_of(struts)

  meeting = struts_by_end(struts)
  var reached = Set<Point>(), kept = Set<Strut>()
  for point, _ in meeting {
    if point.is_on_base() { reached.add(point) }
  }

  // This is a breadth-first search. A Set keeps its order, so `reached` is also the queue.
  var visited = 0
  while visited < reached.size {
    invariant 0 <= visited <= reached.size
    invariant is_partly_searched(struts, meeting, reached, kept)
    invariant every i in 0..visited {
      every strut in struts {
        if strut.ends_at(reached.key_at(i)) { kept.has(strut) }
      }
    }

    point = reached.key_at(visited)
    spec before = reached
    spec kept_before = kept
    for at, strut in meeting[point] {
      invariant is_partly_searched(struts, meeting, reached, kept)
      invariant before.keys().is_prefix_of(reached.keys())
      invariant every earlier in kept_before { kept.has(earlier) }
      invariant every done in meeting[point][..at] { kept.has(done) }

      kept.add(strut)
      reached.add(strut.low)
      reached.add(strut.high)
    }

    visited += 1
  }

  prove every point in reached {
    every strut in struts {
      if strut.ends_at(point) { kept.has(strut) }
    }
  }

  prove every point in reached {
    any strut in kept { strut.ends_at(point) }
  } by {
    prove struts.has(meeting[point][0]) and meeting[point][0].ends_at(point)
    prove kept.has(meeting[point][0])
  }

  // What's left over never touched the search, which began with all of the base.
  prove every strut in struts {
    kept.has(strut)
      or not (strut.low.is_on_base()
        or strut.high.is_on_base()
        or reached.has(strut.low)
        or reached.has(strut.high))
  }

  Lattice { points: bottom_up(reached), struts: kept.into_list() }
}

fn bottom_up(points: Set<Point>) -> List<Point> {
  claim every point: Point { result.has(point) == points.has(point) }
  claim every i in 0..result.size {
    every j in 0..i { result[i] != result[j] }
  }

  points.keys().sorted_by(point => (point.z, point.y, point.x))
}

// What holds at each step of the search.
spec fn is_partly_searched(
  struts: Set<Strut>,
  meeting: Map<Point, List<Strut>>,
  reached: Set<Point>,
  kept: Set<Strut>,
) -> Bool {
  grows_from_base(kept.keys())
    and (every strut in kept {
      struts.has(strut) and reached.has(strut.low) and reached.has(strut.high)
    })
    and (every point in reached {
      meeting.has(point) and (point.is_on_base() or any strut in kept { strut.ends_at(point) })
    })
    and (every point, _ in meeting {
      if point.is_on_base() { reached.has(point) }
    })
}

spec fn is_loose(point: Point, lattice: Lattice) -> Bool {
  not point.is_on_base() and not lattice.points.has(point)
}

// Lists the struts that meet at each point.
fn struts_by_end(struts: Set<Strut>) -> Map<Point, List<Strut>> {
  claim every point, listed in result {
    listed.size > 0 and every strut in listed { struts.has(strut) and strut.ends_at(point) }
  }

  claim every strut in struts {
    is_listed(strut, strut.low, result) and is_listed(strut, strut.high, result)
  }

  var meeting = Map<Point, List<Strut>>()
  for strut in struts {
    meeting.get_or_insert(strut.low, []).push(strut)
    meeting.get_or_insert(strut.high, []).push(strut)
  }

  meeting
}

spec fn is_listed(strut: Strut, point: Point, meeting: Map<Point, List<Strut>>) -> Bool {
  meeting.get(point) is some(listed) and listed.has(strut)
}
