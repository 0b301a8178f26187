// Leaves out the points that would begin in midair, and the struts that end at them.
part proofs/pruning

import ./grid { Point, Strut }
import ./lattice { Lattice }
import ./support { is_supported }

// Taking one point's struts can leave the next in midair, so that one goes too, and so on upward.
pub fn prune(take lattice: Lattice) -> Lattice {
  claim is_pruned_from(result.struts, (old lattice).struts)

  // No point is left in midair, and nothing is taken if none was.
  claim every point in result.points { is_supported(point, result.struts) }
  claim if stands_alone((old lattice).struts) { result == old lattice }

  kept = find_sound_struts(lattice.struts)
  if kept.size == lattice.struts.size { return lattice }

  // None of these is loose, but they need their points, and an order that starts from the base.
  remaining = Set.of(kept)
  pruned = Lattice.without_loose_fragments(remaining)
  proof nothing_comes_loose(kept, lattice.struts, remaining, pruned)
  pruned
}

// `kept` has just those of the struts that rest on what's kept.
pub spec fn is_pruned_from(kept: [Strut], struts: [Strut]) -> Bool {
  every strut: Strut {
    kept.has(strut) == (struts.has(strut) and rests_on(strut, kept))
  }
}

// A strut that rises holds up its own high end, but a level one needs both ends to be supported.
spec fn rests_on(strut: Strut, struts: [Strut]) -> Bool {
  is_supported(strut.low, struts)
    and (strut.low.z < strut.high.z or is_supported(strut.high, struts))
}

// Printed by themselves, these struts would have no point in midair.
spec fn stands_alone(struts: [Strut]) -> Bool {
  every strut in struts {
    is_supported(strut.low, struts) and is_supported(strut.high, struts)
  }
}

fn find_sound_struts(struts: [Strut]) -> List<Strut> {
  claim is_pruned_from(result, struts)
  claim if stands_alone(struts) { result.size == struts.size }

  grounded = find_grounded_points(struts)
  kept = struts.filter(strut => stays(strut.low, grounded) and stays(strut.high, grounded))

  // The strut that climbs to a point is kept, so just the points that stay are supported.
  prove every point: Point { is_supported(point, kept) == stays(point, grounded) }
  proof no_sound_strut_is_pruned(struts, kept, struts)
  kept
}

fn stays(point: Point, grounded: Set<Point>) -> Bool { point.is_on_base() or grounded.has(point) }

// A point is grounded if a chain of rising struts reaches it from the base. From the bottom up, one
// pass is enough, since a point depends only on those below it.
fn find_grounded_points(take struts: List<Strut>) -> Set<Point> {
  claim every point: Point {
    result.has(point) == any strut in old struts { climbs_to(strut, point, result) }
  }

  struts.sort_by_int(strut => strut.low.z)
  var grounded = Set<Point>()
  for at, strut in struts {
    invariant every point: Point {
      grounded.has(point) == any done in struts[..at] { climbs_to(done, point, grounded) }
    }

    if strut.low.z < strut.high.z and stays(strut.low, grounded) { grounded.add(strut.high) }
  }

  grounded
}

spec fn climbs_to(strut: Strut, point: Point, grounded: Set<Point>) -> Bool {
  strut.high == point and strut.low.z < point.z and stays(strut.low, grounded)
}
