// Leaves out the points that would begin in midair, and the struts that end at them.
import ./grid { Point, Strut }
import ./lattice { Lattice }

// Taking one point's struts can leave the next in midair, so that one goes too, and so on upward.
pub fn prune(take lattice: Lattice) -> Lattice {
  held = find_held_points(lattice.struts)
  kept = lattice.struts.filter(strut => stays(strut.low, held) and stays(strut.high, held))
  if kept.size == lattice.struts.size { return lattice }

  // None of these is loose, but they need their points, and an order that starts from the base.
  Lattice.without_loose_fragments(Set.of(kept))
}

fn stays(point: Point, held: Set<Point>) -> Bool { point.is_on_base() or held.has(point) }

// Finds the points that a chain of rising struts reaches from the base. From the bottom up, one
// pass is enough, since a point depends only on those below it.
fn find_held_points(take struts: List<Strut>) -> Set<Point> {
  struts.sort_by_int(strut => strut.low.z)
  var held = Set<Point>()
  for strut in struts {
    if strut.low.z < strut.high.z and stays(strut.low, held) { held.add(strut.high) }
  }

  held
}
