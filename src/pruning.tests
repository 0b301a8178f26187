import ./helpers { lattice_of, point, strut }

test "a hanging stub goes with its tip, and the struts that it joined aren't merged" {
  (lower, upper) = (strut((0, 0, 0), (0, 0, 3)), strut((0, 0, 3), (0, 0, 6)))
  pruned = prune(lattice_of([lower, upper, strut((0, 0, 3), (1, 0, 2))]))
  expect pruned.struts == [lower, upper]
  expect pruned.points == [point(0, 0, 0), point(0, 0, 3), point(0, 0, 6)]
}

test "what stood only on a pruned point goes too" {
  post = strut((0, 0, 0), (0, 0, 3))
  hook = strut((0, 0, 3), (2, 0, 1))
  (mast, top) = (strut((2, 0, 1), (2, 0, 5)), strut((2, 0, 5), (2, 0, 9)))
  expect prune(lattice_of([top, mast, hook, post])).struts == [post]
}

// The search from the base finds the brace through the post, before the stack that holds it up.
test "a point stays if any strut still comes up to it" {
  sound: List<Strut> = [
    strut((0, 0, 0), (0, 0, 9)),
    strut((3, 0, 4), (0, 0, 9)),
    strut((3, 0, 0), (3, 0, 1)),
    strut((3, 0, 1), (3, 0, 2)),
    strut((3, 0, 2), (3, 0, 3)),
    strut((3, 0, 3), (3, 0, 4)),
  ]
  expect Set.of(prune(lattice_of(sound + [strut((4, 0, 1), (3, 0, 4))])).struts) == Set.of(sound)
}

test "a level strut goes only if one of its ends is in midair" {
  sound: List<Strut> = [
    strut((1, 0, 0), (1, 0, 2)),
    strut((3, 0, 0), (3, 0, 2)),
    strut((1, 0, 2), (3, 0, 2)),
    strut((7, 0, 0), (8, 0, 0)),
  ]
  peg = each(strut((0, 0, 2), (1, 0, 2)), strut((3, 0, 2), (4, 0, 2)))
  expect Set.of(prune(lattice_of(sound + [peg])).struts) == Set.of(sound)
  expect prune(lattice_of(sound)).struts == lattice_of(sound).struts
}

test "an empty lattice stays empty" { expect prune(lattice_of([])).struts.is_empty() }
