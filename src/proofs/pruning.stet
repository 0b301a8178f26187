// Shows that pruning takes no more than it has to, and that what it keeps connects to the base.
part of pruning

// Any part of a lattice that has no point in midair by itself is kept whole.
proof fn no_sound_strut_is_pruned(sound: [Strut], kept: [Strut], struts: [Strut]) {
  require is_pruned_from(kept, struts), every strut in sound { struts.has(strut) }
  claim if stands_alone(sound) {
    every strut in sound { kept.has(strut) }
  }

  if stands_alone(sound) {
    stays_supported_below(2 * grid.max_length + 1, sound, kept, struts)
  }
}

// By induction on the height, since the strut that holds a point up starts from a lower one.
proof fn stays_supported_below(height: Int, sound: [Strut], kept: [Strut], struts: [Strut]) {
  require is_pruned_from(kept, struts), every strut in sound { struts.has(strut) }
  require stands_alone(sound)
  claim every point: Point {
    if point.z < height and is_supported(point, sound) { is_supported(point, kept) }
  }

  decreases height + grid.max_length

  if height > -grid.max_length { stays_supported_below(height - 1, sound, kept, struts) }
}

proof fn nothing_comes_loose(
  kept: [Strut],
  struts: [Strut],
  remaining: Set<Strut>,
  pruned: Lattice,
) {
  require is_pruned_from(kept, struts), pruned.is_connected_part_of(remaining)
  require every strut: Strut { remaining.has(strut) == kept.has(strut) }
  claim is_pruned_from(pruned.struts, struts)

  stays_connected_below(2 * grid.max_length + 1, kept, remaining, pruned)
}

proof fn stays_connected_below(height: Int, kept: [Strut], remaining: Set<Strut>, pruned: Lattice) {
  require stands_alone(kept), pruned.is_connected_part_of(remaining)
  require every strut in kept { remaining.has(strut) }
  claim every strut in kept {
    if strut.low.z < height { pruned.struts.has(strut) }
  }

  decreases height + grid.max_length

  if height > -grid.max_length { stays_connected_below(height - 1, kept, remaining, pruned) }
}
