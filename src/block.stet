// A shape that's been filled with the cell and inspected. Samples that differ only in thickness
// share one.
import ./cell { Cell }
import ./grid { Length, Strut }
import ./lattice { Lattice }
import ./pruning
import ./shape { Shape }
import ./support { Faults, Slope }
import ./tiling { Trim }

pub type Block {
  pub readonly shape: Shape,
  pub readonly lattice: Lattice,
  pub readonly loose_struts_removed: Int,
  pub readonly struts_pruned: Int,
  pub readonly short_at: Int?,  // The height of its highest point, if it's short.
  pub readonly limit: Slope,
  pub readonly faults: Faults,
}
  claim every strut in @lattice.struts { tiling.is_inside(strut, @shape) }
  claim support.lists_faults(@faults, @lattice, @limit)

  // Struts are joined wherever they meet on the grid, and no length of one is written twice.
  claim every a in @lattice.struts {
    every b in @lattice.struts { a == b or a.meets_only_at_ends(b) }
  }
  claim every i in 0..@lattice.struts.size {
    every j in 0..i { not @lattice.struts[i].overlaps(@lattice.struts[j]) }
  }

pub fn Block.new(cell: Cell, shape: Shape, trim: Trim, limit: Slope, prune: Bool = false) -> Block {
  claim result.shape == shape and result.limit == limit

  // Without pruning, the lattice is all that tiling gives and that connects to the base.
  claim if not prune {
    result.lattice.is_connected_part_of(tiling.tile(cell, shape, trim))
      and result.struts_pruned == 0
  }

  // With it, that part is pruned, and no point is left in midair.
  claim if prune {
    whole = Lattice.without_loose_fragments(tiling.tile(cell, shape, trim))
    pruning.is_pruned_from(result.lattice.struts, whole.struts)
      and result.struts_pruned == whole.struts.size - result.lattice.struts.size
      and result.faults.midair_points.is_empty()
  }

  // The rest is counted.
  claim result.lattice.struts.size + result.struts_pruned + result.loose_struts_removed
    == tiling.tile(cell, shape, trim).size

  // A ready block rises from the base, to less than a cell below all that trimming left.
  claim if result.is_ready() {
    any point in result.lattice.points {
      point.z > 0 and every strut in tiling.tile(cell, shape, trim) {
        max(strut.low.z, strut.high.z) - point.z < cell.size.height
      }
    }
  }

  // A ready block has at least half of the struts that connected to the base.
  claim if result.is_ready() {
    whole = Lattice.without_loose_fragments(tiling.tile(cell, shape, trim))
    2 * result.lattice.struts.size >= whole.struts.size
  }

  // Nothing else is short: a block with no strut isn't, and nor is one that reaches that high.
  claim if result.short_at is some(top) {
    (any point in result.lattice.points { point.z == top })
      and (every point in result.lattice.points { point.z <= top })
      and (top == 0
        or any strut in tiling.tile(cell, shape, trim) { strut.high.z - top >= cell.size.height })
  }

  struts = tiling.tile(cell, shape, trim)
  connected = Lattice.without_loose_fragments(struts)
  connected_count = connected.struts.size
  lattice = if prune { pruning.prune(connected) } else { connected }
  prove every strut in lattice.struts { struts.has(strut) }

  faults = support.find_faults(lattice, limit)
  prove if faults.midair_points.first() is some(point) {
    faults.midair_points.has(point) and not prune
  }

  Block {
    shape,
    loose_struts_removed: struts.size - connected_count,
    struts_pruned: connected_count - lattice.struts.size,
    short_at: top_if_short(lattice, struts, cell.size.height),
    lattice,
    limit,
    faults,
  }
}

// A lattice is short if it never leaves the base, or if it lost a cell's height with what was loose
// or pruned. That's measured from the trimmed struts, since no lattice fills the tip of a cone.
fn top_if_short(lattice: Lattice, trimmed: Set<Strut>, cell_height: Length) -> Int? {
  top = try lattice.points.map(point => point.z).max()
  if top == 0 or trimmed.any(strut => strut.high.z - top >= cell_height) { top } else { none }
}

// Something that keeps a block from being ready.
pub type Obstacle =
  | no_strut
  | points_in_midair(count: Int)
  | struts_too_flat(count: Int)
  | short(top: Int)
  | remnant(pruned: Int, kept: Int)  // Pruning took more struts than it left.

// This is the one list of what makes a block NOT READY. A sheet gives them in this order.
// It does no arithmetic, so that claims about readiness needn't assume that nothing overflows.
pub fn Block.obstacles(self) -> List<Obstacle> {
  (midair, flat) = (@faults.midair_points.size, @faults.flat_struts.size)
  kept = @lattice.struts.size
  var found = List<Obstacle>()
  if kept == 0 { found.push(:no_strut) }
  if midair > 0 { found.push(:points_in_midair(midair)) }
  if flat > 0 { found.push(:struts_too_flat(flat)) }
  if @short_at is some(top) { found.push(:short(top)) }
  if @struts_pruned > kept { found.push(:remnant(@struts_pruned, kept)) }
  found
}

pub fn Block.is_ready(self) -> Bool {
  // Nothing in a ready block begins in midair.
  claim if result {
    every strut in @lattice.struts {
      support.is_supported(strut.low, @lattice.struts)
        and support.is_supported(strut.high, @lattice.struts)
    }
  }

  // A block is ready exactly when it has a strut, isn't short or a remnant, and can all be printed.
  claim result
    == (@lattice.struts.size > 0
      and @short_at is none
      and @struts_pruned <= @lattice.struts.size
      and (every point in @lattice.points { support.is_supported(point, @lattice.struts) })
      and (every strut in @lattice.struts { not support.is_too_flat(strut, @limit) }))

  prove if @faults.flat_struts.first() is some(flat) {
    @faults.flat_struts.has(flat)
      and @lattice.struts.has(flat)
      and support.is_too_flat(flat, @limit)
  }

  prove if @faults.midair_points.first() is some(point) {
    @faults.midair_points.has(point) and not support.is_supported(point, @lattice.struts)
  }

  @obstacles().is_empty()
}
