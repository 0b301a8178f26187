// Estimates how much metal a sample takes.
//
// Adding up the struts' rods would count the metal where they overlap several times, which is a
// fifth too much for a typical cell. So the sample is probed at many spots, until the answer has
// settled.
import ./sample { Sample }
import ./weighing/bins { Bins }
import ./weighing/bounds { Bounds }
import ./weighing/probing { settled_mean }
import ./weighing/rod { Rod, bounds_above_base }

// About how many times a spot may be checked against a rod, for one sample. Where thousands of rods
// crowd together, a probe may have to check them all, so this pays for fewer probes. It can be
// overspent, since probing always finishes a sweep.
const check_budget = 1_000_000_000

// Rods that would fill the box around them this many times over leave little air in it.
const packed_ratio = 4.0

pub data Estimate { volume_mm3: F64, grams: F64 }

pub fn estimate(sample: Sample) -> Estimate {
  volume_mm3 = filled_volume(sample.block.lattice.struts.map(strut => Rod(sample, strut)))
  grams_per_cm3 = F64(sample.design.material.density_g_cm3.units) / 1000.0
  Estimate { volume_mm3, grams: volume_mm3 / 1000.0 * grams_per_cm3 }
}

// What's below the base is build plate, and doesn't count.
fn filled_volume(rods: [Rod]) -> F64 {
  if rods.is_empty() { return 0.0 }
  bounds = bounds_above_base(rods)
  bins = Bins(rods, bounds)

  // With the rods laid end to end, this is how much metal there is up to the end of each.
  var total = 0.0
  ends = rods.map(rod => {
    total += rod.volume()
    total
  })

  // In a packed block, most probes of the rods would count for next to nothing, so it's quicker to
  // probe its box.
  if total > packed_ratio * bounds.volume() {
    volume_by_probing_box(rods, bins, bounds)
  } else {
    volume_by_probing_rods(rods, bins, ends)
  }
}

// Finds what share of the box is metal.
fn volume_by_probing_box(rods: [Rod], bins: Bins, bounds: Bounds) -> F64 {
  bounds.volume() * settled_mean(probe_budget(bins), draw => {
    spot = bounds.low + bounds.size().times(draw.in_cube)
    if bins.near(spot).any(index => rods[index].contains(spot)) { 1.0 } else { 0.0 }
  })
}

// Probes spots inside the rods, and counts one as 1/n if n of them contain it.
// `ends` has the running total of their volumes, so that a rod is picked in proportion to its own.
fn volume_by_probing_rods(rods: [Rod], bins: Bins, ends: [F64]) -> F64 {
  total = ends[ends.size - 1]
  total * settled_mean(probe_budget(bins), draw => {
    index = ends.partition_point(end => end < total * draw.on_line)
    spot = rods[index].spot_at(draw.in_cube)
    if spot.z < 0.0 { return 0.0 }
    1.0 / F64(1 + bins.near(spot).count(other => other != index and rods[other].contains(spot)))
  })
}

fn probe_budget(bins: Bins) -> Int { check_budget / bins.fullest() }
