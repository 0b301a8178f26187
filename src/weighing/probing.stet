// Estimates the mean of a function, by probing it until the answer has settled.
import random
import vectors { Vec3, vec3 }

// The probes are made in separate series, whose spread shows how far off their mean may be.
const series_count = 32

// Probing stops at this standard error, which is a fifth of the 0.4% that a weight may be off by.
const max_error = 0.0008

// Probing goes in sweeps, in which every series makes the same number of probes. Whether the mean
// has settled is asked only between sweeps.
//
// A first sweep usually has this many probes in each series, or 44,800 in all. That's enough for an
// ordinary cell to settle in a sweep or two. The exact number isn't special, but another would
// change the last digits of every weight.
const usual_first_sweep = 1400

// If the budget is less than that, the first sweep shrinks to fit it, but not below this. So even
// the most crowded sample gets 2,048 probes, which is enough to be within a few percent.
const min_first_sweep = 64

// Chooses where a probe goes. Each of the four numbers is from 0 to 1.
pub data Draw { on_line: F64, in_cube: Vec3<F64> }

// `budget` is a number of probes. The sweep that uses it up is finished, and then the mean is given
// as it stands, even if it hasn't settled.
pub fn settled_mean(budget: Int, probe: fn(Draw) -> F64) -> F64 {
  var rng = random.new(1)  // The seed is fixed, so that a design always gives the same sheet.
  var in_cube = List.filled_by(series_count, _ => vec3(rng.float(), rng.float(), rng.float()))
  var sums = List.filled(series_count, 0.0), probes = 0
  var sweep = budget.ceil_div(series_count).clamp(min_first_sweep, usual_first_sweep)
  loop {
    // The series sweep along the line together, so that what it picks is read in order.
    for slice in 0..sweep {
      for series in 0..series_count {
        in_cube[series] = next_in_cube(in_cube[series])
        on_line = (F64(slice) + rng.float()) / F64(sweep)
        sums[series] += probe(Draw { on_line, in_cube: in_cube[series] })
      }
    }

    probes += series_count * sweep
    if has_settled(sums) or probes >= budget { return sums.sum() / F64(probes) }

    // Sweeps of one length could stay in step with a lattice's pattern, and take long to settle.
    sweep += sweep / 16
  }
}

// These irrational steps spread a series through the cube more evenly than chance does.
fn next_in_cube(last: Vec3<F64>) -> Vec3<F64> {
  moved = last + vec3((1.0 + 5.0.sqrt()) / 2.0, 2.0.sqrt(), 3.0.sqrt())
  moved.map(position => position - position.floor())
}

fn has_settled(sums: [F64]) -> Bool {
  count = F64(sums.size)
  mean = sums.sum() / count
  variance = sums.sum(sum => (sum - mean).powi(2)) / (count - 1.0)
  (variance / count).sqrt() <= max_error * mean
}
