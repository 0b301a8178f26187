// Estimates how much metal a sample takes.
//
// Each strut is a rod that tapers from one end's diameter to the other's. Adding up the rods would
// count the metal at each joint several times, which is a fifth too much for a typical cell. So
// each rod is probed at random spots, and a spot counts as 1/n if n of the rods that meet there
// contain it.
import math { pi, tau }
import random
import vectors { Vec3 }
import ./grid { Point, Strut }
import ./lattice
import ./sample { Sample }
import ./thickness { to_float }

// The probes are shared out among the struts. This many keep the noise to about 0.2%.
const probes_per_sample = 100_000
const min_probes_per_strut = 4

pub data Estimate { volume_mm3: F64, grams: F64 }

pub fn estimate(sample: Sample) -> Estimate {
  struts = sample.block.lattice.struts
  meeting = lattice.struts_by_end(Set.of(struts))
  var rng = random.new(1)  // The seed is fixed, so that a design always gives the same sheet.
  var volume_mm3 = 0.0
  for strut in struts {
    touching = (meeting[strut.low] + meeting[strut.high]).filter(other => other != strut)
    probes = max(probes_per_sample / struts.size, min_probes_per_strut)
    rod = Rod(sample, strut)
    volume_mm3 += rod.volume()
      * rod.share(touching.map(other => Rod(sample, other)), probes, edit rng)
  }

  grams_per_cm3 = F64(sample.design.material.density_g_cm3.units) / 1000.0
  Estimate { volume_mm3, grams: volume_mm3 / 1000.0 * grams_per_cm3 }
}

// These are in millimeters.
type Rod { start: Vec3<F64>, axis: Vec3<F64>, start_radius: F64, end_radius: F64 }

fn Rod.new(sample: Sample, strut: Strut) -> Rod {
  start = position(sample, strut.low)
  Rod {
    start,
    axis: position(sample, strut.high) - start,
    start_radius: to_float(sample.diameter_at(strut.low)) / 2.0,
    end_radius: to_float(sample.diameter_at(strut.high)) / 2.0,
  }
}

fn position(sample: Sample, point: Point) -> Vec3<F64> {
  vectors.vec3(F64(point.x), F64(point.y), F64(point.z)) * to_float(sample.design.grid_mm)
}

fn Rod.volume(self) -> F64 {
  (a, b) = (@start_radius, @end_radius)
  pi * @axis.length() * (a * a + a * b + b * b) / 3.0
}

// `along` is 0 at the rod's start and 1 at its end.
fn Rod.radius(self, along: F64) -> F64 { @start_radius + (@end_radius - @start_radius) * along }

fn Rod.contains(self, spot: Vec3<F64>) -> Bool {
  along = (spot - @start).dot(@axis) / @axis.length_squared()
  0.0 <= along <= 1.0 and (spot - @start - @axis * along).length_squared() <= @radius(along).powi(2)
}

// The fraction of this rod's volume that counts as its own. What's below the base is build plate.
fn Rod.share(self, neighbors: [Rod], probes: Int, edit rng: random.Rng) -> F64 {
  across = @axis.unit_perpendicular() else panic("a strut's ends differ")
  other_way = across.cross(@axis) / @axis.length()
  var own = 0.0, whole = 0.0
  for probe in 0..probes {
    along = (F64(probe) + rng.float()) / F64(probes)
    radius = @radius(along)
    turn = tau * rng.float()
    outward = (across * turn.cos() + other_way * turn.sin()) * (radius * rng.float().sqrt())
    spot = @start + @axis * along + outward

    // A probe stands for more metal where the rod is thicker.
    metal = radius * radius
    whole += metal
    if spot.z >= 0.0 {
      own += metal / F64(1 + neighbors.count(rod => rod.contains(spot)))
    }
  }

  own / whole
}
