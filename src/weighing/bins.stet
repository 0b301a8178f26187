// Finds the rods that are near a spot, so that a probe needn't check them all.
import vectors { Vec3 }
import ./bounds { Bounds, product }
import ./rod { Rod }

// Divides space into boxes, and lists the positions of the rods that may reach into each.
pub type Bins { size: Vec3<F64>, rods: Map<(Int, Int, Int), List<Int>> = Map() }

pub fn Bins.new(rods: [Rod], bounds: Bounds) -> Bins {
  // A bin is the box around a typical rod, so tall rods get tall bins, and share them only with
  // their neighbors. Taking the mean of each side's cube puts a rod in just a few, on average.
  var cubes = Vec3.zero<F64>()
  for rod in rods { cubes += rod.bounds().size().map(side => side.powi(3)) }
  typical = (cubes / F64(rods.size)).map(cube => cube.cbrt())

  // Rods that are far apart would each have several bins to themselves, so the two shorter sides
  // grow until a bin is about as large as the room that a rod has.
  room_per_rod = bounds.volume() / F64(rods.size)
  growth = max((room_per_rod / product(typical)).sqrt(), 1.0)
  var bins = Bins { size: typical.map(side => min(side * growth, typical.max_abs_component())) }
  for index, rod in rods {
    Bounds { low, high } = rod.bounds()
    (first, last) = (bins.key(low), bins.key(high))
    for x in first.0..=last.0 {
      for y in first.1..=last.1 {
        for z in first.2..=last.2 { bins.rods.get_or_insert((x, y, z), []).push(index) }
      }
    }
  }

  bins
}

fn Bins.key(self, spot: Vec3<F64>) -> (Int, Int, Int) {
  in_bins = spot.over(@size)
  (bin_number(in_bins.x), bin_number(in_bins.y), bin_number(in_bins.z))
}

fn bin_number(in_bins: F64) -> Int {
  in_bins.floor().to_int() else panic("a bin is at least a micrometer wide")
}

// Includes every rod that contains the spot.
pub fn Bins.near(self, spot: Vec3<F64>) -> [Int] {
  listed = @rods.get(@key(spot)) else return []
  listed
}

// How many rods the fullest bin lists.
pub fn Bins.fullest(self) -> Int {
  @rods.map((_, listed) => listed.size).max() else panic("there's a rod")
}
