import ./cell { Cell }
import ./design
import ./grid { Point, Strut }
import ./lattice { Lattice }
import ./sample { Sample, for_each_sample }
import ./shape { Cuboid, Shape }

pub fn point(x: Int, y: Int, z: Int) -> Point { Point { x, y, z } }

pub fn strut(a: (Int, Int, Int), b: (Int, Int, Int)) -> Strut {
  Strut.between(point(a.0, a.1, a.2), point(b.0, b.1, b.2)) else panic("the ends differ")
}

pub fn box(width: Int, depth: Int, height: Int) -> Shape { :box(Cuboid { width, depth, height }) }

pub fn cube_cell(side: Int, struts: [Strut]) -> Cell {
  Cell(Cuboid { width: side, depth: side, height: side }, struts)
}

// The body-centered cubic cell: four diagonals, which cross at the center.
pub fn body_centered_cell(side: Int) -> Cell {
  corners = [(0, 0), (side, 0), (0, side), (side, side)]
  cube_cell(side, corners.map(((x, y)) => strut((x, y, 0), (side - x, side - y, side))))
}

pub fn lattice_of(struts: [Strut]) -> Lattice { Lattice.without_loose_fragments(Set.of(struts)) }

// Two posts with a roof that rises to the middle. Tests change it with `replace`.
pub const hut_design: Str = """
  \{
    "grid_mm": 0.5,
    "material": \{"name": "316L", "density_g_cm3": 8},
    "min_angle_degrees": 45,
    "cell": \{
      "size": [4, 4, 4],
      "points": \{"foot": [0, 0, 0], "left": [0, 0, 2], "right": [4, 0, 2], "ridge": [2, 0, 4]},
      "struts": [["foot", "left"], ["left", "ridge"], ["ridge", "right"]]
    },
    "shapes": \{"hut": \{"type": "box", "width": 4, "depth": 1, "height": 4}},
    "thickness_mm": \{"taper": [0.4, 0.2]}
  }
  """

// Returns what `read_sample` makes of the hut's sample, after these changes to its design.
pub fn with_hut<T: Owned>(changes: [(Str, Str)], read_sample: fn(Sample) -> T) -> T {
  var source: Text = hut_design
  for (original, replacement) in changes { source = source.replace(original, replacement) }
  var results = List<T>()
  for_each_sample(design.parse(source), sample => results.push(read_sample(sample)))
  results.pop() else panic("a design has a sample")
}
