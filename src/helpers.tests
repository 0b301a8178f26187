import ./cell { Cell }
import ./grid { Point, Strut }
import ./lattice { Lattice }
import ./shape { Cone, Cuboid, Cylinder, Shape }

pub fn point(x: Int, y: Int, z: Int) -> Point { Point { x, y, z } }

pub fn strut(a: (Int, Int, Int), b: (Int, Int, Int)) -> Strut {
  Strut.between(point(a.0, a.1, a.2), point(b.0, b.1, b.2)) else panic("the ends differ")
}

pub fn box(width: Int, depth: Int, height: Int) -> Shape { :box(Cuboid { width, depth, height }) }

pub fn cylinder(diameter: Int, height: Int) -> Shape { :cylinder(Cylinder { diameter, height }) }

pub fn cone(bottom_diameter: Int, top_diameter: Int, height: Int) -> Shape {
  :cone(Cone { bottom_diameter, top_diameter, height })
}

pub fn cube_cell(side: Int, struts: [Strut]) -> Cell {
  Cell(Cuboid { width: side, depth: side, height: side }, struts)
}

// The body-centered cubic cell: four diagonals, which cross at the center.
pub fn body_centered_cell(side: Int) -> Cell {
  corners = [(0, 0), (side, 0), (0, side), (side, side)]
  cube_cell(side, corners.map(((x, y)) => strut((x, y, 0), (side - x, side - y, side))))
}

pub fn lattice_of(struts: [Strut]) -> Lattice { Lattice.without_loose_fragments(Set.of(struts)) }
