import ./cell { Cell }
import ./grid { Point, Strut }
import ./lattice { Lattice }
import ./shape { Cone, Cuboid, Cylinder, Shape }

pub fn point(x: Int, y: Int, z: Int) -> Point { Point { x, y, z } }

pub fn strut(a: (Int, Int, Int), b: (Int, Int, Int)) -> Strut {
  Strut.between(point(a.0, a.1, a.2), point(b.0, b.1, b.2)) else panic("the ends differ")
}

pub fn box(width: Int, depth: Int, height: Int) -> Shape { :box(Cuboid { width, depth, height }) }

pub fn cylinder(diameter: Int, height: Int) -> Shape { :cylinder(Cylinder { diameter, height }) }

pub fn cone(bottom_diameter: Int, top_diameter: Int, height: Int) -> Shape {
  :cone(Cone { bottom_diameter, top_diameter, height })
}

pub fn cube_cell(side: Int, struts: [Strut]) -> Cell {
  Cell(Cuboid { width: side, depth: side, height: side }, struts)
}

// The body-centered cubic cell: four diagonals, which cross at the center.
pub fn body_centered_cell(side: Int) -> Cell {
  corners = [(0, 0), (side, 0), (0, side), (side, side)]
  cube_cell(side, corners.map(((x, y)) => strut((x, y, 0), (side - x, side - y, side))))
}

pub fn lattice_of(struts: [Strut]) -> Lattice { Lattice.without_loose_fragments(Set.of(struts)) }

// Two posts with a roof that rises to the middle. Tests change it with `replace`.
pub const hut_design: Str = """
  \{
    "grid_mm": 0.5,
    "material": \{"name": "316L", "density_g_cm3": 8},
    "min_angle_degrees": 45,
    "cell": \{
      "size": [4, 4, 4],
      "points": \{"foot": [0, 0, 0], "left": [0, 0, 2], "right": [4, 0, 2], "ridge": [2, 0, 4]},
      "struts": [["foot", "left"], ["left", "ridge"], ["ridge", "right"]]
    },
    "shapes": \{"hut": \{"type": "box", "width": 4, "depth": 1, "height": 4}},
    "thickness_mm": \{"taper": [0.4, 0.2]}
  }
  """

// A design in steel on a 1 mm grid, with struts of 0.5 mm, for a printer that manages 35 degrees.
pub fn steel_design(cell: Str, shapes: [Text], trim: Str = "cut") -> Text {
  """
    \{"grid_mm": 1, "material": \{"name": "316L", "density_g_cm3": 8}, "min_angle_degrees": 35,
    "cell": {cell}, "shapes": \{{shapes.join(", ")}}, "thickness_mm": \{"t": [0.5]},
    "trim": "{trim}"}
    """
}

// Adds a plate to a design. `size` is its three sides, with commas between them.
pub fn on_plate(source: Str, size: Str, gap: Str) -> Text {
  plate = "\"plate\": \{\"size_mm\": [{size}], \"gap_mm\": {gap}}"
  source.replace(`"grid_mm"`, "{plate}, \"grid_mm\"")
}

// Adds `prune` to a design. `value` is its JSON.
pub fn with_prune(source: Str, value: Str = "true") -> Text {
  source.replace(`"grid_mm"`, "\"prune\": {value}, \"grid_mm\"")
}

pub fn box_json(name: Str, width: Int, depth: Int, height: Int) -> Text {
  "\"{name}\": \{\"type\": \"box\", \"width\": {width}, \"depth\": {depth}, \"height\": {height}}"
}

pub fn cylinder_json(name: Str, diameter: Int, height: Int) -> Text {
  "\"{name}\": \{\"type\": \"cylinder\", \"diameter\": {diameter}, \"height\": {height}}"
}

// A cubic cell with one strut, which runs from its corner to `end`.
pub fn one_strut_json(side: Int, end: (Int, Int, Int)) -> Text {
  """
    \{"size": [{side}, {side}, {side}], "struts": [["a", "b"]],
    "points": \{"a": [0, 0, 0], "b": [{end.0}, {end.1}, {end.2}]}}
    """
}

// A cubic cell of 8 steps. Each strut is written as its ends' coordinates, such as "000-044".
fn cell_json(struts: Str) -> Text {
  ends = struts.words().map(word => word.split('-').map(end => "{end}"))
  points = Set.of(ends.flat_map(pair => pair))
    .map(name => "\"{name}\": [{name[..1]}, {name[1..2]}, {name[2..]}]")
  pairs = ends.map(pair => "[\"{pair[0]}\", \"{pair[1]}\"]")
  "\{\"size\": [8, 8, 8], \"points\": \{{points.join(", ")}}, \"struts\": [{pairs.join(", ")}]}"
}

pub fn diamond_json() -> Text {
  cell_json("""
    000-222 088-266 808-626 880-662 044-222 044-266 404-222 404-626
    440-222 440-662 448-266 448-626 484-266 484-662 844-626 844-662
    """)
}

pub fn octet_json() -> Text {
  cell_json("""
    000-044 000-404 000-440 008-044 008-404 008-448 080-044 080-440 080-484
    088-044 088-448 088-484 800-404 800-440 800-844 808-404 808-448 808-844
    880-440 880-484 880-844 888-448 888-484 888-844 044-404 044-440 044-448
    044-484 404-440 404-448 404-844 440-484 440-844 448-484 448-844 484-844
    """)
}

pub fn body_centered_json(side: Int) -> Text {
  cell = """
    \{"size": [N, N, N], "struts": [["a", "g"], ["b", "h"], ["c", "e"], ["d", "f"]],
    "points": \{"a": [0, 0, 0], "b": [N, 0, 0], "c": [N, N, 0], "d": [0, N, 0],
    "e": [0, 0, N], "f": [N, 0, N], "g": [N, N, N], "h": [0, N, N]}}
    """
  cell.replace("N", "{side}")
}

// The example's cell, in any size: four diagonals, and a post at one corner.
pub fn posted_json(width: Int, depth: Int, height: Int) -> Text {
  cell = """
    \{"size": [W, D, H], "struts": [["a", "g"], ["b", "h"], ["c", "e"], ["d", "f"], ["a", "e"]],
    "points": \{"a": [0, 0, 0], "b": [W, 0, 0], "c": [W, D, 0], "d": [0, D, 0],
    "e": [0, 0, H], "f": [W, 0, H], "g": [W, D, H], "h": [0, D, H]}}
    """
  cell.replace("W", "{width}").replace("D", "{depth}").replace("H", "{height}")
}
