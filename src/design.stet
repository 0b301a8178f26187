// A family of samples as an engineer described it, once it has been read and checked.
import ./cell { Cell }
import ./checks { check_fit, check_names, check_sample_names, check_strut_counts, is_within_limits }
import ./design_file { DesignFile, GridStep, Material }
import ./grid { Length }
import ./plate { Plate }
import ./shape { Shape }
import ./support { Degrees }
import ./thickness { Profile }
import ./tiling { Trim }

pub data Design {
  grid_mm: GridStep,
  material: Material,
  min_angle: Degrees,
  cell: Cell,
  trim: Trim,
  prune: Bool,
  shapes: Map<Text, Shape>,
  profiles: Map<Text, Profile>,
  layer_height: Length,
  plate: Plate?,
}

// Fails with a Mistake.
pub fn parse(source: [u8]) -> Design { from_file(design_file.decode(source)) }

fn from_file(file: DesignFile) -> Design {
  // A design that's over any limit is refused, and not even its cell is built.
  claim if succeeds {
    is_within_limits(result.shapes, result.profiles, file.cell, result.grid_mm, result.plate)
  }

  claim before Cell.new(_, _) {
    spec asked_for = file.plate.map(given => given.build())
    is_within_limits(file.shapes, file.thickness_mm, file.cell, file.grid_mm, asked_for)
  }

  // The order of these checks is a rule in NOTES.md, since only the first mistake is reported.
  check_names("shapes", file.shapes.keys())
  check_names("thickness_mm", file.thickness_mm.keys())
  check_sample_names(file)
  plate = file.plate.map(given => given.build())
  check_strut_counts(file.shapes, file.cell, has_plate: plate is not none)
  if plate is some(given) { check_fit(file, given) }
  cell = file.cell.build()

  Design {
    grid_mm: file.grid_mm,
    material: file.material,
    min_angle: file.min_angle_degrees,
    cell,
    trim: file.trim,
    prune: file.prune,
    shapes: file.shapes,
    profiles: file.thickness_mm,
    layer_height: file.layer_height else file.cell.size.2,
    plate,
  }
}
