// What a design has to pass before any of it is built. design.stet gives their order.
import ./design_file { CellFile, DesignFile, GridStep }
import ./mistake { Mistake }
import ./names { SampleName, is_name, max_sample_name_size }
import ./plate { Envelope, Plate }
import ./shape { Shape }
import ./thickness { Profile }

// The most struts that a shape may count as. It stops a mistyped size from using up the memory.
const max_struts = 5_000_000

// A strut takes far more room as a solid than as a row of a table.
const max_struts_on_plate = 500_000

// No sample's name is too long, no shape has too many struts, and every sample fits the plate, if
// there's one.
pub spec fn is_within_limits(
  shapes: Map<Text, Shape>,
  profiles: Map<Text, Profile>,
  cell: CellFile,
  grid_mm: GridStep,
  plate: Plate?,
) -> Bool {
  all_names_fit(shapes, profiles)
    and is_within_strut_limit(shapes, cell, plate is not none)
    and if plate is some(given) { all_fit(shapes, profiles, grid_mm, given) }
}

pub fn check_names(section: Str, names: [Text]) {
  if names.is_empty() { fail Mistake.no_entries(section) }
  for name in names {
    if not is_name(name) { fail Mistake.bad_name(section, name) }
  }
}

pub fn check_sample_names(file: DesignFile) {
  claim if succeeds { all_names_fit(file.shapes, file.thickness_mm) }

  for shape_name, _ in file.shapes {
    for profile_name, _ in file.thickness_mm {
      name = SampleName { shape: shape_name, thickness: profile_name }
      if name.text().size > max_sample_name_size { fail Mistake.long_name(name) }
    }
  }
}

// A disk allows 255 bytes for a name, and the longest that's made from a sample's is SAMPLE.stl.
spec fn all_names_fit(shapes: Map<Text, Shape>, profiles: Map<Text, Profile>) -> Bool {
  every shape_name, _ in shapes {
    every profile_name, _ in profiles { "{shape_name}_{profile_name}.stl".size <= 255 }
  }
}

pub fn check_strut_counts(shapes: Map<Text, Shape>, cell: CellFile, has_plate: Bool) {
  claim succeeds == is_within_strut_limit(shapes, cell, has_plate)

  limit = if has_plate { max_struts_on_plate } else { max_struts }
  for name, shape in shapes {
    count = strut_count(shape, cell)
    if count > limit { fail Mistake.too_many_struts(name, count, limit) }
  }
}

spec fn is_within_strut_limit(shapes: Map<Text, Shape>, cell: CellFile, has_plate: Bool) -> Bool {
  every _, shape in shapes {
    strut_count(shape, cell) <= if has_plate { 500_000 } else { 5_000_000 }
  }
}

// The struts that are listed in the cell, for each cell in the box around the shape. There can be
// 10^18 cells, so the count may not fit in an Int.
fn strut_count(shape: Shape, cell: CellFile) -> i128 {
  bounds = shape.bounds()
  (width, depth, height) = cell.size
  i128(cell.struts.size) * bounds.width.ceil_div(width) * bounds.depth.ceil_div(depth)
    * bounds.height.ceil_div(height)
}

pub fn check_fit(file: DesignFile, plate: Plate) {
  claim succeeds == all_fit(file.shapes, file.thickness_mm, file.grid_mm, plate)

  for shape_name, shape in file.shapes {
    for profile_name, profile in file.thickness_mm {
      envelope = Envelope(shape, profile, file.grid_mm)
      if not plate.can_hold(envelope) {
        name = SampleName { shape: shape_name, thickness: profile_name }
        fail Mistake.does_not_fit(name, envelope)
      }
    }
  }
}

spec fn all_fit(
  shapes: Map<Text, Shape>,
  profiles: Map<Text, Profile>,
  grid_mm: GridStep,
  plate: Plate,
) -> Bool {
  every _, shape in shapes {
    every _, profile in profiles {
      every diameter in profile {
        grid_mm * shape.bounds().width + diameter * 2 <= plate.width
          and grid_mm * shape.bounds().depth + diameter * 2 <= plate.depth
          and grid_mm * shape.bounds().height + diameter <= plate.height
      }
    }
  }
}
