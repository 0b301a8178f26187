// Reads the file in which an engineer describes a family of samples.
import json { Json }
import ./cell { Cell }
import ./grid { Length, Point, Strut }
import ./millimeters { Millimeters }
import ./mistake { Mistake }
import ./names { SampleName, is_name, max_sample_name_size }
import ./plate { Envelope, Gap, Plate, Side }
import ./shape { Cuboid, Shape }
import ./support { Degrees }
import ./thickness { Profile }
import ./tiling { Trim }

// The most struts that a shape may count as. It stops a mistyped size from using up the memory.
const max_struts = 5_000_000

// A strut takes far more room as a solid than as a row of a table.
const max_struts_on_plate = 500_000

pub data Design {
  grid_mm: GridStep,
  material: Material,
  min_angle: Degrees,
  cell: Cell,
  trim: Trim,
  prune: Bool,
  shapes: Map<Text, Shape>,
  profiles: Map<Text, Profile>,
  layer_height: Length,
  plate: Plate?,
}

pub type GridStep = Millimeters where 0.001 <= it <= 1000
pub type Density = Decimal(3) where it > 0
pub data Material { name: Text, density_g_cm3: Density }

data DesignFile is Json {
  grid_mm: GridStep,
  material: Material,
  min_angle_degrees: Degrees,
  cell: CellFile,
  trim: Trim = :cut,
  prune: Bool = false,
  shapes: Map<Text, Shape>,
  thickness_mm: Map<Text, Profile>,
  layer_height: Length?,
  plate: PlateFile?,
}

data PlateFile { size_mm: (Side, Side, Side), gap_mm: Gap }

data CellFile {
  size: (Length, Length, Length),
  points: Map<Text, (Int, Int, Int)>,
  struts: List<(Text, Text)>,
}

pub fn parse(source: [u8]) -> Design {
  file = json.decode_strict<DesignFile>(source) catch e { fail Mistake.from_reader(e, source) }
  from_file(file)
}

fn from_file(file: DesignFile) -> Design {
  // Over the limit, there's no design to build, and not even its cell is built.
  claim if succeeds {
    is_within_limit(result.shapes, file.cell, result.plate is not none)
  }

  claim before Cell.new(_, _) {
    is_within_limit(file.shapes, file.cell, file.plate is not none)
  }

  // The same goes for a sample that doesn't fit the plate.
  claim if succeeds {
    if result.plate is some(given) {
      all_fit(result.shapes, result.profiles, result.grid_mm, given)
    }
  }

  claim before Cell.new(_, _) {
    if file.plate is some(given) {
      all_fit(file.shapes, file.thickness_mm, file.grid_mm, parse_plate(given))
    }
  }

  // And for one whose name is too long to be written.
  claim if succeeds { all_names_fit(result.shapes, result.profiles) }
  claim before Cell.new(_, _) { all_names_fit(file.shapes, file.thickness_mm) }

  check_names("shapes", file.shapes.keys())
  check_names("thickness_mm", file.thickness_mm.keys())
  check_sample_names(file)
  plate = file.plate.map(given => parse_plate(given))
  check_sizes(file.shapes, file.cell, has_plate: plate is not none)
  if plate is some(given) { check_fit(file, given) }
  Design {
    grid_mm: file.grid_mm,
    material: file.material,
    min_angle: file.min_angle_degrees,
    cell: parse_cell(file.cell),
    trim: file.trim,
    prune: file.prune,
    shapes: file.shapes,
    profiles: file.thickness_mm,
    layer_height: file.layer_height else file.cell.size.2,
    plate,
  }
}

fn parse_plate(file: PlateFile) -> Plate {
  (width, depth, height) = file.size_mm
  Plate { width, depth, height, gap: file.gap_mm }
}

fn check_sizes(shapes: Map<Text, Shape>, cell: CellFile, has_plate: Bool) {
  claim succeeds == is_within_limit(shapes, cell, has_plate)

  limit = if has_plate { max_struts_on_plate } else { max_struts }
  for name, shape in shapes {
    count = strut_count(shape, cell)
    if count > limit { fail Mistake.too_many_struts(name, count, limit) }
  }
}

spec fn is_within_limit(shapes: Map<Text, Shape>, cell: CellFile, has_plate: Bool) -> Bool {
  every _, shape in shapes {
    strut_count(shape, cell) <= if has_plate { 500_000 } else { 5_000_000 }
  }
}

// The struts that are listed in the cell, for each cell in the box around the shape. There can be
// 10^18 cells, so the count may not fit in an Int.
fn strut_count(shape: Shape, cell: CellFile) -> i128 {
  bounds = shape.bounds()
  (width, depth, height) = cell.size
  i128(cell.struts.size) * bounds.width.ceil_div(width) * bounds.depth.ceil_div(depth)
    * bounds.height.ceil_div(height)
}

fn check_fit(file: DesignFile, plate: Plate) {
  claim succeeds == all_fit(file.shapes, file.thickness_mm, file.grid_mm, plate)

  for shape_name, shape in file.shapes {
    for profile_name, profile in file.thickness_mm {
      envelope = Envelope(shape, profile, file.grid_mm)
      if not plate.can_hold(envelope) {
        fail Mistake.does_not_fit(
          SampleName { shape: shape_name, thickness: profile_name },
          envelope,
        )
      }
    }
  }
}

spec fn all_fit(
  shapes: Map<Text, Shape>,
  profiles: Map<Text, Profile>,
  grid_mm: GridStep,
  plate: Plate,
) -> Bool {
  every _, shape in shapes {
    every _, profile in profiles {
      every diameter in profile {
        grid_mm * shape.bounds().width + diameter * 2 <= plate.width
          and grid_mm * shape.bounds().depth + diameter * 2 <= plate.depth
          and grid_mm * shape.bounds().height + diameter <= plate.height
      }
    }
  }
}

fn check_names(section: Str, names: [Text]) {
  if names.is_empty() { fail Mistake.no_entries(section) }
  for name in names {
    if not is_name(name) { fail Mistake.bad_name(section, name) }
  }
}

fn check_sample_names(file: DesignFile) {
  claim if succeeds { all_names_fit(file.shapes, file.thickness_mm) }

  for shape_name, _ in file.shapes {
    for profile_name, _ in file.thickness_mm {
      name = SampleName { shape: shape_name, thickness: profile_name }
      if name.text().size > max_sample_name_size { fail Mistake.long_name(name) }
    }
  }
}

// A disk allows 255 bytes for a name, and the longest that's made from a sample's is SAMPLE.stl.
spec fn all_names_fit(shapes: Map<Text, Shape>, profiles: Map<Text, Profile>) -> Bool {
  every shape_name, _ in shapes {
    every profile_name, _ in profiles { "{shape_name}_{profile_name}.stl".size <= 255 }
  }
}

fn parse_cell(file: CellFile) -> Cell {
  (width, depth, height) = file.size
  var points = Map<Text, Point>()
  for name, (x, y, z) in file.points {
    if not (0 <= x <= width and 0 <= y <= depth and 0 <= z <= height) {
      fail Mistake.point_outside_cell(name)
    }

    points[name] = Point { x, y, z }
  }

  if file.struts.is_empty() { fail Mistake.no_struts }
  var struts = List<Strut>()
  for index, (from, to) in file.struts {
    start = points.get(from) else fail Mistake.unknown_point(index, from)
    end = points.get(to) else fail Mistake.unknown_point(index, to)
    struts.push(Strut.between(start, end) else fail Mistake.strut_without_length(index))
  }

  Cell(Cuboid { width, depth, height }, struts)
}
