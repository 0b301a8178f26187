// A design as its JSON file spells it, and how the plate and the cell are built from that.
import json { Json }
import ./cell { Cell }
import ./grid { Length, Point, Strut }
import ./millimeters { Millimeters }
import ./mistake { Mistake }
import ./plate { Gap, Plate, Side }
import ./shape { Cuboid, Shape }
import ./support { Degrees }
import ./thickness { Profile }
import ./tiling { Trim }

pub type GridStep = Millimeters where 0.001 <= it <= 1000
pub type Density = Decimal(3) where it > 0
pub data Material { name: Text, density_g_cm3: Density }

pub data DesignFile is Json {
  grid_mm: GridStep,
  material: Material,
  min_angle_degrees: Degrees,
  cell: CellFile,
  trim: Trim = :cut,
  prune: Bool = false,
  shapes: Map<Text, Shape>,
  thickness_mm: Map<Text, Profile>,
  layer_height: Length?,
  plate: PlateFile?,
}

pub data PlateFile { size_mm: (Side, Side, Side), gap_mm: Gap }

pub data CellFile {
  size: (Length, Length, Length),
  points: Map<Text, (Int, Int, Int)>,
  struts: List<(Text, Text)>,
}

// This checks each value by itself, against its type.
pub fn decode(source: [u8]) -> DesignFile {
  json.decode_strict<DesignFile>(source) catch e { fail Mistake.from_reader(e, source) }
}

pub fn PlateFile.build(self) -> Plate {
  (width, depth, height) = @size_mm
  Plate { width, depth, height, gap: @gap_mm }
}

pub fn CellFile.build(self) -> Cell {
  (width, depth, height) = @size
  var points = Map<Text, Point>()
  for name, (x, y, z) in @points {
    if not (0 <= x <= width and 0 <= y <= depth and 0 <= z <= height) {
      fail Mistake.point_outside_cell(name)
    }

    points[name] = Point { x, y, z }
  }

  if @struts.is_empty() { fail Mistake.no_struts }
  var struts = List<Strut>()
  for index, (from, to) in @struts {
    start = points.get(from) else fail Mistake.unknown_point(index, from)
    end = points.get(to) else fail Mistake.unknown_point(index, to)
    struts.push(Strut.between(start, end) else fail Mistake.strut_without_length(index))
  }

  Cell(Cuboid { width, depth, height }, struts)
}
