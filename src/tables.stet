// The point and strut files, which define a sample for the printer's software. No cell in them
// needs CSV's quotes.
import ./grid { Point }
import ./sample { Sample }

// Points and struts are numbered from 1.
pub fn points_csv(sample: Sample) -> Text {
  var csv = "id,x,y,z,x_mm,y_mm,z_mm,diameter_mm,in_midair\n"
  midair = Set.of(sample.block.faults.midair_points)
  for index, point in sample.block.lattice.points {
    csv.add("{index + 1},{point.x},{point.y},{point.z},")
    for steps in [point.x, point.y, point.z] { csv.add("{sample.millimeters(steps)},") }
    csv.add("{sample.diameter_at(point)},{yes_or_no(midair.has(point))}\n")
  }

  csv
}

pub fn struts_csv(sample: Sample) -> Text {
  lattice = sample.block.lattice
  var ids = Map<Point, Int>()
  for index, point in lattice.points { ids[point] = index + 1 }

  var csv = "id,from,to,angle_degrees,too_flat\n"
  flat = Set.of(sample.block.faults.flat_struts)
  for index, strut in lattice.struts {
    csv.add("{index + 1},{ids[strut.low]},{ids[strut.high]},")
    csv.add("{strut.degrees().to_fixed(2)},{yes_or_no(flat.has(strut))}\n")
  }

  csv
}

fn yes_or_no(answer: Bool) -> Str {
  if answer { "yes" } else { "no" }
}
