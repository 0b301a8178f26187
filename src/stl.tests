import ./helpers { with_hut }
import ./inspection { inspect }
import ./mesh
import ./tables

// Returns the hut's file once it has passed inspection, with its footprint at (x, y).
fn inspected_hut(changes: [(Str, Str)], x: Millimeters, y: Millimeters) -> List<u8> {
  with_hut(changes, sample => {
    envelope = sample.envelope()
    placement = Placement { name: sample.name, plate_number: 1, x, y, envelope }
    var stl = List<u8>()
    write(sample, placement, piece => stl.extend(piece))
    origin = vec3(to_float(x + envelope.margin), to_float(y + envelope.margin), 0.0)
    _ = inspect(stl, tables.points_csv(sample), tables.struts_csv(sample), origin)
    stl
  })
}

test "a sample is a rod for each strut and a ball for each point" {
  expect mesh.split_solids(mesh.read_stl(inspected_hut([], 18.6, 5))).size == 4 + 5
}

test "rods that are in line, or lean apart from one foot, don't share an edge" {
  bent = each(("[2, 0, 4]", "[0, 0, 4]"), ("[2, 0, 4]", "[2, 0, 0]"))
  expect mesh.is_closed(mesh.read_stl(inspected_hut([bent], 0, 0)))
}

test "struts far thicker than they're long are cut off, even if they don't start on the plate" {
  _ = inspected_hut([("[0.4, 0.2]", each("[30]", "[0.001, 400]", "[400, 0.001]"))], 0, 0)
}

test "a rod may be a tilted disk, thousands of times as wide as it's long" {
  _ = inspected_hut([("0.5", "0.001"), ("[0.4, 0.2]", "[7.02, 7.02, 0.001]")], 0, 0)
  stub = [
    ("0.5", "0.001"),
    ("[0.4, 0.2]", "[0.001, 21.649]"),
    ("[0, 0, 2]", "[0, 1, 1]"),
    (`"height": 4`, `"height": 1`),
  ]
  _ = inspected_hut(stub, 0.001, 0)
}

test "the cut face of a thin rod doesn't turn over, far from the origin" {
  fan = [
    ("0.5", "66.55"),
    ("[0.4, 0.2]", "[0.001]"),
    ("[4, 4, 4]", "[2, 1, 1]"),
    (`[0, 0, 2], "right": [4, 0, 2]`, `[0, 0, 1], "toe": [1, 0, 0], "right": [2, 1, 1]`),
    ("[2, 0, 4]", "[1, 0, 1]"),
    (
      `["left", "ridge"], ["ridge", "right"]`,
      `["foot", "toe"], ["foot", "right"], ["foot", "ridge"]`,
    ),
    (`"depth": 1, "height": 4`, `"depth": 2, "height": 1`),
  ]
  _ = inspected_hut(fan, 0, 0)
}

type Micrometers = Int where 1 <= it <= 16

test "the thinnest struts survive rounding at the far corner of the largest plate" (
  diameter: Micrometers,
  x: u8,
  y: u8,
) {
  thin = "[{Millimeters.units(diameter)}]"
  (far_x, far_y) = (Millimeters.units(997_000 + Int(x)), Millimeters.units(997_000 + Int(y)))
  _ = inspected_hut([("[0.4, 0.2]", thin)], far_x, far_y)
  _ = inspected_hut([("0.5", "0.001"), ("[0.4, 0.2]", thin)], far_x, far_y)
}

test "a file that's written in several pieces is whole" {
  expect inspected_hut([(`"width": 4`, `"width": 640`)], 0, 0).size > piece_size
}
