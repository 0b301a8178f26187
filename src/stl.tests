import ./drafts { CellDraft, Draft, Number, hut, hut_cell, with_sample }
import ./helpers { box }
import ./inspection { inspect }
import ./mesh
import ./tables

// Returns the sample's file once it has passed inspection, with its footprint at (x, y).
fn inspected(draft: Draft, x: Millimeters, y: Millimeters) -> List<u8> {
  with_sample(draft, sample => {
    envelope = sample.envelope()
    placement = Placement { name: sample.name, plate_number: 1, x, y, envelope }
    var stl = List<u8>()
    write(sample, placement, piece => stl.extend(piece))
    origin = vec3(to_float(x + envelope.margin), to_float(y + envelope.margin), 0.0)
    _ = inspect(stl, tables.points_csv(sample), tables.struts_csv(sample), origin)
    stl
  })
}

test "a sample is a rod for each strut and a ball for each point" {
  expect mesh.split_solids(mesh.read_stl(inspected(hut, 18.6, 5))).size == 4 + 5
}

test "rods that are in line, or lean apart from one foot, don't share an edge" {
  bent = Draft { ..hut, cell: hut_cell(ridge: each((0, 0, 4), (2, 0, 0))) }
  expect mesh.is_closed(mesh.read_stl(inspected(bent, 0, 0)))
}

test "struts far thicker than they're long are cut off, even if they don't start on the plate" {
  diameters = each<List<Number>>([30], [0.001, 400], [400, 0.001])
  _ = inspected(Draft { ..hut, thickness_mm: [("t", diameters)] }, 0, 0)
}

test "a rod may be a tilted disk, thousands of times as wide as it's long" {
  _ = inspected(Draft { ..hut, grid_mm: 0.001, thickness_mm: [("t", [7.02, 7.02, 0.001])] }, 0, 0)
  stub = Draft {
    grid_mm: 0.001,
    cell: hut_cell(left: (0, 1, 1)),
    shapes: [("stub", box(4, 1, 1))],
    thickness_mm: [("t", [0.001, 21.649])],
  }

  _ = inspected(stub, 0.001, 0)
}

test "the cut face of a thin rod doesn't turn over, far from the origin" {
  fan = Draft {
    grid_mm: 66.55,
    cell: CellDraft {
      size: (2, 1, 1),
      points: [
        ("foot", (0, 0, 0)),
        ("left", (0, 0, 1)),
        ("toe", (1, 0, 0)),
        ("right", (2, 1, 1)),
        ("ridge", (1, 0, 1)),
      ],
      struts: [("foot", "left"), ("foot", "toe"), ("foot", "right"), ("foot", "ridge")],
    },
    shapes: [("fan", box(4, 2, 1))],
    thickness_mm: [("t", [0.001])],
  }

  _ = inspected(fan, 0, 0)
}

type Micrometers = Int where 1 <= it <= 16

const micrometer: Number = 0.001

test "the thinnest struts survive rounding at the far corner of the largest plate" (
  diameter: Micrometers,
  x: u8,
  y: u8,
) {
  thin = Draft { ..hut, thickness_mm: [("t", [micrometer * diameter])] }
  (far_x, far_y) = (Millimeters.units(997_000 + Int(x)), Millimeters.units(997_000 + Int(y)))
  _ = inspected(thin, far_x, far_y)
  _ = inspected(Draft { ..thin, grid_mm: micrometer }, far_x, far_y)
}

test "a file that's written in several pieces is whole" {
  expect inspected(Draft { ..hut, shapes: [("terrace", box(640, 1, 4))] }, 0, 0).size > piece_size
}
