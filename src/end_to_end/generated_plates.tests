// Reads back the plates of generated families, and checks them against the model.
import vectors { vec3 }
import server/scenarios { read_file_bytes }
import ../inspection { inspect }
import ../main { plate_files, run_source, with_tool, written }
import ../model { Case, Expected, Family, PlateSettings, printable }

// Where a status line says that a sample is. Its footprint's edges are in micrometers.
data Reported { plate: Text, left: Int, front: Int, right: Int, back: Int }

fn Reported.new(case: Case, position: Str) -> Reported {
  ["plate", plate, "at", x, y, "mm"] = position.words().list() else panic("it's a position")
  (left, front) = (micrometers(x[1..x.size - 1]), micrometers(y[..y.size - 1]))
  Reported { plate, left, front, right: left + case.room().0, back: front + case.room().1 }
}

fn micrometers(millimeters: Str) -> Int {
  (whole, fraction) = millimeters.cut('.')
  "{whole}{(fraction else "").pad_end(3, '0')}".to_int() else panic("it's a length")
}

// The STL file has all of the sample's solids, and they stay above its footprint.
fn check_metal(case: Case, at: Reported) {
  corners = inspect(
    read_file_bytes("out/plate-{at.plate}/{case.name}.stl") else panic("the file was written"),
    written("out/{case.name}/points.csv"),
    written("out/{case.name}/struts.csv"),
    origin: vec3(F64(at.left + case.margin()), F64(at.front + case.margin()), 0.0) / 1000.0,
  )
  for corner in corners {
    expect F64(at.left) <= corner.x * 1000.0 <= F64(at.right)
    expect F64(at.front) <= corner.y * 1000.0 <= F64(at.back)
    expect corner.z * 1000.0 <= F64(case.room().2)
  }
}

type Multiple = Int where 1 <= it <= 3

test "just the ready samples are on plates, whole, inside and a gap apart" (
  generated: Family,
  multiples: (Multiple, Multiple),
  gap: u16,
) with scenarios {
  family = printable(generated)
  var width = 1000, depth = 1000, height = 1000
  for case in family.cases() {
    width = min(max(width, case.room().0 * multiples.0), 1_000_000)
    depth = min(max(depth, case.room().1 * multiples.1), 1_000_000)
    height = max(height, case.room().2)
  }

  plate = PlateSettings { size: [width, depth, height], gap }
  with_tool(() => {
    lines = run_source(family.source(plate)).stdout
    var placed = List<Reported>(), files = Set<Text>()
    for index, case in family.cases() {
      (verdict, position) = lines.lines()[index].cut_text(" on ")
      expected = Expected(case)
      expect verdict == expected.verdict() and (position is not none) == expected.is_ready()
      sheet = written("out/{case.name}/sheet.txt")
      expect sheet.cut_text("Placed on").1.map(rest => rest.cut('\n').0.trim()) == position
      given = position else continue

      at = Reported(case, given)
      check_metal(case, at)
      expect at.left >= 0 and at.front >= 0 and at.right <= width and at.back <= depth
      for other in placed.filter(other => other.plate == at.plate) {
        expect other.right + gap <= at.left or other.back + gap <= at.front
      }

      expect written("out/plate-{at.plate}/map.svg").contains(" {case.name}: {given}<")
      files.extend(["plate-{at.plate}/map.svg", "plate-{at.plate}/{case.name}.stl"])
      placed.push(at)
    }

    expect plate_files() == files.keys().sorted()
    for at in placed {
      expect written("out/plate-{at.plate}/map.svg").count(") mm<")
        == placed.count(other => other.plate == at.plate)
    }
  })
}
