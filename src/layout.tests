// With so few sizes, exact fits are common.
type Small = Int where 1 <= it <= 6
type Spare = Int where 0 <= it <= 8
type Narrow = Int where 0 <= it <= 2

// A plain model of placing, which keeps a plate as rows of (width, depth) and adds them up.
fn model_positions(sizes: [(Small, Small)], plate: (Int, Int), gap: Int) -> List<Text> {
  var number = 1, full_rows = List<List<(Small, Small)>>(), row = List<(Small, Small)>()
  var positions = List<Text>()
  for (width, depth) in sizes {
    if width_taken(row, gap) + width > plate.0 { full_rows.push(replace(edit row, [])) }
    if depth_taken(full_rows, gap) + depth > plate.1 {
      number += 1
      full_rows.clear()
      row.clear()
    }

    positions.push("plate {number} at ({width_taken(row, gap)}, {depth_taken(full_rows, gap)}) mm")
    row.push((width, depth))
  }

  positions
}

fn width_taken(row: [(Small, Small)], gap: Int) -> Int { row.sum(size => size.0 + gap) }

fn depth_taken(rows: [List<(Small, Small)>], gap: Int) -> Int {
  rows.sum(row => row.map(size => size.1 + gap).max() else panic("a full row has a sample"))
}

test "placing agrees with a plain model" (
  sizes: List<(Small, Small)>,
  spare: (Spare, Spare),
  gap: Narrow,
) {
  mm: Millimeters = 1
  (width, depth) = (6 + spare.0, 6 + spare.1)
  var layout = Layout(Plate { width: mm * width, depth: mm * depth, height: 1, gap: mm * gap })
  name = SampleName { shape: "cube", thickness: "even" }
  var positions = List<Text>()
  for size in sizes {
    envelope = Envelope { width: mm * size.0, depth: mm * size.1, height: 1, margin: 0.1 }
    positions.push(layout.place(name, envelope).describe())
  }

  expect positions == model_positions(sizes, (width, depth), gap)
}
