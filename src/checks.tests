import ./design { answer }
import ./drafts {
  Draft, Number, PlateDraft, body_centered, hut, hut_on_plate, one_strut, repeated_post,
}
import ./grid { Length }
import ./helpers { box, cone, cylinder }

test "a name that couldn't be a folder of its own is refused" {
  name = each("../hut", "Hut", "a_b", "")
  expect answer(Draft { ..hut, shapes: [(name, box(4, 1, 4))] })
    .starts_with("\"shapes.{name}\": a name needs")
  expect answer(Draft { ..hut, thickness_mm: [(name, [0.4, 0.2])] })
    .starts_with("\"thickness_mm.{name}\": a name needs")
}

test "the first name that's too long is reported, even before an earlier shape that's too large" {
  (long, longer) = ("a".repeat(248), "b".repeat(249))
  draft = Draft {
    cell: body_centered(8),
    shapes: [("slab", box(32_000, 32_000, 32)), (long, box(8, 8, 8)), (longer, box(8, 8, 8))],
    thickness_mm: [("t", [0.5]), ("tt", [1])],
  }

  expect answer(draft) == "a sample's name may have at most 250 characters, but {long}_tt has 251"
}

fn too_large(name: Str, count: Str, limit: Str = "5,000,000") -> Text {
  "\"shapes.{name}\": is too large: it counts as {count} struts, and the limit is {limit}"
}

test "the first shape that's too large is named" {
  draft = Draft {
    cell: body_centered(8),
    shapes: [
      ("cube", box(32, 32, 32)),
      ("slab", box(32_000, 32_000, 32)),
      ("block", box(32_000, 32_000, 32_000)),
    ],
  }

  expect answer(draft) == too_large("slab", "256,000,000")
}

test "exactly 5,000,000 struts are allowed, and part of a cell counts as a whole one" {
  cell = one_strut(2, end: (2, 2, 2))
  expect answer(Draft { cell, shapes: [("edge", box(1, 10_000, 2000))] }) == "accepted"
  expect answer(Draft { cell, shapes: [("ribbon", box(1, 10_001, 2000))] })
    == too_large("ribbon", "5,001,000")

  // 3 x 47 x 35,461 is 5,000,001.
  expect answer(Draft { cell, shapes: [("over", box(6, 94, 70_922))] })
    == too_large("over", "5,000,001")
}

// The four diagonals are split into eight pieces.
test "struts are counted as they're listed" {
  expect answer(Draft { cell: body_centered(2), shapes: [("s", box(200, 200, 250))] }) == "accepted"
}

test "a count that doesn't fit in 64 bits is given in full" {
  cell = repeated_post((1, 1, 1), times: 20)
  expect answer(Draft { cell, shapes: [("vast", box(1_000_000, 1_000_000, 1_000_000))] })
    == too_large("vast", "20,000,000,000,000,000,000")
}

type Sides = (Length, Length, Length)
type Listed = Int where 1 <= it <= 30
type Form = box | cylinder | cone
type Forms = List<(Form, Sides)> where 1 <= it.size <= 3

// Returns a shape of that form, and the sides of the box around it.
fn shape_and_box(form: Form, sides: Sides) -> (Shape, Sides) {
  (a, b, height) = sides
  match form {
    :box => (box(a, b, height), (a, b, height))
    :cylinder => (cylinder(a, height), (a, a, height))
    :cone => (cone(a, b, height), (max(a, b), max(a, b), height))
  }
}

test "a design of any size is refused exactly when a shape is over the limit" (
  cell: Sides,
  listed: Listed,
  forms: Forms,
) {
  var shapes = List<(Text, Shape)>(), refusals = List<Text>()
  for index, (form, sides) in forms {
    (shape, around) = shape_and_box(form, sides)
    shapes.push(("s{index}", shape))
    var count = i128(listed)
    for (side, step) in [(around.0, cell.0), (around.1, cell.1), (around.2, cell.2)] {
      count *= side / step + if side % step == 0 { 0 } else { 1 }
    }

    if count > 5_000_000 {
      refusals.push(too_large("s{index}", count.text().with_commas()))
    }
  }

  draft = Draft { cell: repeated_post(cell, times: listed), shapes }
  expect answer(draft) == (refusals.first() else "accepted")
}

test "with a plate, exactly 500,000 struts are allowed" {
  plate = PlateDraft { size_mm: [200, 200, 200], gap_mm: 2 }
  tower = Draft {
    cell: repeated_post((2, 2, 2), times: 100),
    shapes: [("tower", box(20, 20, 100))],
  }

  expect answer(Draft { ..tower, plate }) == "accepted"

  // 3 x 166,667 is 500,001.
  over = Draft { cell: repeated_post((1, 1, 1), times: 3), shapes: [("over", box(1, 1, 166_667))] }
  expect answer(over) == "accepted"
  expect answer(Draft { ..over, plate }) == too_large("over", "500,001", limit: "500,000")
}

test "a sample may fit its plate exactly, but can't be any wider, deeper or taller" {
  expect answer(hut_on_plate([2.8, 1.3, 2.4], gap_mm: 1000)) == "accepted"

  // The last of these would do if the sample could be turned.
  size_mm =
    each<List<Number>>([2.799, 1.3, 2.4], [2.8, 1.299, 2.4], [2.8, 1.3, 2.399], [1.3, 2.8, 2.4])
  expect answer(hut_on_plate(size_mm, gap_mm: 0))
    == `"plate.size_mm": is too small for hut_taper, which needs 2.8 x 1.3 x 2.4 mm with its margin`
}

test "the largest sample that can be described is refused, and doesn't overflow" {
  side = 1_000_000
  vast = Draft {
    grid_mm: 1000,
    cell: body_centered(side),
    shapes: [("vast", box(side, side, side))],
    plate: PlateDraft { size_mm: [1000, 1000, 1000], gap_mm: 0 },
  }

  expect answer(vast).contains("needs 1000000001 x ")
}

test "too many struts are reported before an earlier sample that doesn't fit" {
  draft = Draft {
    cell: body_centered(2),
    shapes: [("wide", box(400, 2, 2)), ("slab", box(100, 100, 102))],
    plate: PlateDraft { size_mm: [100, 100, 100], gap_mm: 2 },
  }

  expect answer(draft) == too_large("slab", "510,000", limit: "500,000")
}
