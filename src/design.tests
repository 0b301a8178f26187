import json
import ./drafts {
  CellDraft, Draft, Number, PlateDraft, body_centered, hut, hut_cell, hut_on_plate, one_strut,
  repeated_post,
}
import ./helpers { box, cone, cylinder, strut }

// Returns the reason that the design is refused, or "accepted".
fn answer_to(source: Str) -> Text {
  _ = parse(source) catch e { return e.message() }
  "accepted"
}

fn answer(draft: Draft) -> Text { answer_to(draft.source()) }

fn complaint(original: Str, mistake: Str) -> Text { answer_to(hut.with_mistake(original, mistake)) }

test "a design is read" {
  design = parse(hut.source())
  expect design.grid_mm == 0.5 and design.min_angle == 45 and design.trim == :cut
  expect design.material == Material { name: "316L", density_g_cm3: 8 }
  expect design.cell.struts
    == [strut((0, 0, 0), (0, 0, 2)), strut((0, 0, 2), (2, 0, 4)), strut((4, 0, 2), (2, 0, 4))]
  expect design.shapes.get("hut") == box(4, 1, 4)
  expect design.profiles["taper"] == [0.4, 0.2]
}

test "a mistake in the cell is named" {
  outside = hut_cell(ridge: each((2, 0, 5), (-1, 0, 4), (2, Int.max_value(), 4)))
  expect answer(Draft { ..hut, cell: outside }) == `"cell.points.ridge": is outside the cell`
  expect complaint(`"ridge", "right"`, `"ridge", "rigth"`)
    == `"cell.struts[2]": no point is named "rigth"`
  expect complaint(`"foot", "left"`, `"fot", "left"`) == `"cell.struts[0]": no point is named "fot"`
  expect answer(Draft { ..hut, cell: hut_cell(left: (0, 0, 0)) })
    == `"cell.struts[0]": its ends are in the same place`
  expect answer(Draft { ..hut, cell: CellDraft { ..hut_cell(), struts: [] } })
    == `"cell.struts": needs at least one strut`
}

test "a name that couldn't be a folder of its own is refused" {
  name = each("../hut", "Hut", "a_b", "")
  expect answer(Draft { ..hut, shapes: [(name, box(4, 1, 4))] })
    .starts_with("\"shapes.{name}\": a name needs")
  expect answer(Draft { ..hut, thickness_mm: [(name, [0.4, 0.2])] })
    .starts_with("\"thickness_mm.{name}\": a name needs")
}

test "the first name that's too long is reported, even before an earlier shape that's too large" {
  (long, longer) = ("a".repeat(248), "b".repeat(249))
  draft = Draft {
    cell: body_centered(8),
    shapes: [("slab", box(32_000, 32_000, 32)), (long, box(8, 8, 8)), (longer, box(8, 8, 8))],
    thickness_mm: [("t", [0.5]), ("tt", [1])],
  }

  expect answer(draft) == "a sample's name may have at most 250 characters, but {long}_tt has 251"
}

test "a number that's out of range is named" {
  expect complaint(`"ridge": [2,`, `"ridge": [2.5,`)
    == `"cell.points.ridge[0], line 7": must be a whole number`
  expect answer(Draft { ..hut, cell: CellDraft { ..hut_cell(), size: (4, 4, 0) } })
    == `"cell.size[2]": must be 1 to 1000000`
  expect complaint(`"width": 4`, `"width": 1000001`)
    == `"shapes.hut.width, line 10": must be 1 to 1000000`
  expect answer(Draft { ..hut, grid_mm: 0 }) == `"grid_mm": must be 0.001 to 1000`
  expect answer(Draft { ..hut, min_angle_degrees: 91 }) == `"min_angle_degrees": must be 0 to 90`
  expect complaint(`"density_g_cm3": 8`, `"density_g_cm3": 0`)
    == `"material.density_g_cm3": must be more than 0`
  expect answer(Draft { ..hut, thickness_mm: [("taper", [0.4, 0])] })
    == `"thickness_mm.taper[1], line 11": must be 0.001 to 1000`
  expect answer(Draft { ..hut, thickness_mm: [("taper", [0.4001, 0.2])] })
    == `"thickness_mm.taper[0], line 11": must have at most 3 digits after the point`
}

test "what's missing, misspelled or repeated is named" {
  expect complaint(`"box"`, `"ball"`) == `"shapes.hut.type, line 10": must be box, cylinder or cone`
  expect complaint(`"grid_mm"`, `"grid"`)
    == "line 2: the name at column 3 isn't allowed here. Did you mean grid_mm?"
  expect answer(Draft { ..hut, thickness_mm: [("taper", [])] })
    == `"thickness_mm.taper, line 11": needs at least one diameter`
  expect answer(Draft { ..hut, thickness_mm: [] }) == `"thickness_mm": needs at least one entry`
  expect complaint(`"right": [`, `"left": [`) == `"cell.points.left, line 7": appears twice`
}

// Each kind of mistake in an entry, with the part of the path that follows the entry's name.
const shape_mistakes: List<(Text, Text)> = [
  ("3", ""),
  ("null", ""),
  (`{"diameter": 4, "height": 4}`, ".type"),
  (`{"type": "ball"}`, ".type"),
  (`{"type": "box", "type": "box"}`, ".type"),
  (`{"type": "cylinder", "diameter": 4}`, ".height"),
  (`{"type": "cylinder", "diameter": 0, "height": 4}`, ".diameter"),
  (`{"height": 4.5, "diameter": 4, "type": "cylinder"}`, ".height"),
  (`{"type": "cylinder", "diameter": 4, "hieght": 4}`, ".hieght"),
  (`{"type": "cylinder", "diameter": 4, "height": 4, "color": 1}`, ".color"),
  (`{"type": "cylinder", "diameter": 4, "height": 4, "height": 4}`, ".height"),
]

const list_mistakes: List<(Text, Text)> = [
  ("3", ""),
  ("null", ""),
  ("[]", ""),
  ("[0.0001, 1, 1]", "[0]"),
  (`[1, "one", 1]`, "[1]"),
  ("[1, 1, 1e999]", "[2]"),
]

type NameSize = Int where 1 <= it <= 240

test "any mistake in a shape, a thickness or a point gives its whole name" (size: NameSize) {
  for (section, old_entry, sound, mistakes) in [
    ("shapes", `"hut":`, `{"type": "cylinder", "diameter": 4, "height": 4}`, shape_mistakes),
    ("thickness_mm", `"taper":`, "[1]", list_mistakes),
    ("cell.points", `"foot":`, "[1, 1, 1]", list_mistakes),
  ] {
    // The entry before it has the same name, but for the last character.
    (neighbor, name) = ("1".pad_start(size, 'n'), "2".pad_start(size, 'n'))
    for (mistake, below) in mistakes {
      entries = "\"{neighbor}\": {sound}, \"{name}\": {mistake}, {old_entry}"
      expect place_named(complaint(old_entry, entries)) == "{section}.{name}{below}"
    }

    repeated = "\"{name}\": {sound}, \"{neighbor}\": {sound}, \"{name}\": {sound}, {old_entry}"
    expect place_named(complaint(old_entry, repeated)) == "{section}.{name}"
  }
}

fn place_named(message: Str) -> Text {
  place = json.unquote(message.cut_text(`": `).0 + `"`) else panic("it begins with a place")
  place.cut_text(", line ").0
}

test "a point with an odd name is named on one line, even after a byte order mark" {
  name = each("", "a\nb", `a"b`, `a\b`, "a...b", "*", "é", "a.b[0]").repeat(each(1, 70))
  source = hut.with_mistake(`"foot":`, "{json.quote(name)}: [0.5, 0, 0], \"foot\":")
  expect answer_to(each("", "\u{feff}") + source)
    == json.quote("cell.points.{name}[0], line 7") + ": must be a whole number"
}

test "a design is pruned only if it says true" {
  pruned = Draft { ..hut, prune: true }
  expect parse(pruned.source()).prune
  expect not parse(Draft { ..hut, prune: false }.source()).prune and not parse(hut.source()).prune
  value = each("0", "1", `"yes"`, `"true"`, "[]")
  expect answer_to(pruned.with_mistake(`"prune": true`, "\"prune\": {value}"))
    == `"prune": must be true or false`
  expect answer_to(pruned.with_mistake(`"prune": true`, `"prune": null`)) == `"prune": is null`
}

test "a plate is read, if there is one" {
  expect parse(hut.source()).plate is none
  expect parse(hut_on_plate([1000, 50.125, 40], gap_mm: 0).source()).plate
    == Plate { width: 1000, depth: 50.125, height: 40, gap: 0 }
}

test "a mistake in the plate is named" {
  expect answer(hut_on_plate([60, 50, 40], gap_mm: each<Number>(-1, 1000.001)))
    == `"plate.gap_mm": must be 0 to 1000`
  expect answer(hut_on_plate([60, each<Number>(0.999, 1000.001), 40], gap_mm: 5))
    == `"plate.size_mm[1]": must be 1 to 1000`
  expect answer(hut_on_plate([60, 50, 40], gap_mm: 0.0001))
    == `"plate.gap_mm": must have at most 3 digits after the point`
}

test "a plate needs three sides and a gap" {
  draft = hut_on_plate([60, 50, 40], gap_mm: 5)
  expect answer_to(draft.with_mistake(`, "gap_mm": 5`, "")) == `"plate.gap_mm": is needed`
  expect answer_to(draft.with_mistake(`"size_mm": [60, 50, 40], `, ""))
    == `"plate.size_mm": is needed`
  sides = each<List<Number>>([60, 50], [60, 50, 40, 30])
  expect answer(hut_on_plate(sides, gap_mm: 5)).starts_with(`"plate.size_mm`)
}

fn too_large(name: Str, count: Str, limit: Str = "5,000,000") -> Text {
  "\"shapes.{name}\": is too large: it counts as {count} struts, and the limit is {limit}"
}

test "the first shape that's too large is named" {
  draft = Draft {
    cell: body_centered(8),
    shapes: [
      ("cube", box(32, 32, 32)),
      ("slab", box(32_000, 32_000, 32)),
      ("block", box(32_000, 32_000, 32_000)),
    ],
  }

  expect answer(draft) == too_large("slab", "256,000,000")
}

test "exactly 5,000,000 struts are allowed, and part of a cell counts as a whole one" {
  cell = one_strut(2, end: (2, 2, 2))
  expect answer(Draft { cell, shapes: [("edge", box(1, 10_000, 2000))] }) == "accepted"
  expect answer(Draft { cell, shapes: [("ribbon", box(1, 10_001, 2000))] })
    == too_large("ribbon", "5,001,000")

  // 3 x 47 x 35,461 is 5,000,001.
  expect answer(Draft { cell, shapes: [("over", box(6, 94, 70_922))] })
    == too_large("over", "5,000,001")
}

// The four diagonals are split into eight pieces.
test "struts are counted as they're listed" {
  expect answer(Draft { cell: body_centered(2), shapes: [("s", box(200, 200, 250))] }) == "accepted"
}

test "a count that doesn't fit in 64 bits is given in full" {
  cell = repeated_post((1, 1, 1), times: 20)
  expect answer(Draft { cell, shapes: [("vast", box(1_000_000, 1_000_000, 1_000_000))] })
    == too_large("vast", "20,000,000,000,000,000,000")
}

type Sides = (Length, Length, Length)
type Listed = Int where 1 <= it <= 30
type Form = box | cylinder | cone
type Forms = List<(Form, Sides)> where 1 <= it.size <= 3

// Returns a shape of that form, and the sides of the box around it.
fn shape_and_box(form: Form, sides: Sides) -> (Shape, Sides) {
  (a, b, height) = sides
  match form {
    :box => (box(a, b, height), (a, b, height))
    :cylinder => (cylinder(a, height), (a, a, height))
    :cone => (cone(a, b, height), (max(a, b), max(a, b), height))
  }
}

test "a design of any size is refused exactly when a shape is over the limit" (
  cell: Sides,
  listed: Listed,
  forms: Forms,
) {
  var shapes = List<(Text, Shape)>(), refusals = List<Text>()
  for index, (form, sides) in forms {
    (shape, around) = shape_and_box(form, sides)
    shapes.push(("s{index}", shape))
    var count = i128(listed)
    for (side, step) in [(around.0, cell.0), (around.1, cell.1), (around.2, cell.2)] {
      count *= side / step + if side % step == 0 { 0 } else { 1 }
    }

    if count > 5_000_000 {
      refusals.push(too_large("s{index}", count.text().with_commas()))
    }
  }

  draft = Draft { cell: repeated_post(cell, times: listed), shapes }
  expect answer(draft) == (refusals.first() else "accepted")
}

test "with a plate, exactly 500,000 struts are allowed" {
  plate = PlateDraft { size_mm: [200, 200, 200], gap_mm: 2 }
  tower = Draft {
    cell: repeated_post((2, 2, 2), times: 100),
    shapes: [("tower", box(20, 20, 100))],
  }

  expect answer(Draft { ..tower, plate }) == "accepted"

  // 3 x 166,667 is 500,001.
  over = Draft { cell: repeated_post((1, 1, 1), times: 3), shapes: [("over", box(1, 1, 166_667))] }
  expect answer(over) == "accepted"
  expect answer(Draft { ..over, plate }) == too_large("over", "500,001", limit: "500,000")
}

test "a sample may fit its plate exactly, but can't be any wider, deeper or taller" {
  expect answer(hut_on_plate([2.8, 1.3, 2.4], gap_mm: 1000)) == "accepted"

  // The last of these would do if the sample could be turned.
  size_mm =
    each<List<Number>>([2.799, 1.3, 2.4], [2.8, 1.299, 2.4], [2.8, 1.3, 2.399], [1.3, 2.8, 2.4])
  expect answer(hut_on_plate(size_mm, gap_mm: 0))
    == `"plate.size_mm": is too small for hut_taper, which needs 2.8 x 1.3 x 2.4 mm with its margin`
}

test "the largest sample that can be described is refused, and doesn't overflow" {
  side = 1_000_000
  vast = Draft {
    grid_mm: 1000,
    cell: body_centered(side),
    shapes: [("vast", box(side, side, side))],
    plate: PlateDraft { size_mm: [1000, 1000, 1000], gap_mm: 0 },
  }

  expect answer(vast).contains("needs 1000000001 x ")
}

test "too many struts are reported before an earlier sample that doesn't fit" {
  draft = Draft {
    cell: body_centered(2),
    shapes: [("wide", box(400, 2, 2)), ("slab", box(100, 100, 102))],
    plate: PlateDraft { size_mm: [100, 100, 100], gap_mm: 2 },
  }

  expect answer(draft) == too_large("slab", "510,000", limit: "500,000")
}

test "of several mistakes, the one that's reported goes by their kind" {
  var draft = Draft {
    ..hut_on_plate([1, 1, 1], gap_mm: 0),
    cell: hut_cell(ridge: (2, 0, 5)),
    shapes: [
      ("hut", box(4, 1, 4)),
      ("slab", box(32_000, 32_000, 32)),
      ("a".repeat(250), box(4, 1, 4)),
      ("Hut", box(4, 1, 4)),
    ],
  }

  // Taking away each shape in turn leaves the mistake of the one before it.
  for start in [
    `"shapes.Hut": a name needs`,
    "a sample's name may have at most",
    `"shapes.slab": is too large`,
  ] {
    expect answer(draft).starts_with(start)
    draft.shapes.pop()
  }

  expect answer(draft).starts_with(`"plate.size_mm": is too small`)
  expect answer(Draft { ..draft, plate: none }) == `"cell.points.ridge": is outside the cell`
}
