import ./drafts { CellDraft, Draft, Number, hut, hut_cell, hut_on_plate }
import ./helpers { box, strut }

// Returns the reason that the design is refused, or "accepted".
pub fn answer_to(source: Str) -> Text {
  _ = parse(source) catch e { return e.message() }
  "accepted"
}

pub fn answer(draft: Draft) -> Text { answer_to(draft.source()) }

pub fn complaint(original: Str, mistake: Str) -> Text {
  answer_to(hut.with_mistake(original, mistake))
}

test "a design is read" {
  design = parse(hut.source())
  expect design.grid_mm == 0.5 and design.min_angle == 45 and design.trim == :cut
  expect design.material == Material { name: "316L", density_g_cm3: 8 }
  expect design.cell.struts
    == [strut((0, 0, 0), (0, 0, 2)), strut((0, 0, 2), (2, 0, 4)), strut((4, 0, 2), (2, 0, 4))]
  expect design.shapes.get("hut") == box(4, 1, 4)
  expect design.profiles["taper"] == [0.4, 0.2]
}

test "a mistake in the cell is named" {
  outside = hut_cell(ridge: each((2, 0, 5), (-1, 0, 4), (2, Int.max_value(), 4)))
  expect answer(Draft { ..hut, cell: outside }) == `"cell.points.ridge": is outside the cell`
  expect complaint(`"ridge", "right"`, `"ridge", "rigth"`)
    == `"cell.struts[2]": no point is named "rigth"`
  expect complaint(`"foot", "left"`, `"fot", "left"`) == `"cell.struts[0]": no point is named "fot"`
  expect answer(Draft { ..hut, cell: hut_cell(left: (0, 0, 0)) })
    == `"cell.struts[0]": its ends are in the same place`
  expect answer(Draft { ..hut, cell: CellDraft { ..hut_cell(), struts: [] } })
    == `"cell.struts": needs at least one strut`
}

test "a number that's out of range is named" {
  expect complaint(`"ridge": [2,`, `"ridge": [2.5,`)
    == `"cell.points.ridge[0], line 7": must be a whole number`
  expect answer(Draft { ..hut, cell: CellDraft { ..hut_cell(), size: (4, 4, 0) } })
    == `"cell.size[2]": must be 1 to 1000000`
  expect complaint(`"width": 4`, `"width": 1000001`)
    == `"shapes.hut.width, line 10": must be 1 to 1000000`
  expect answer(Draft { ..hut, grid_mm: 0 }) == `"grid_mm": must be 0.001 to 1000`
  expect answer(Draft { ..hut, min_angle_degrees: 91 }) == `"min_angle_degrees": must be 0 to 90`
  expect complaint(`"density_g_cm3": 8`, `"density_g_cm3": 0`)
    == `"material.density_g_cm3": must be more than 0`
  expect answer(Draft { ..hut, thickness_mm: [("taper", [0.4, 0])] })
    == `"thickness_mm.taper[1], line 11": must be 0.001 to 1000`
  expect answer(Draft { ..hut, thickness_mm: [("taper", [0.4001, 0.2])] })
    == `"thickness_mm.taper[0], line 11": must have at most 3 digits after the point`
}

test "what's missing, misspelled or repeated is named" {
  expect complaint(`"box"`, `"ball"`) == `"shapes.hut.type, line 10": must be box, cylinder or cone`
  expect complaint(`"grid_mm"`, `"grid"`)
    == "line 2: the name at column 3 isn't allowed here. Did you mean grid_mm?"
  expect answer(Draft { ..hut, thickness_mm: [("taper", [])] })
    == `"thickness_mm.taper, line 11": needs at least one diameter`
  expect answer(Draft { ..hut, thickness_mm: [] }) == `"thickness_mm": needs at least one entry`
  expect complaint(`"right": [`, `"left": [`) == `"cell.points.left, line 7": appears twice`
}

test "a design is pruned only if it says true" {
  pruned = Draft { ..hut, prune: true }
  expect parse(pruned.source()).prune
  expect not parse(Draft { ..hut, prune: false }.source()).prune and not parse(hut.source()).prune
  value = each("0", "1", `"yes"`, `"true"`, "[]")
  expect answer_to(pruned.with_mistake(`"prune": true`, "\"prune\": {value}"))
    == `"prune": must be true or false`
  expect answer_to(pruned.with_mistake(`"prune": true`, `"prune": null`)) == `"prune": is null`
}

test "a plate is read, if there is one" {
  expect parse(hut.source()).plate is none
  expect parse(hut_on_plate([1000, 50.125, 40], gap_mm: 0).source()).plate
    == Plate { width: 1000, depth: 50.125, height: 40, gap: 0 }
}

test "a mistake in the plate is named" {
  expect answer(hut_on_plate([60, 50, 40], gap_mm: each<Number>(-1, 1000.001)))
    == `"plate.gap_mm": must be 0 to 1000`
  expect answer(hut_on_plate([60, each<Number>(0.999, 1000.001), 40], gap_mm: 5))
    == `"plate.size_mm[1]": must be 1 to 1000`
  expect answer(hut_on_plate([60, 50, 40], gap_mm: 0.0001))
    == `"plate.gap_mm": must have at most 3 digits after the point`
}

test "a plate needs three sides and a gap" {
  draft = hut_on_plate([60, 50, 40], gap_mm: 5)
  expect answer_to(draft.with_mistake(`, "gap_mm": 5`, "")) == `"plate.gap_mm": is needed`
  expect answer_to(draft.with_mistake(`"size_mm": [60, 50, 40], `, ""))
    == `"plate.size_mm": is needed`
  sides = each<List<Number>>([60, 50], [60, 50, 40, 30])
  expect answer(hut_on_plate(sides, gap_mm: 5)).starts_with(`"plate.size_mm`)
}

test "of several mistakes, the one that's reported goes by their kind" {
  var draft = Draft {
    ..hut_on_plate([1, 1, 1], gap_mm: 0),
    cell: hut_cell(ridge: (2, 0, 5)),
    shapes: [
      ("hut", box(4, 1, 4)),
      ("slab", box(32_000, 32_000, 32)),
      ("a".repeat(250), box(4, 1, 4)),
      ("Hut", box(4, 1, 4)),
    ],
  }

  // Taking away each shape in turn leaves the mistake of the one before it.
  for start in [
    `"shapes.Hut": a name needs`,
    "a sample's name may have at most",
    `"shapes.slab": is too large`,
  ] {
    expect answer(draft).starts_with(start)
    draft.shapes.pop()
  }

  expect answer(draft).starts_with(`"plate.size_mm": is too small`)
  expect answer(Draft { ..draft, plate: none }) == `"cell.points.ridge": is outside the cell`
}
