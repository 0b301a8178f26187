import ./helpers {
  body_centered_json, box, box_json, hut_design, on_plate, one_strut_json, steel_design, strut,
  with_prune,
}

fn verdict(source: Str) -> Text {
  _ = parse(source) catch e { return e.message }
  "accepted"
}

fn complaint(original: Str, replacement: Str) -> Text {
  verdict(hut_design.replace(original, replacement))
}

test "a design is read" {
  design = parse(hut_design)
  expect design.grid_mm == 0.5 and design.min_angle == 45 and design.trim == :cut
  expect design.material == Material { name: "316L", density_g_cm3: 8 }
  expect design.cell.struts
    == [strut((0, 0, 0), (0, 0, 2)), strut((0, 0, 2), (2, 0, 4)), strut((4, 0, 2), (2, 0, 4))]
  expect design.shapes.get("hut") == box(4, 1, 4)
  expect design.profiles["taper"] == [0.4, 0.2]
}

test "a mistake in the cell is named" {
  expect complaint("[2, 0, 4]", each("[2, 0, 5]", "[-1, 0, 4]", "[2, 9223372036854775807, 4]"))
    == `"cell.points.ridge": is outside the cell`
  expect complaint(`"ridge", "right"`, `"ridge", "rigth"`)
    == `"cell.struts[2]": no point is named "rigth"`
  expect complaint(`"foot", "left"`, `"fot", "left"`) == `"cell.struts[0]": no point is named "fot"`
  expect complaint("[0, 0, 2]", "[0, 0, 0]") == `"cell.struts[0]": its ends are in the same place`
  expect complaint(`["foot", "left"], ["left", "ridge"], ["ridge", "right"]`, "")
    == `"cell.struts": needs at least one strut`
}

test "a name that couldn't be a folder of its own is refused" {
  name = each("../hut", "Hut", "a_b", "")
  expect complaint(`"hut"`, "\"{name}\"").starts_with("\"shapes.{name}\": a name needs")
  expect complaint(`"taper"`, "\"{name}\"").starts_with("\"thickness_mm.{name}\": a name needs")
}

test "the first name that's too long is reported, even before an earlier shape that's too large" {
  (long, longer) = ("a".repeat(248), "b".repeat(249))
  shapes = [
    box_json("slab", 32_000, 32_000, 32),
    box_json(long, 8, 8, 8),
    box_json(longer, 8, 8, 8),
  ]
  source = steel_design(body_centered_json(8), shapes).replace("[0.5]", `[0.5], "tt": [1]`)
  expect verdict(source) == "a sample's name may have at most 250 characters, but {long}_tt has 251"
}

test "a number that's out of range is named" {
  expect complaint("[2, 0, 4]", "[2.5, 0, 4]")
    == `"cell.points.ridge[0], line 7": must be a whole number`
  expect complaint("[4, 4, 4]", "[4, 4, 0]") == `"cell.size[2]": must be 1 to 1000000`
  expect complaint(`"width": 4`, `"width": 1000001`)
    == `"shapes.hut.width, line 10": must be 1 to 1000000`
  expect complaint("0.5", "0") == `"grid_mm": must be 0.001 to 1000`
  expect complaint("45", "91") == `"min_angle_degrees": must be 0 to 90`
  expect complaint(": 8", ": 0") == `"material.density_g_cm3": must be more than 0`
  expect complaint("0.2]", "0]") == `"thickness_mm.taper[1], line 11": must be 0.001 to 1000`
  expect complaint("0.4", "0.4001")
    == `"thickness_mm.taper[0], line 11": must have at most 3 digits after the point`
}

test "what's missing, misspelled or repeated is named" {
  expect complaint(`"box"`, `"ball"`) == `"shapes.hut.type, line 10": must be box, cylinder or cone`
  expect complaint(`"grid_mm"`, `"grid"`)
    == "line 2: the name at column 3 isn't allowed here. Did you mean grid_mm?"
  expect complaint("[0.4, 0.2]", "[]")
    == `"thickness_mm.taper, line 11": needs at least one diameter`
  expect complaint(`"taper": [0.4, 0.2]`, "") == `"thickness_mm": needs at least one entry`
  expect complaint(`"right": [`, `"left": [`) == `"cell.points.left, line 7": appears twice`
}

// Each kind of mistake in an entry, with the part of the path that follows the entry's name.
const shape_mistakes: List<(Text, Text)> = [
  ("3", ""),
  ("null", ""),
  (`{"diameter": 4, "height": 4}`, ".type"),
  (`{"type": "ball"}`, ".type"),
  (`{"type": "box", "type": "box"}`, ".type"),
  (`{"type": "cylinder", "diameter": 4}`, ".height"),
  (`{"type": "cylinder", "diameter": 0, "height": 4}`, ".diameter"),
  (`{"height": 4.5, "diameter": 4, "type": "cylinder"}`, ".height"),
  (`{"type": "cylinder", "diameter": 4, "hieght": 4}`, ".hieght"),
  (`{"type": "cylinder", "diameter": 4, "height": 4, "color": 1}`, ".color"),
  (`{"type": "cylinder", "diameter": 4, "height": 4, "height": 4}`, ".height"),
]

const list_mistakes: List<(Text, Text)> = [
  ("3", ""),
  ("null", ""),
  ("[]", ""),
  ("[0.0001, 1, 1]", "[0]"),
  (`[1, "one", 1]`, "[1]"),
  ("[1, 1, 1e999]", "[2]"),
]

type NameSize = Int where 1 <= it <= 240

test "any mistake in a shape, a thickness or a point gives its whole name" (size: NameSize) {
  for (section, old_entry, sound, mistakes) in [
    ("shapes", `"hut":`, `{"type": "cylinder", "diameter": 4, "height": 4}`, shape_mistakes),
    ("thickness_mm", `"taper":`, "[1]", list_mistakes),
    ("cell.points", `"foot":`, "[1, 1, 1]", list_mistakes),
  ] {
    // The entry before it has the same name, but for the last character.
    (neighbor, name) = ("1".pad_start(size, 'n'), "2".pad_start(size, 'n'))
    for (mistake, below) in mistakes {
      entries = "\"{neighbor}\": {sound}, \"{name}\": {mistake}, {old_entry}"
      expect place_named(complaint(old_entry, entries)) == "{section}.{name}{below}"
    }

    repeated = "\"{name}\": {sound}, \"{neighbor}\": {sound}, \"{name}\": {sound}, {old_entry}"
    expect place_named(complaint(old_entry, repeated)) == "{section}.{name}"
  }
}

fn place_named(message: Str) -> Text {
  place = json.unquote(message.cut_text(`": `).0 + `"`) else panic("it begins with a place")
  place.cut_text(", line ").0
}

test "a point with an odd name is named on one line, even after a byte order mark" {
  name = each("", "a\nb", `a"b`, `a\b`, "a...b", "*", "é", "a.b[0]").repeat(each(1, 70))
  source = hut_design.replace(`"foot":`, "{json.quote(name)}: [0.5, 0, 0], \"foot\":")
  expect verdict(each("", "\u{feff}") + source)
    == json.quote("cell.points.{name}[0], line 7") + ": must be a whole number"
}

test "a design is pruned only if it says true" {
  expect parse(with_prune(hut_design)).prune
  expect not parse(with_prune(hut_design, "false")).prune and not parse(hut_design).prune
  expect verdict(with_prune(hut_design, each("0", "1", `"yes"`, `"true"`, "[]")))
    == `"prune": must be true or false`
  expect verdict(with_prune(hut_design, "null")) == `"prune": is null`
}

fn too_large(name: Str, count: Str, limit: Str = "5,000,000") -> Text {
  "\"shapes.{name}\": is too large: it counts as {count} struts, and the limit is {limit}"
}

test "the first shape that's too large is named" {
  shapes = [
    box_json("cube", 32, 32, 32),
    box_json("slab", 32_000, 32_000, 32),
    box_json("block", 32_000, 32_000, 32_000),
  ]
  expect verdict(steel_design(body_centered_json(8), shapes)) == too_large("slab", "256,000,000")
}

test "exactly 5,000,000 struts are allowed, and part of a cell counts as a whole one" {
  cell = one_strut_json(2, (2, 2, 2))
  expect verdict(steel_design(cell, [box_json("edge", 1, 10_000, 2000)])) == "accepted"
  expect verdict(steel_design(cell, [box_json("ribbon", 1, 10_001, 2000)]))
    == too_large("ribbon", "5,001,000")

  // 3 x 47 x 35,461 is 5,000,001.
  expect verdict(steel_design(cell, [box_json("over", 6, 94, 70_922)]))
    == too_large("over", "5,000,001")
}

// The four diagonals are split into eight pieces.
test "struts are counted as they're listed" {
  expect verdict(steel_design(body_centered_json(2), [box_json("s", 200, 200, 250)])) == "accepted"
}

// A cell that lists the same short post several times.
fn posts_json(size: Sides, listed: Int) -> Text {
  """
    \{"size": [{size.0}, {size.1}, {size.2}], "points": \{"a": [0, 0, 0], "b": [0, 0, 1]},
    "struts": [{List.filled(listed, `["a", "b"]`).join(", ")}]}
    """
}

test "a count that doesn't fit in 64 bits is given in full" {
  cell = posts_json((1, 1, 1), listed: 20)
  expect verdict(steel_design(cell, [box_json("vast", 1_000_000, 1_000_000, 1_000_000)]))
    == too_large("vast", "20,000,000,000,000,000,000")
}

type Sides = (Length, Length, Length)
type Listed = Int where 1 <= it <= 30
type Form = box | cylinder | cone
type Solids = List<(Form, Sides)> where 1 <= it.size <= 3

// Returns the shape's JSON, and the sides of the box around it.
fn describe(form: Form, sides: Sides) -> (Text, Sides) {
  (a, b, height) = sides
  (across, around) = match form {
    :box => ("\"width\": {a}, \"depth\": {b}", (a, b, height))
    :cylinder => ("\"diameter\": {a}", (a, a, height))
    :cone => ("\"bottom_diameter\": {a}, \"top_diameter\": {b}", (max(a, b), max(a, b), height))
  }

  ("\{\"type\": \"{form.name}\", {across}, \"height\": {height}}", around)
}

test "a design of any size is refused exactly when a shape is over the limit" (
  cell: Sides,
  listed: Listed,
  solids: Solids,
) {
  var shapes = List<Text>(), refusals = List<Text>()
  for index, (form, sides) in solids {
    (shape, around) = describe(form, sides)
    shapes.push("\"s{index}\": {shape}")
    var count = i128(listed)
    for (side, step) in [(around.0, cell.0), (around.1, cell.1), (around.2, cell.2)] {
      count *= side / step + if side % step == 0 { 0 } else { 1 }
    }

    if count > 5_000_000 {
      refusals.push(too_large("s{index}", count.text().with_commas()))
    }
  }

  source = steel_design(posts_json(cell, listed), shapes)
  expect verdict(source) == (refusals.first() else "accepted")
}

test "a plate is read, if there is one" {
  expect parse(hut_design).plate is none
  expect parse(on_plate(hut_design, "1000, 50.125, 40", gap: "0")).plate
    == Plate { width: 1000, depth: 50.125, height: 40, gap: 0 }
}

test "a mistake in the plate is named" {
  expect verdict(on_plate(hut_design, "60, 50, 40", gap: each("-1", "1000.001")))
    == `"plate.gap_mm": must be 0 to 1000`
  expect verdict(on_plate(hut_design, each("60, 0.999, 40", "60, 1000.001, 40"), gap: "5"))
    == `"plate.size_mm[1]": must be 1 to 1000`
  expect verdict(on_plate(hut_design, "60, 50, 40", gap: "0.0001"))
    == `"plate.gap_mm": must have at most 3 digits after the point`
}

test "a plate needs three sides and a gap" {
  source = on_plate(hut_design, "60, 50, 40", gap: "5")
  expect verdict(source.replace(`, "gap_mm": 5`, "")) == `"plate.gap_mm": is needed`
  expect verdict(source.replace(`"size_mm": [60, 50, 40], `, "")) == `"plate.size_mm": is needed`
  expect verdict(source.replace("50, 40", each("50", "50, 40, 30"))).starts_with(`"plate.size_mm`)
}

test "with a plate, exactly 500,000 struts are allowed" {
  tower = steel_design(posts_json((2, 2, 2), listed: 100), [box_json("tower", 20, 20, 100)])
  expect verdict(on_plate(tower, "200, 200, 200", gap: "2")) == "accepted"

  // 3 x 166,667 is 500,001.
  over = steel_design(posts_json((1, 1, 1), listed: 3), [box_json("over", 1, 1, 166_667)])
  expect verdict(over) == "accepted"
  expect verdict(on_plate(over, "200, 200, 200", gap: "2"))
    == too_large("over", "500,001", limit: "500,000")
}

test "a sample may fit its plate exactly, but can't be any wider, deeper or taller" {
  expect verdict(on_plate(hut_design, "2.8, 1.3, 2.4", gap: "1000")) == "accepted"

  // The last of these would do if the sample could be turned.
  size = each("2.799, 1.3, 2.4", "2.8, 1.299, 2.4", "2.8, 1.3, 2.399", "1.3, 2.8, 2.4")
  expect verdict(on_plate(hut_design, size, gap: "0"))
    == `"plate.size_mm": is too small for hut_taper, which needs 2.8 x 1.3 x 2.4 mm with its margin`
}

test "the largest sample that can be described is refused, and doesn't overflow" {
  side = 1_000_000
  vast = steel_design(body_centered_json(side), [box_json("vast", side, side, side)])
    .replace(`"grid_mm": 1`, `"grid_mm": 1000`)
  expect verdict(on_plate(vast, "1000, 1000, 1000", gap: "0")).contains("needs 1000000001 x ")
}

test "too many struts are reported before an earlier sample that doesn't fit" {
  shapes = [box_json("wide", 400, 2, 2), box_json("slab", 100, 100, 102)]
  expect verdict(on_plate(steel_design(body_centered_json(2), shapes), "100, 100, 100", gap: "2"))
    == too_large("slab", "510,000", limit: "500,000")
}
