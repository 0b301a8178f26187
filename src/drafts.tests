// Designs for tests. A test names the settings that it changes, as in
// `Draft { ..hut, prune: true }`.
import json
import ./design
import ./helpers { box, cone, cylinder }
import ./sample { Sample, for_each_sample }
import ./shape { Shape }
import ./tiling { Trim }

// The fields are those of a design's file, and one that's none is left out of it. Numbers have no
// ranges here, so a draft can hold a wrong one.
pub data Draft {
  grid_mm: Number = 1,
  material: Text = "316L",
  min_angle_degrees: Number = 35,
  cell: CellDraft,
  shapes: List<(Text, Shape)>,
  thickness_mm: List<(Text, List<Number>)> = [("t", [0.5])],
  trim: Trim? = none,
  prune: Bool? = none,
  layer_height: Int? = none,
  plate: PlateDraft? = none,
}

pub type Number = Decimal(4)
pub type Triple = (Int, Int, Int)

pub data CellDraft { size: Triple, points: List<(Text, Triple)>, struts: List<(Text, Text)> }
pub data PlateDraft { size_mm: List<Number>, gap_mm: Number }

// Two posts with a roof that rises to the middle. Its one sample, hut_taper, is ready.
pub const hut = Draft {
  grid_mm: 0.5,
  min_angle_degrees: 45,
  cell: hut_cell(),
  shapes: [("hut", box(4, 1, 4))],
  thickness_mm: [("taper", [0.4, 0.2])],
}

// The hut's roof is too flat for this printer.
pub const steep_hut = Draft { ..hut, min_angle_degrees: 50 }

// A design on a 0.5 mm grid, in one thickness of 0.8 mm that's named even.
pub fn fine_draft(take cell: CellDraft, take shapes: List<(Text, Shape)>) -> Draft {
  Draft { grid_mm: 0.5, cell, shapes, thickness_mm: [("even", [0.8])] }
}

pub const small_plate = PlateDraft { size_mm: [60, 50, 40], gap_mm: 5 }
pub const large_plate = PlateDraft { size_mm: [250, 250, 300], gap_mm: 5 }

// Cutting leaves the puck and the funnel with stubs in midair.
pub fn round_family() -> Draft {
  fine_draft(body_centered(8), [
    ("cube", box(24, 24, 24)),
    ("puck", cylinder(40, 32)),
    ("funnel", cone(16, 40, 24)),
  ])
}

pub fn hut_on_plate(size_mm: [Number], gap_mm: Number) -> Draft {
  Draft { ..hut, plate: PlateDraft { size_mm, gap_mm } }
}

pub fn hut_cell(
  foot: Triple = (0, 0, 0),
  left: Triple = (0, 0, 2),
  ridge: Triple = (2, 0, 4),
) -> CellDraft {
  CellDraft {
    size: (4, 4, 4),
    points: [("foot", foot), ("left", left), ("right", (4, 0, 2)), ("ridge", ridge)],
    struts: [("foot", "left"), ("left", "ridge"), ("ridge", "right")],
  }
}

// A cell with a strut between each pair of positions. Its points are named after where they are.
fn cell_between(size: Triple, ends: [(Triple, Triple)]) -> CellDraft {
  CellDraft {
    size,
    points: Set.of(ends.flat_map(((from, to)) => [from, to])).map(at => ("{at}", at)),
    struts: ends.map(((from, to)) => ("{from}", "{to}")),
  }
}

// A cubic cell whose strut runs from its corner to `end`.
pub fn one_strut(side: Int, end: Triple) -> CellDraft {
  cell_between((side, side, side), [((0, 0, 0), end)])
}

// A cell that lists the same short post several times, to count as that many struts.
pub fn repeated_post(size: Triple, times: Int) -> CellDraft {
  cell_between(size, List<(Triple, Triple)>.filled(times, ((0, 0, 0), (0, 0, 1))))
}

pub fn body_centered(side: Int) -> CellDraft {
  cell_between((side, side, side), diagonals((side, side, side)))
}

// The cell of examples/body-centered.json, in any size.
pub fn body_centered_with_post(size: Triple) -> CellDraft {
  cell_between(size, diagonals(size) + [((0, 0, 0), (0, 0, size.2))])
}

fn diagonals(size: Triple) -> List<(Triple, Triple)> {
  (width, depth, height) = size
  corners = [(0, 0), (width, 0), (width, depth), (0, depth)]
  corners.map(((x, y)) => ((x, y, 0), (width - x, depth - y, height)))
}

// A cubic cell of 8 steps. Each strut is written as its ends' coordinates, such as "000-044".
fn cell_of_digits(struts: Str) -> CellDraft {
  cell_between((8, 8, 8), struts.words().map(word => (digits(word[..3]), digits(word[4..]))))
}

fn digits(word: Str) -> Triple {
  number = word.to_int() else panic("it's three digits")
  (number / 100, number / 10 % 10, number % 10)
}

pub fn diamond() -> CellDraft {
  cell_of_digits("""
    000-222 088-266 808-626 880-662 044-222 044-266 404-222 404-626
    440-222 440-662 448-266 448-626 484-266 484-662 844-626 844-662
    """)
}

pub fn octet() -> CellDraft {
  cell_of_digits("""
    000-044 000-404 000-440 008-044 008-404 008-448 080-044 080-440 080-484
    088-044 088-448 088-484 800-404 800-440 800-844 808-404 808-448 808-844
    880-440 880-484 880-844 888-448 888-484 888-844 044-404 044-440 044-448
    044-484 404-440 404-448 404-844 440-484 440-844 448-484 448-844 484-844
    """)
}

// Editing a design's text is only for making a mistake. The test fails unless `original` is in just
// one place.
pub fn Draft.with_mistake(self, original: Str, mistake: Str) -> Text {
  source = @source()
  expect source.count(original) == 1
  source.replace(original, mistake)
}

// Returns what `read_sample` makes of the draft's only sample.
pub fn with_sample<T: Owned>(draft: Draft, read_sample: fn(Sample) -> T) -> T {
  var results = List<T>()
  for_each_sample(design.parse(draft.source()), sample => results.push(read_sample(sample)))
  expect results.size == 1
  results.remove(0)
}

// The text of the design's file. Tests of mistakes expect the points on line 7, the shapes on line
// 10 and the thicknesses on line 11.
pub fn Draft.source(self) -> Text {
  var optional = ""
  if @trim is some(trim) { optional.add(",\n  \"trim\": \"{trim.name}\"") }
  if @prune is some(prune) { optional.add(",\n  \"prune\": {prune}") }
  if @layer_height is some(height) { optional.add(",\n  \"layer_height\": {height}") }
  if @plate is some(plate) { optional.add(",\n  \"plate\": {plate_json(plate)}") }

  struts = @cell.struts.map(((from, to)) => list_json([json.quote(from), json.quote(to)]))
  """
    \{
      "grid_mm": {number_json(@grid_mm)},
      "material": \{"name": {json.quote(@material)}, "density_g_cm3": 8},
      "min_angle_degrees": {number_json(@min_angle_degrees)},
      "cell": \{
        "size": {triple_json(@cell.size)},
        "points": {object_json(@cell.points, triple_json)},
        "struts": {list_json(struts)}
      },
      "shapes": {object_json(@shapes, shape_json)},
      "thickness_mm": {object_json(@thickness_mm, numbers => numbers_json(numbers))}{optional}
    }
    """
}

fn shape_json(shape: Shape) -> Text {
  (form, across, height) = match shape {
    :box(box) => ("box", "\"width\": {box.width}, \"depth\": {box.depth}", box.height)
    :cylinder(cylinder) => ("cylinder", "\"diameter\": {cylinder.diameter}", cylinder.height)
    :cone(cone) => {
      ends = "\"bottom_diameter\": {cone.bottom_diameter}, \"top_diameter\": {cone.top_diameter}"
      ("cone", ends, cone.height)
    }
  }

  "\{\"type\": \"{form}\", {across}, \"height\": {height}}"
}

fn plate_json(plate: PlateDraft) -> Text {
  "\{\"size_mm\": {numbers_json(plate.size_mm)}, \"gap_mm\": {number_json(plate.gap_mm)}}"
}

fn object_json<T>(entries: [(Text, T)], value_json: fn(T) -> Text) -> Text {
  "\{{entries.map(((name, value)) => "{json.quote(name)}: {value_json(value)}").join(", ")}}"
}

fn list_json(items: [Text]) -> Text { "[{items.join(", ")}]" }
fn triple_json(triple: Triple) -> Text { "[{triple.0}, {triple.1}, {triple.2}]" }
fn numbers_json(numbers: [Number]) -> Text { list_json(numbers.map(number_json)) }
fn number_json(number: Number) -> Text { number.text().without_trailing_zeros() }
