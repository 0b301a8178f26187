// A slow model of the spec, for generated designs. It lays out the whole pattern at once, and
// shares no code with the program.
import math { pi }
import random

type Spot = (Int, Int, Int)
type Bar = (Spot, Spot)

type CellSide = Int where 1 <= it <= 4
type BlockSide = Int where 1 <= it <= 6
type Tick = Int where 0 <= it <= 4
type Form = box | cylinder | cone
type Limit = level | diagonal | upright
type Micrometers = Int where 1 <= it <= 1_000_000
pub type Diameters = List<Micrometers> where 1 <= it.size <= 4

type Density = Int where 1 <= it <= 25_000  // This is in milligrams per cm3.

// What all the samples of a family have in common.
pub data Settings {
  cell: (CellSide, CellSide, CellSide),
  ends: [((Tick, Tick, Tick), (Tick, Tick, Tick)); 5],
  drops: Bool,
  prune: Bool?,
  limit: Limit,
  grid: Micrometers,
  density: Density,
}

pub data BlockShape { form: Form, sides: (BlockSide, BlockSide, BlockSide) }

type Shapes = List<BlockShape> where 1 <= it.size <= 3
type Profiles = List<Diameters> where 1 <= it.size <= 2

pub data Family { settings: Settings, shapes: Shapes, profiles: Profiles }

// One sample of a family.
pub data Case { name: Text, settings: Settings, shape: BlockShape, diameters: Diameters }

pub fn Settings.bars(self) -> List<Bar> {
  @ends.map(((a, b)) => (@in_cell(a), @in_cell(b))).filter(((a, b)) => a != b)
}

fn Settings.in_cell(self, spot: Spot) -> Spot {
  (spot.0 % (@cell.0 + 1), spot.1 % (@cell.1 + 1), spot.2 % (@cell.2 + 1))
}

pub fn Family.cases(self) -> List<Case> {
  var cases = List<Case>()
  for s, shape in @shapes {
    for t, diameters in @profiles {
      cases.push(Case { name: "s{s}_t{t}", settings: @settings, shape, diameters })
    }
  }

  cases
}

// Few generated samples are ready, or would fit any plate. This shrinks them, and gives them posts.
pub fn printable(take family: Family) -> Family {
  family.settings.ends[0] = ((0, 0, 0), (0, 0, family.settings.cell.2))
  family.settings.limit = :level
  family.settings.grid = family.settings.grid.ceil_div(10)
  for edit diameters in family.profiles {
    for edit diameter in diameters { diameter = diameter.ceil_div(10) }
  }

  family
}

// These are in micrometers.
pub data PlateSettings { size: List<Int>, gap: Int }

fn PlateSettings.source(self) -> Text {
  sides = @size.map(side => thousandths(side)).join(", ")
  "\{\"size_mm\": [{sides}], \"gap_mm\": {thousandths(@gap)}}"
}

pub fn Family.source(self, plate: PlateSettings? = none) -> Text {
  var points = List<Text>(), struts = List<Text>()
  for i, (a, b) in @settings.bars() {
    points.push("\"a{i}\": [{a.0}, {a.1}, {a.2}], \"b{i}\": [{b.0}, {b.1}, {b.2}]")
    struts.push("[\"a{i}\", \"b{i}\"]")
  }

  var shapes = List<Text>(), profiles = List<Text>()
  for s, shape in @shapes { shapes.push("\"s{s}\": {shape.source()}") }
  for t, diameters in @profiles {
    profiles.push("\"t{t}\": [{diameters.map(diameter => thousandths(diameter)).join(", ")}]")
  }

  Settings { cell, drops, prune, limit, grid, density, .. } = @settings
  prune_field: Text = if prune is some(value) { "\"prune\": {value}," } else { "" }
  plate_field: Text = if plate is some(given) { "\"plate\": {given.source()}," } else { "" }
  """
    \{"grid_mm": {thousandths(grid)}, {prune_field} {plate_field}
    "material": \{"name": "", "density_g_cm3": {thousandths(density)}},
    "min_angle_degrees": {45 * Int(limit)}, "trim": "{if drops { "drop" } else { "cut" }}",
    "shapes": \{{shapes.join(", ")}}, "thickness_mm": \{{profiles.join(", ")}},
    "cell": \{"size": [{cell.0}, {cell.1}, {cell.2}],
    "points": \{{points.join(", ")}}, "struts": [{struts.join(", ")}]}}
    """
}

fn BlockShape.source(self) -> Text {
  (a, b, height) = @sides
  across = match @form {
    :box => "\"width\": {a}, \"depth\": {b}"
    :cylinder => "\"diameter\": {a}"
    :cone => "\"bottom_diameter\": {a}, \"top_diameter\": {b - 1}"
  }

  "\{\"type\": \"{@form.name}\", {across}, \"height\": {height}}"
}

fn thousandths(count: Int) -> Text { "{count / 1000}.{(count % 1000).zero_pad(3)}" }

fn Case.millimeters(self, steps: Int) -> Text { thousandths(steps * @settings.grid) }

fn Case.length(self, steps: Int) -> Text { @millimeters(steps).without_trailing_zeros() }

pub fn Case.margin(self) -> Int { @diameters.sorted()[@diameters.size - 1] }

// The footprint's width and depth, and the height that the plate needs, in micrometers.
pub fn Case.room(self) -> Spot {
  (a, b, height) = @shape.sides
  (width, depth) = match @shape.form {
    :box => (a, b)
    :cylinder => (a, a)
    :cone => (max(a, b - 1), max(a, b - 1))
  }

  (step, margin) = (@settings.grid, @margin())
  (margin + width * step + margin, margin + depth * step + margin, height * step + margin)
}

// In millimeters, before rounding. Each given diameter counts for less the further away it is.
fn Case.diameter(self, spot: Spot) -> F64 {
  position = F64(spot.2) / F64(@shape.sides.2) * F64(@diameters.size - 1)
  var micrometers = 0.0
  for index, given in @diameters {
    micrometers += F64(given) * max(1.0 - (position - F64(index)).abs(), 0.0)
  }

  micrometers / 1000.0
}

fn length_in_steps(bar: Bar) -> F64 {
  (a, b) = bar
  F64((a.0 - b.0).pow(2) + (a.1 - b.1).pow(2) + (a.2 - b.2).pow(2)).sqrt()
}

fn degrees(bar: Bar) -> F64 {
  (F64((bar.0.2 - bar.1.2).abs()) / length_in_steps(bar)).asin().to_degrees()
}

fn BlockShape.has_inside(self, spot: Spot) -> Bool {
  (x, y, z) = spot
  (a, b, height) = @sides
  if z < 0 or z > height { return false }
  if @form == :box { return 0 <= x <= a and 0 <= y <= b }
  top = if @form == :cone { b - 1 } else { a }
  axis = F64(max(a, top)) / 2.0
  radius = (F64(a) + F64((top - a) * z) / F64(height)) / 2.0
  (F64(x) - axis).hypot(F64(y) - axis) <= radius + 1e-9
}

// The grid points on a bar, in order. 12 is a multiple of every span that a cell can hold.
fn spots_on(bar: Bar) -> List<Spot> {
  (a, b) = bar
  var spots = List<Spot>()
  for t in 0..=12 {
    (x, y, z) = ((b.0 - a.0) * t, (b.1 - a.1) * t, (b.2 - a.2) * t)
    if x % 12 == 0 and y % 12 == 0 and z % 12 == 0 {
      spots.push((a.0 + x / 12, a.1 + y / 12, a.2 + z / 12))
    }
  }

  spots
}

// Each strut of the pattern, as its grid points, for well beyond the largest block.
fn Settings.pattern(self) -> List<List<Spot>> {
  in_cell = @bars().map(bar => spots_on(bar).sorted())
  var lines = List<List<Spot>>()
  for x in -2 * @cell.0..=10 by @cell.0 {
    for y in -2 * @cell.1..=10 by @cell.1 {
      for z in -2 * @cell.2..=10 by @cell.2 {
        for line in in_cell {
          lines.push(line.map(spot => (spot.0 + x, spot.1 + y, spot.2 + z)))
        }
      }
    }
  }

  lines
}

fn Case.trimmed_bars(self) -> Set<Bar> {
  lines = @settings.pattern()
  var joints = Set<Spot>(), directions = Map<Spot, Spot>()
  for line in lines {
    joints.extend([line[0], line[line.size - 1]])
    direction = (line[1].0 - line[0].0, line[1].1 - line[0].1, line[1].2 - line[0].2)
    for spot in line {
      if directions.get(spot) is some(other) and other != direction { joints.add(spot) }
      directions[spot] = direction
    }
  }

  var bars = Set<Bar>()
  for line in lines {
    var start = 0
    for end in 1..line.size {
      if not joints.has(line[end]) { continue }
      inside = line[start..=end].filter(spot => @shape.has_inside(spot))
      if inside.size > (if @settings.drops { end - start } else { 1 }) {
        bars.add((inside[0], inside[inside.size - 1]))
      }

      start = end
    }
  }

  bars
}

fn connected_to_base(bars: Set<Bar>) -> List<Bar> {
  var reached = Set<Spot>()
  loop {
    kept = bars.keys().filter(((a, b)) => a.2 == 0 or b.2 == 0 or reached.has(a) or reached.has(b))
    size = reached.size
    for (a, b) in kept { reached.extend([a, b]) }
    if reached.size == size { return kept.sorted() }
  }
}

fn Case.is_too_flat(self, bar: Bar) -> Bool {
  (a, b) = bar
  if a.2 == 0 and b.2 == 0 { return false }
  run_squared = (a.0 - b.0).pow(2) + (a.1 - b.1).pow(2)
  match @settings.limit {
    :level => false
    :diagonal => (a.2 - b.2).pow(2) < run_squared
    :upright => run_squared > 0
  }
}

fn is_in_midair(spot: Spot, bars: [Bar]) -> Bool {
  spot.2 > 0 and not bars.any(((a, b)) => (a == spot and b.2 < a.2) or (b == spot and a.2 < b.2))
}

// Leaves out every bar that ends in midair, until none does.
fn without_midair(bars: [Bar]) -> List<Bar> {
  kept = bars.filter(((a, b)) => not is_in_midair(a, bars) and not is_in_midair(b, bars))
  if kept.size == bars.size { kept } else { without_midair(kept) }
}

fn highest(bars: [Bar]) -> Int { bars.flat_map(((a, b)) => [a.2, b.2]).max() else 0 }

// What the model says that a sample holds.
pub type Expected {
  case: Case,
  bars: List<Bar>,
  spots: List<Spot>,
  midair: List<Spot>,
  flat: List<Bar>,
  loose_count: Int,
  pruned_count: Int,
  top_after_trimming: Int,
}

pub fn Expected.new(case: Case) -> Expected {
  trimmed = case.trimmed_bars()
  connected = connected_to_base(trimmed)
  bars = if case.settings.prune == true { without_midair(connected) } else { connected }
  spots = Set.of(bars.flat_map(((a, b)) => [a, b])).keys().sorted()
  Expected {
    midair: spots.filter(spot => is_in_midair(spot, bars)),
    flat: bars.filter(bar => case.is_too_flat(bar)),
    loose_count: trimmed.size - connected.size,
    pruned_count: connected.size - bars.size,
    top_after_trimming: highest(trimmed.keys()),
    case,
    bars,
    spots,
  }
}

fn Expected.is_short(self) -> Bool {
  lowered_by = @top_after_trimming - highest(@bars)
  not @bars.is_empty() and (@spots.all(spot => spot.2 == 0) or lowered_by >= @case.settings.cell.2)
}

fn Expected.is_remnant(self) -> Bool { @pruned_count > @bars.size }

pub fn Expected.is_ready(self) -> Bool {
  not @bars.is_empty()
    and @midair.is_empty()
    and @flat.is_empty()
    and not @is_short()
    and not @is_remnant()
}

// The lines that follow the verdict on the sheet.
fn Expected.reasons(self) -> List<Text> {
  if @bars.is_empty() { return ["- No strut connects to the base."] }
  (built, asked) = (@case.length(highest(@bars)), @case.length(@case.shape.sides.2))
  var reasons = List<Text>()
  if not @midair.is_empty() {
    reasons.push("- {@midair.size.with_noun("point", "points")} would begin in midair.")
  }

  if not @flat.is_empty() {
    reasons.push("- {@flat.size.with_noun("strut is", "struts are")} too flat to print.")
  }

  if @is_short() {
    reasons.push("- The lattice stops at {built} mm of the {asked} mm asked for.")
  }

  if @is_remnant() {
    (taken, all) = (@pruned_count.with_commas(), (@pruned_count + @bars.size).with_commas())
    reasons.push("- Pruning took {taken} of the {all} struts.")
  }

  reasons
}

pub fn Expected.verdict(self) -> Text {
  "{@case.name}: {if @is_ready() { "READY" } else { "NOT READY" }}"
}

// Compares all of the two CSV files, and the sheet's verdict, reasons, sizes, counts and faults.
pub fn Expected.compare(self, points_csv: Str, struts_csv: Str, sheet: Str) {
  var written = Map<Text, Spot>(), midair_rows = List<Text>()
  for index, row in rows(points_csv) {
    spot = (number(row[1]), number(row[2]), number(row[3]))
    expect row.size == 9 and number(row[0]) == index + 1
    expect row[4..7] == [spot.0, spot.1, spot.2].map(steps => @case.millimeters(steps))
    expect is_rounded(row[7], @case.diameter(spot), places: 3)
    expect row[8] == if @midair.has(spot) { "yes" } else { "no" }
    written[row[0]] = spot
    if @midair.has(spot) { midair_rows.push("{row[0]} {spot}") }
  }

  expect written.values().sorted() == @spots
  var written_bars = List<Bar>(), flat_rows = List<Text>()
  for index, row in rows(struts_csv) {
    (a, b) = (written[row[1]], written[row[2]])
    expect row.size == 5 and number(row[0]) == index + 1
    expect is_rounded(row[3], degrees((a, b)), places: 2)
    expect row[4] == if @case.is_too_flat((a, b)) { "yes" } else { "no" }
    written_bars.push(if a < b { (a, b) } else { (b, a) })
    if @case.is_too_flat((a, b)) { flat_rows.push("{row[0]} {a} {b} {row[3]}") }
  }

  expect written_bars.sorted() == @bars

  lines = sheet.lines().map(line => line.words().list().join(" "))
  expect lines[0] == @verdict()
  expect lines.filter(line => line.starts_with("- ")) == @reasons()
  (width, depth, height) = @case.settings.cell
  sides = [width, depth, height].map(side => @case.length(side))
  diameters = @case.diameters.map(diameter => thousandths(diameter).without_trailing_zeros())
  expect lines.has("Cell {sides.join(" x ")} mm")
  expect lines.has("Diameter asked for {diameters.join(" to ")} mm, from bottom to top")
  expect lines.has("Points {@spots.size.with_commas()}")
  expect lines.has("Struts {@bars.size.with_commas()}")
  expect lines.has("Loose struts removed {@loose_count.with_commas()}")
  if @case.settings.prune == true {
    expect lines.has("Struts pruned {@pruned_count.with_commas()}")
  } else {
    expect not sheet.contains("pruned")
  }

  expect lines.filter(line => line.count("(") == 1) == midair_rows
  expect lines.filter(line => line.count("(") == 2) == flat_rows
  expect lines.filter(line => line.contains(" as built ")) == as_built(rows(points_csv))
}

// What the sheet has to say of the sample's size and diameters, given the rows of its points.csv.
fn as_built(points: [List<Text>]) -> List<Text> {
  if points.is_empty() { return [] }
  sides = [4, 5, 6].map(column => {
    positions = sorted_micrometers(points, column)
    thousandths(positions[points.size - 1] - positions[0]).without_trailing_zeros()
  })

  diameters = sorted_micrometers(points, 7).map(size => thousandths(size).without_trailing_zeros())
  (thinnest, thickest) = (diameters[0], diameters[points.size - 1])
  [
    "Size as built {sides.join(" x ")} mm, between the outermost points",
    "Diameter as built {thinnest} mm at the thinnest, {thickest} mm at the thickest",
  ]
}

fn sorted_micrometers(points: [List<Text>], column: Int) -> List<Int> {
  points.map(row => number(row[column].replace(".", ""))).sorted()
}

// The weight is the volume times the density. The volume is at most that of all the rods.
pub fn Expected.compare_estimate(self, sheet: Str) {
  volume = figure(sheet, "Estimated volume")
  grams_per_mm3 = F64(@case.settings.density) / 1e6
  expect (figure(sheet, "Estimated weight") - volume * grams_per_mm3).abs()
    <= 0.0005 + 0.005 * grams_per_mm3 + volume * 1e-12

  var all_rods = 0.0
  for (a, b) in @bars {
    (from, to) = (@case.diameter(a) + 0.0005, @case.diameter(b) + 0.0005)  // These may round up.
    length = length_in_steps((a, b)) * F64(@case.settings.grid) / 1000.0
    all_rods += pi * length * (from * from + from * to + to * to) / 12.0
  }

  expect 0.0 <= volume <= all_rods * (1.0 + 1e-9) + 0.005
}

// Measures the metal by throwing darts into the space above the base, and counting those that land
// in any bar. Returns cubic millimeters, and the standard error.
pub fn Expected.measure_volume(self, darts: Int) -> (F64, F64) {
  step = F64(@case.settings.grid) / 1000.0
  radii = @bars.map(((a, b)) => (@case.diameter(a) / step / 2.0, @case.diameter(b) / step / 2.0))
  margin = radii.map(((from, to)) => max(from, to)).max() else 0.0
  (a, b, height) = @case.shape.sides
  (side, top) = (F64(max(a, b)) + 2.0 * margin, F64(height) + margin)
  var rng = random.new(7), hits = 0
  for _ in 0..darts {
    dart = (rng.float() * side - margin, rng.float() * side - margin, rng.float() * top)
    for index, bar in @bars {
      if is_in_bar(dart, bar, radii[index]) {
        hits += 1
        break
      }
    }
  }

  mm3_per_dart = side * side * top * step.powi(3) / F64(darts)
  (F64(hits) * mm3_per_dart, F64(hits + 1).sqrt() * mm3_per_dart)
}

fn is_in_bar(dart: (F64, F64, F64), bar: Bar, radii: (F64, F64)) -> Bool {
  (a, b) = bar
  (x, y, z) = (dart.0 - F64(a.0), dart.1 - F64(a.1), dart.2 - F64(a.2))
  length = length_in_steps(bar)
  along = (x * F64(b.0 - a.0) + y * F64(b.1 - a.1) + z * F64(b.2 - a.2)) / length
  radius = radii.0 + (radii.1 - radii.0) * along / length
  0.0 <= along <= length and x * x + y * y + z * z - along * along <= radius * radius
}

// There's a layer for each row of cells, since no generated design gives a `layer_height`.
pub fn Case.layer_count(self) -> Int { @shape.sides.2.ceil_div(@settings.cell.2) }

// Compares a drawing's heading, and how many sound struts, flat ones and points in midair it shows.
pub fn Expected.compare_drawing(self, index: Int, svg: Str) {
  bottom = index * @case.settings.cell.2
  top = min(bottom + @case.settings.cell.2, @case.shape.sides.2)
  expect svg.contains(">{@verdict()}<")
  expect svg.contains(">{@case.millimeters(bottom)} to {@case.millimeters(top)} mm above the base")

  // What's on the plane between two layers is in the upper one, and the top face is in the last.
  last_plane = if top == @case.shape.sides.2 { top } else { top - 1 }
  shown = @bars.filter(((a, b)) => {
    if a.2 == b.2 {
      bottom <= a.2 <= last_plane
    } else {
      min(a.2, b.2) < top and max(a.2, b.2) > bottom
    }
  })

  expect count_in_group(svg, "struts") == shown.count(bar => not @case.is_too_flat(bar))
  expect count_in_group(svg, "too-flat") == shown.count(bar => @case.is_too_flat(bar))
  expect count_in_group(svg, "in-midair") == @midair.count(spot => bottom <= spot.2 <= last_plane)
}

fn count_in_group(svg: Str, id: Str) -> Int {
  rest = svg.cut_text("<g id=\"{id}\"").1 else panic("the group is there")
  rest.cut_text("</g>").0.count("/>")
}

fn figure(sheet: Str, label: Str) -> F64 {
  after = sheet.cut_text(label).1 else panic("the sheet has that line")
  after.words().first()?.to_float() else panic("a number follows the label")
}

pub fn rows(csv: Str) -> List<List<Text>> {
  csv.lines()[1..].map(line => line.split(',').map(cell => "{cell}"))
}

fn number(cell: Str) -> Int { cell.to_int() else panic("a whole number") }

// Whether the text is the exact value, rounded to that many places.
fn is_rounded(text: Str, exact: F64, places: Int) -> Bool {
  text.cut('.').1?.size == places
    and text.to_float() is some(written)
    and (written - exact).abs() * 10.0.powi(places) <= 0.500_001
}
