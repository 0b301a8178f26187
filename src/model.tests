// A slow model of the spec, for generated designs. It lays out the whole pattern at once, and
// shares no code with the program.

pub type Spot = (Int, Int, Int)
pub type Bar = (Spot, Spot)

type CellSide = Int where 1 <= it <= 4
type BlockSide = Int where 1 <= it <= 6
type Tick = Int where 0 <= it <= 4
type Form = box | cylinder | cone
type Limit = level | diagonal | upright
type Micrometers = Int where 1 <= it <= 1_000_000
type Diameters = List<Micrometers> where 1 <= it.size <= 4

pub type Case {
  cell: (CellSide, CellSide, CellSide),
  ends: [((Tick, Tick, Tick), (Tick, Tick, Tick)); 5],
  form: Form,
  sides: (BlockSide, BlockSide, BlockSide),
  drops: Bool,
  limit: Limit,
  grid: Micrometers,
  diameters: Diameters,
}

pub fn Case.bars(self) -> List<Bar> {
  @ends.map(((a, b)) => (@in_cell(a), @in_cell(b))).filter(((a, b)) => a != b)
}

fn Case.in_cell(self, spot: Spot) -> Spot {
  (spot.0 % (@cell.0 + 1), spot.1 % (@cell.1 + 1), spot.2 % (@cell.2 + 1))
}

pub fn Case.source(self) -> Text {
  var points = List<Text>(), struts = List<Text>()
  for i, (a, b) in @bars() {
    points.push("\"a{i}\": [{a.0}, {a.1}, {a.2}], \"b{i}\": [{b.0}, {b.1}, {b.2}]")
    struts.push("[\"a{i}\", \"b{i}\"]")
  }

  (a, b, height) = @sides
  shape = match @form {
    :box => "\"width\": {a}, \"depth\": {b}"
    :cylinder => "\"diameter\": {a}"
    :cone => "\"bottom_diameter\": {a}, \"top_diameter\": {b - 1}"
  }

  """
    \{"grid_mm": {thousandths(@grid)}, "material": \{"name": "", "density_g_cm3": 1},
    "thickness_mm": \{"t": [{@diameters.map(diameter => thousandths(diameter)).join(", ")}]},
    "min_angle_degrees": {45 * Int(@limit)}, "trim": "{if @drops { "drop" } else { "cut" }}",
    "shapes": \{"s": \{"type": "{@form.name}", {shape}, "height": {height}}},
    "cell": \{"size": [{@cell.0}, {@cell.1}, {@cell.2}],
    "points": \{{points.join(", ")}}, "struts": [{struts.join(", ")}]}}
    """
}

fn thousandths(count: Int) -> Text { "{count / 1000}.{(count % 1000).zero_pad(3)}" }

pub fn Case.millimeters(self, steps: Int) -> Text { thousandths(steps * @grid) }

// In millimeters, before rounding. Each given diameter counts for less the further away it is.
pub fn Case.diameter(self, spot: Spot) -> F64 {
  position = F64(spot.2) / F64(@sides.2) * F64(@diameters.size - 1)
  var micrometers = 0.0
  for index, given in @diameters {
    micrometers += F64(given) * max(1.0 - (position - F64(index)).abs(), 0.0)
  }

  micrometers / 1000.0
}

fn length_in_steps(bar: Bar) -> F64 {
  (a, b) = bar
  F64((a.0 - b.0).pow(2) + (a.1 - b.1).pow(2) + (a.2 - b.2).pow(2)).sqrt()
}

pub fn degrees(bar: Bar) -> F64 {
  (F64((bar.0.2 - bar.1.2).abs()) / length_in_steps(bar)).asin().to_degrees()
}

fn Case.has_inside(self, spot: Spot) -> Bool {
  (x, y, z) = spot
  (a, b, height) = @sides
  if z < 0 or z > height { return false }
  if @form == :box { return 0 <= x <= a and 0 <= y <= b }
  top = if @form == :cone { b - 1 } else { a }
  axis = F64(max(a, top)) / 2.0
  radius = (F64(a) + F64((top - a) * z) / F64(height)) / 2.0
  (F64(x) - axis).hypot(F64(y) - axis) <= radius + 1e-9
}

// The grid points on a bar, in order. 12 is a multiple of every span that a cell can hold.
fn spots_on(bar: Bar) -> List<Spot> {
  (a, b) = bar
  var spots = List<Spot>()
  for t in 0..=12 {
    (x, y, z) = ((b.0 - a.0) * t, (b.1 - a.1) * t, (b.2 - a.2) * t)
    if x % 12 == 0 and y % 12 == 0 and z % 12 == 0 {
      spots.push((a.0 + x / 12, a.1 + y / 12, a.2 + z / 12))
    }
  }

  spots
}

// Each strut of the pattern, as its grid points, for well beyond the largest block.
fn Case.pattern(self) -> List<List<Spot>> {
  in_cell = @bars().map(bar => spots_on(bar).sorted())
  var lines = List<List<Spot>>()
  for x in -2 * @cell.0..=10 by @cell.0 {
    for y in -2 * @cell.1..=10 by @cell.1 {
      for z in -2 * @cell.2..=10 by @cell.2 {
        for line in in_cell {
          lines.push(line.map(spot => (spot.0 + x, spot.1 + y, spot.2 + z)))
        }
      }
    }
  }

  lines
}

pub fn Case.trimmed_bars(self) -> Set<Bar> {
  lines = @pattern()
  var joints = Set<Spot>(), directions = Map<Spot, Spot>()
  for line in lines {
    joints.extend([line[0], line[line.size - 1]])
    direction = (line[1].0 - line[0].0, line[1].1 - line[0].1, line[1].2 - line[0].2)
    for spot in line {
      if directions.get(spot) is some(other) and other != direction { joints.add(spot) }
      directions[spot] = direction
    }
  }

  var bars = Set<Bar>()
  for line in lines {
    var start = 0
    for end in 1..line.size {
      if not joints.has(line[end]) { continue }
      inside = line[start..=end].filter(spot => @has_inside(spot))
      if inside.size > (if @drops { end - start } else { 1 }) {
        bars.add((inside[0], inside[inside.size - 1]))
      }

      start = end
    }
  }

  bars
}

pub fn connected_to_base(bars: Set<Bar>) -> List<Bar> {
  var reached = Set<Spot>()
  loop {
    kept = bars.keys().filter(((a, b)) => a.2 == 0 or b.2 == 0 or reached.has(a) or reached.has(b))
    size = reached.size
    for (a, b) in kept { reached.extend([a, b]) }
    if reached.size == size { return kept.sorted() }
  }
}

pub fn Case.is_too_flat(self, bar: Bar) -> Bool {
  (a, b) = bar
  if a.2 == 0 and b.2 == 0 { return false }
  run_squared = (a.0 - b.0).pow(2) + (a.1 - b.1).pow(2)
  match @limit {
    :level => false
    :diagonal => (a.2 - b.2).pow(2) < run_squared
    :upright => run_squared > 0
  }
}

pub fn is_in_midair(spot: Spot, bars: [Bar]) -> Bool {
  spot.2 > 0 and not bars.any(((a, b)) => (a == spot and b.2 < a.2) or (b == spot and a.2 < b.2))
}
