import math { pi }
import random
import ./block { Block }
import ./cell { Cell }
import ./design
import ./drafts { Draft, Triple, body_centered_with_post, hut }
import ./helpers { body_centered_cell, box, cube_cell, strut }
import ./millimeters { Millimeters }
import ./model { BlockShape, Expected, Family, Settings }
import ./names { SampleName }
import ./sample { for_each_sample }
import ./shape { Cuboid, Shape }
import ./support { Slope }
import ./thickness { Profile }

// The hut's design has a grid of 0.5 mm, and steel of 8 g/cm3.
fn weigh(cell: Cell, shape: Shape, profile: Profile) -> Estimate {
  block = Block(cell, shape, :cut, Slope(0))
  estimate(Sample {
    name: SampleName { shape: "s", thickness: "t" },
    design: design.parse(hut.source()),
    block,
    profile,
  })
}

fn is_near(found: F64, expected: F64, tolerance: F64) -> Bool {
  (found / expected - 1.0).abs() <= tolerance
}

test "a post weighs what a cylinder or a cut-off cone does" {
  post = cube_cell(10, [strut((1, 1, 0), (1, 1, 10))])
  cylinder = weigh(post, box(2, 2, 20), [2])
  expect is_near(cylinder.volume_mm3, 10.0 * pi, 1e-9) and is_near(cylinder.grams, 0.08 * pi, 1e-9)
  expect is_near(weigh(post, box(2, 2, 20), [4, 2]).volume_mm3, 70.0 * pi / 3.0, 1e-9)
}

test "half of a strut that lies on the base is in the build plate" {
  rail = cube_cell(10, [strut((0, 1, 0), (10, 1, 0))])
  expect is_near(weigh(rail, box(10, 2, 2), [2]).volume_mm3, 2.5 * pi, 0.01)
}

// Two cylinders of radius r that cross at right angles have 16 r^3 / 3 in common.
test "the metal where struts cross is counted once" {
  cross = cube_cell(10, [strut((5, 1, 0), (5, 1, 8)), strut((1, 1, 4), (9, 1, 4))])
  expect is_near(weigh(cross, box(9, 2, 9), [2]).volume_mm3, 8.0 * pi - 16.0 / 3.0, 0.005)
}

// A cell of side a with struts of diameter d has a relative density of
// sqrt(3) pi (d/a)^2 - 2 sqrt(6) (d/a)^3. Joints on the block's faces overlap a little less.
test "a body-centered block has nearly the density of the endless lattice" {
  density = 3.0.sqrt() * pi * 0.04 - 2.0 * 6.0.sqrt() * 0.008
  expect is_near(
    weigh(body_centered_cell(10), box(80, 80, 80), [1]).volume_mm3,
    density * 64_000.0,
    0.02,
  )
}

// These cross at (4.5, 1, 4.5), so they have no joint.
test "the metal where struts cross between grid points is counted once" {
  cross = cube_cell(10, [strut((0, 1, 0), (9, 1, 9)), strut((9, 1, 0), (0, 1, 9))])
  rods = 2.0 * pi * 4.5 * 2.0.sqrt()
  below_base = 2.0 * 2.0 / 3.0  // Each foot sinks a wedge of 2 r^3 / 3 into the build plate.
  expect is_near(weigh(cross, box(9, 2, 9), [2]).volume_mm3, rods - below_base - 16.0 / 3.0, 0.005)
}

test "a block that's packed solid weighs no more than the solid" {
  // The struts are 0.5 mm thick, so they stick out of the 5 mm cube by up to 0.25 mm.
  volume = weigh(body_centered_cell(1), box(10, 10, 10), [0.5]).volume_mm3
  expect 5.0 * 5.0 * 5.0 <= volume <= 5.5 * 5.5 * 5.25
}

fn cell_with_post(size: Triple) -> Cell {
  design.parse(Draft { ..hut, cell: body_centered_with_post(size) }.source()).cell
}

// These volumes were measured separately, from the CSV files.
test "a block of tall cells is weighed to within 0.4%" {
  (side, across, diameter, measured) =
    each((4, 88, 600, 26_695.0), (4, 96, 600, 31_700.0), (2, 100, 400, 54_110.0))
  found = weigh(cell_with_post((side, side, 100)), box(across, across, 100), [
    Millimeters.units(diameter),
  ])
  expect is_near(found.volume_mm3, measured, 0.004)
}

// These were measured in the same way. The last two blocks are packed nearly solid.
test "a block of cells of other proportions is weighed to within 0.4%" {
  (size, shape, diameter, measured) = each(
    ((100, 100, 2), box(200, 200, 100), 600, 11_983.0),
    ((100, 2, 2), box(100, 60, 60), 600, 29_383.0),
    ((100, 2, 100), box(200, 100, 200), 2000, 83_351.0),
    ((1, 1, 100), box(50, 50, 100), 600, 32_492.0),
    ((2, 2, 1000), box(100, 100, 1000), 6000, 1_562_800.0),
  )
  found = weigh(cell_with_post(size), shape, [Millimeters.units(diameter)])
  expect is_near(found.volume_mm3, measured, 0.004)
}

// The area that's covered by a grid of discs, which may overlap, added up in thin strips. Across a
// strip, the nearest column's discs cover all that any other's do.
fn area_of_discs(columns: Int, rows: Int, pitch: (F64, F64), radius: F64) -> F64 {
  strips = 2000
  width = radius / F64(strips)
  var area = 0.0
  for strip in 0..strips {
    from_column = (F64(strip) + 0.5) * width
    chord = 2.0 * (radius * radius - from_column * from_column).sqrt()
    covered = chord + F64(rows - 1) * min(chord, pitch.1)
    repeats = if from_column < pitch.0 / 2.0 { 2 * columns } else { 2 }
    area += F64(repeats) * covered * width
  }

  area
}

// Each seed is a different forest. Generated numbers would lean toward small, sparse ones.
test "posts of any height, spacing and thickness are weighed to within 0.4%" (seed: u32) {
  var rng = random.new(seed)
  (width, depth, height) = (2.pow(rng.below(5)), 2.pow(rng.below(8)), 2.pow(rng.below(12)))
  (columns, rows, diameter) = (rng.between(1, 40), rng.between(1, 40), rng.between(1, 6))
  cell = Cell(Cuboid { width, depth, height }, [strut((0, 0, 0), (0, 0, height))])
  found =
    weigh(cell, box(columns * width, rows * depth, height), [Millimeters.units(1000 * diameter)])

  pitch = (F64(width) / 2.0, F64(depth) / 2.0)
  area = area_of_discs(columns + 1, rows + 1, pitch, F64(diameter) / 2.0)
  expect is_near(found.volume_mm3, area * F64(height) / 2.0, 0.004)
}

test "an empty sample weighs nothing" {
  floating = cube_cell(4, [strut((1, 1, 1), (1, 1, 3))])
  expect weigh(floating, box(4, 4, 4), [1]) == Estimate { volume_mm3: 0.0, grams: 0.0 }
}

// A diameter in tenths of a grid step. Darts would miss struts that are much thinner.
type Tenths = Int where 2 <= it <= 30

test "the volume is that of the space that the struts fill, however they overlap" (
  settings: Settings,
  shape: BlockShape,
  bottom: Tenths,
  top: Tenths,
) {
  if settings.bars().is_empty() { return }
  family = Family {
    settings: Settings { ..settings, grid: 500 },
    shapes: [shape],
    profiles: [[50 * bottom, 50 * top]],
  }

  (measured, error) = Expected(family.cases()[0]).measure_volume(darts: 30_000)
  for_each_sample(design.parse(family.source()), sample => {
    expect (estimate(sample).volume_mm3 - measured).abs() <= 5.0 * error + 0.02 * measured
  })
}
