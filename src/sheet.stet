// The sheet that goes with each sample, for people to read.
import unicode
import ./block { Block, Obstacle }
import ./layout { Placement }
import ./millimeters { describe_sides, format_length }
import ./sample { Sample }
import ./weight { Estimate }

// Points and struts have the numbers that they have in the CSV files.
pub fn render(sample: Sample, estimate: Estimate, placement: Placement? = none) -> Text {
  block = sample.block
  var sheet = "{sample.verdict().heading()}\n"
  for obstacle in block.obstacles() { sheet.add("- {describe_obstacle(sample, obstacle)}\n") }
  sheet + "\n" + facts(sample, estimate, placement) + midair_points(block) + flat_struts(block)
}

fn describe_obstacle(sample: Sample, obstacle: Obstacle) -> Text {
  match obstacle {
    :no_strut => "No strut connects to the base."
    :points_in_midair(count) => "{count.with_noun("point", "points")} would begin in midair."
    :struts_too_flat(count) => "{count.with_noun("strut is", "struts are")} too flat to print."
    :short(top) => {
      (built, asked_for) = (describe_size(sample, [top]), describe_size(sample, [sample.height()]))
      "The lattice stops at {built} of the {asked_for} asked for."
    }
    :remnant(pruned, kept) =>
      "Pruning took {pruned.with_commas()} of the {(pruned + kept).with_commas()} struts."
  }
}

fn facts(sample: Sample, estimate: Estimate, placement: Placement?) -> Text {
  design = sample.design
  cell = design.cell.size
  diameters = sample.profile.map(diameter => format_length(diameter))
  density = design.material.density_g_cm3.text().without_trailing_zeros()
  asked_for: List<List<Text>> = [
    ["Shape asked for", describe_shape(sample)],
    ["Cell", describe_size(sample, [cell.width, cell.depth, cell.height])],
    ["Grid step", describe_size(sample, [1])],
    ["Diameter asked for", "{diameters.join(" to ")} mm, from bottom to top"],
    ["Material", "{design.material.name}, {density} g/cm3"],
    ["Minimum angle", "{design.min_angle.text().without_trailing_zeros()} degrees above level"],
  ]

  var counts: List<List<Text>> = [
    ["Points", sample.block.lattice.points.size.with_commas()],
    ["Struts", sample.block.lattice.struts.size.with_commas()],
    ["Loose struts removed", sample.block.loose_struts_removed.with_commas()],
  ]
  if design.prune {
    counts.push(["Struts pruned", sample.block.struts_pruned.with_commas()])
  }

  estimates: List<List<Text>> = [
    ["Estimated volume", "{estimate.volume_mm3.to_fixed(2)} mm3"],
    ["Estimated weight", "{estimate.grams.to_fixed(3)} g"],
  ]

  var rows = asked_for + as_built(sample) + counts + estimates
  if placement is some(placed) { rows.push(["Placed on", placed.describe()]) }
  unicode.format_table(rows, [])
}

// Trimming and loose fragments can leave a sample smaller than its shape, and a diameter that was
// asked for is only built if there's a point at its height.
fn as_built(sample: Sample) -> List<List<Text>> {
  points = sample.block.lattice.points
  if points.is_empty() { return [] }
  sides = [
    extremes(points.map(point => point.x)),
    extremes(points.map(point => point.y)),
    extremes(points.map(point => point.z)),
  ].map(((low, high)) => high - low)
  (thinnest, thickest) = extremes(points.map(point => sample.diameter_at(point)))
  diameters =
    "{format_length(thinnest)} mm at the thinnest, {format_length(thickest)} mm at the thickest"
  [
    ["Size as built", "{describe_size(sample, sides)}, between the outermost points"],
    ["Diameter as built", diameters],
  ]
}

fn extremes<T: Ordered + Plain>(values: [T]) -> (T, T) {
  (some(least), some(most)) = (values.min(), values.max()) else panic("there's a value")
  (least, most)
}

fn describe_shape(sample: Sample) -> Text {
  height = describe_size(sample, [sample.height()])
  match sample.block.shape {
    :box(box) => "box, {describe_size(sample, [box.width, box.depth])}, {height} high"
    :cylinder(cylinder) =>
      "cylinder, {describe_size(sample, [cylinder.diameter])} across, {height} high"
    :cone(cone) => {
      bottom = describe_size(sample, [cone.bottom_diameter])
      top = describe_size(sample, [cone.top_diameter])
      "cone, {bottom} across at the bottom and {top} at the top, {height} high"
    }
  }
}

fn describe_size(sample: Sample, lengths: [Int]) -> Text {
  describe_sides(lengths.map(steps => sample.millimeters(steps)))
}

fn midair_points(block: Block) -> Text {
  midair = Set.of(block.faults.midair_points)
  var rows = List<List<Text>>()
  for index, point in block.lattice.points {
    if midair.has(point) { rows.push(["{index + 1}", "{point}"]) }
  }

  section("Points that would begin in midair", ["point", "at"], rows)
}

fn flat_struts(block: Block) -> Text {
  flat = Set.of(block.faults.flat_struts)
  var rows = List<List<Text>>()
  for index, strut in block.lattice.struts {
    if flat.has(strut) {
      rows.push(["{index + 1}", "{strut.low}", "{strut.high}", strut.degrees().to_fixed(2)])
    }
  }

  section("Struts too flat to print", ["strut", "from", "to", "degrees"], rows)
}

fn section(title: Str, headings: List<Text>, take rows: List<List<Text>>) -> Text {
  if rows.is_empty() { return "\n{title}: none\n" }
  rows.insert(0, headings)
  "\n{title}, in grid steps:\n{unicode.format_table(rows, [])}"
}
