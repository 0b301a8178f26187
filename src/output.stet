// Writes a family's folder.
import file_trees { TreeWriter }
import system
import ./design { Design }
import ./drawing
import ./layers
import ./layout { Layout, Placement }
import ./plate_map
import ./sample { Sample, for_each_sample }
import ./sheet
import ./stl
import ./tables
import ./verdict { Verdict }
import ./weight

pub data Outcome { verdict: Verdict, placed_on: Text? }

pub fn Outcome.status_line(self) -> Text {
  placed_on = @placed_on else return @verdict.heading()
  "{@verdict.heading()} on {placed_on}"
}

// The folder appears whole or not at all. It has to be new or empty.
pub fn save_family(design: Design, folder: Path) -> List<Outcome> {
  claim before add_sample(_, sample, _) { sample.belongs_to(design) }

  // With a plate, the ready samples and no others get a place on it that's their own size.
  claim before add_sample(_, sample, placement) {
    (placement is not none) == (design.plate is not none and sample.block.is_ready())
      and if placement is some(placed) and design.plate is some(plate) {
        placed.name == sample.name
          and placed.envelope == sample.envelope()
          and placed.is_within(plate)
      }
  }

  // Each sample that's written is reported.
  claim if succeeds {
    every add_sample(_, sample, _) returned outcome {
      result.has(outcome) and outcome.verdict.is_ready == sample.block.is_ready()
    }
  }

  options = system.TreeOptions {
    max_total_bytes: Size.largest(),
    max_entries: Size.largest(),
    mode: 0o666,
    allow_empty_target: true,
  }

  var outcomes = List<Outcome>()
  file_trees.save_tree_with(folder, options, tree => {
    var layout = design.plate.map(plate => Layout(plate))
    for_each_sample(design, sample => {
      invariant layout?.plate == design.plate

      placement = place_if_ready(edit layout, sample)
      outcomes.push(add_sample(edit tree, sample, placement))
    })

    if layout is some(plates) { add_maps(edit tree, plates) }
  })

  outcomes
}

// There's no layout if the design has no plate.
fn place_if_ready(edit layout: Layout?, sample: Sample) -> Placement? {
  claim layout?.plate == (old layout)?.plate
  claim (result is not none) == (layout is not none and sample.block.is_ready())
  claim if result is some(placed) and layout is some(after) {
    placed.name == sample.name
      and placed.envelope == sample.envelope()
      and placed.is_within(after.plate)
  }

  if not sample.block.is_ready() { return none }
  edit plates = layout else return none
  plates.place(sample.name, sample.envelope())
}

fn add_sample(edit tree: TreeWriter, sample: Sample, placement: Placement?) -> Outcome {
  claim if succeeds {
    result.verdict.name == sample.name and result.verdict.is_ready == sample.block.is_ready()
  }

  // A sample has one STL file if it's placed, and none if it isn't.
  claim if succeeds {
    stl.write.calls.size == if placement is none { 0 } else { 1 }
  }

  claim before stl.write(written, placed, _) { identical(written, sample) and placement == placed }

  estimate = weight.estimate(sample)
  tree.add_folder(sample.name.text())
  add_file(edit tree, "{sample.name}/points.csv", tables.points_csv(sample))
  add_file(edit tree, "{sample.name}/struts.csv", tables.struts_csv(sample))
  add_file(edit tree, "{sample.name}/sheet.txt", sheet.render(sample, estimate, placement))
  add_drawings(edit tree, sample)
  if placement is some(placed) { add_solids(edit tree, sample, placed) }
  Outcome { verdict: sample.verdict(), placed_on: placement.map(placed => placed.describe()) }
}

// The drawings are numbered from 1 at the bottom, with enough zeros that their names sort in order.
fn add_drawings(edit tree: TreeWriter, sample: Sample) {
  slabs = layers.slice(sample.block, sample.design.layer_height)
  digits = "{slabs.size}".size
  for index, layer in slabs {
    name = "{sample.name}/layer-{(index + 1).zero_pad(digits)}.svg"
    add_file(edit tree, name, drawing.render(sample, layer))
  }
}

fn add_solids(edit tree: TreeWriter, sample: Sample, placement: Placement) {
  name = "{plate_folder(placement.plate_number)}/{sample.name}.stl"
  tree.add_file(name, fill: add => stl.write(sample, placement, add))
}

fn add_maps(edit tree: TreeWriter, layout: Layout) {
  for number, placements in layout.placements.group_by(placement => placement.plate_number) {
    svg = plate_map.render(layout.plate, number, placements)
    add_file(edit tree, "{plate_folder(number)}/map.svg", svg)
  }
}

// This can't be a sample's folder, since it has no underscore.
fn plate_folder(number: Int) -> Text { "plate-{number}" }

fn add_file(edit tree: TreeWriter, name: Str, text: Str) {
  tree.add_file(name, fill: add => add(text))
}
