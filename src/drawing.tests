import ./drafts { Draft, hut, hut_cell, with_sample }
import ./helpers { cone, cylinder }

// With struts of 1 mm, the hut is 6 grid steps across, which makes a step 120 pixels.
const thick_hut = Draft { ..hut, thickness_mm: [("even", [1])] }

// Draws the layer that's one step thick, and starts at this height.
fn draw(draft: Draft, z: Int) -> Text {
  with_sample(draft, sample => render(sample, layers.slice(sample.block, 1)[z]))
}

fn group(svg: Str, id: Str) -> List<Text> {
  rest = svg.cut_text("<g id=\"{id}\"").1 else panic("the group is there")
  rest.cut_text("</g>").0.lines()[1..].map(line => line.replace("\"", "'"))
}

test "a layer shows the part of each strut that's in it, at its real width" {
  svg = draw(Draft { ..hut, thickness_mm: [("taper", [1, 0.2])] }, z: 3)
  expect svg.contains("hut_taper: READY") and svg.contains("1.500 to 2.000 mm above the base")
  expect group(svg, "struts") == [
    "<line x1='280.00' y1='510.00' x2='400.00' y2='510.00' stroke-width='72.00'/>",
    "<line x1='520.00' y1='510.00' x2='400.00' y2='510.00' stroke-width='72.00'/>",
  ]
  expect group(svg, "too-flat").is_empty() and group(svg, "in-midair").is_empty()
}

test "struts that are too flat and points in midair stand out" {
  svg = draw(Draft { ..thick_hut, cell: hut_cell(ridge: (2, 1, 1)) }, z: 1)
  expect svg.contains("hut_even: NOT READY")
  expect group(svg, "struts").size == 2 and group(svg, "too-flat").size == 2
  expect group(svg, "in-midair") == ["<circle cx='400.00' cy='390.00' r='125.00'/>"]
}

test "a strut that leans to the back is drawn up the page" {
  svg = draw(Draft { ..thick_hut, cell: hut_cell(ridge: (2, 1, 4)) }, z: 3)
  expect group(svg, "too-flat") == [
    "<line x1='280.00' y1='450.00' x2='400.00' y2='390.00' stroke-width='240.00'/>",
    "<line x1='520.00' y1='450.00' x2='400.00' y2='390.00' stroke-width='240.00'/>",
  ]
}

test "a box's outline is its width and depth, and a cylinder's is its diameter" {
  expect draw(thick_hut, z: 0)
    .contains("<rect x='160.00' y='390.00' width='480.00' height='120.00'/>")
  expect draw(Draft { ..thick_hut, shapes: [("puck", cylinder(6, 4))] }, z: 0)
    .contains("<circle cx='400.00' cy='450.00' r='270.00'/>")
}

test "a cone's outline is its widest in the layer" {
  expect draw(Draft { ..thick_hut, shapes: [("spire", cone(4, 0, 4))] }, z: 1)
    .contains("r='180.00'")
  expect draw(Draft { ..thick_hut, shapes: [("funnel", cone(2, 4, 4))] }, z: 1)
    .contains("r='180.00'")
}
