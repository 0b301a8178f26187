import ./names { SampleName }

fn placed(
  shape: Str,
  thickness: Str,
  x: Millimeters,
  y: Millimeters,
  width: Millimeters,
  depth: Millimeters,
) -> Placement {
  envelope = Envelope { width, depth, height: 1, margin: 0.001 }
  Placement { name: SampleName { shape, thickness }, plate_number: 2, x, y, envelope }
}

// A millimeter is 4 pixels, unless the plan has to grow.
fn draw(placements: [Placement]) -> Text {
  render(Plate { width: 250, depth: 100, height: 50, gap: 5 }, 2, placements).replace("\"", "'")
}

test "a map shows the plate and its footprints to scale, from an origin at the bottom left" {
  svg = draw([placed("cube", "even", 0, 0, 50, 20), placed("bar", "even", 55, 25, 40, 10)])
  expect svg.contains(">Plate 2<") and svg.contains(">250 x 100 mm, seen from above")
  expect svg.contains("<rect id='plate' x='40' y='90' width='1000.00' height='400.00'")
  expect svg.contains("<path id='origin' d='M 40 490.00 ") and svg.contains(">origin (0, 0)<")
  expect svg.contains("<rect x='40.00' y='410.00' width='200.00' height='80.00'")
  expect svg.contains("<tspan x='140.00' y='456.00'>cube_even</tspan>")
  expect svg.contains("<rect x='260.00' y='350.00' width='160.00' height='40.00'")
  expect svg.contains("<tspan x='340.00' y='376.00'>bar_even</tspan>")
  expect svg.contains(">2. bar_even: plate 2 at (55, 25) mm<")
}

test "a name is turned or split to fit, or else left to the key" {
  narrow = draw([placed("cube", "barrel", 0, 0, 5, 40)])
  expect narrow.contains("rotate(-90 50.00 410.00)") and narrow.contains(">cube_barrel</tspan>")
  small = draw([placed("cube", "barrel", 0, 0, 14.4, 14.4)])
  expect small.contains(">cube_</tspan>") and small.contains(">barrel</tspan>")
  tiny = draw([placed("cube", "barrel", 0, 0, 5, 5)])
  expect tiny.contains(">1</tspan>") and tiny.contains(">1. cube_barrel: ")
}

test "a speck doesn't make the page too large to open" {
  expect draw([placed("a", "t", 0, 0, 0.003, 0.003)]).contains("viewBox='0 0 10080 ")
}

fn attribute(svg: Str, name: Str) -> F64 {
  rest = svg.cut_text(" {name}='").1 else panic("the attribute is there")
  rest.cut('\'').0.to_float() else panic("it's a number")
}

type Micrometers = Int where 400 <= it <= 100_000
type Letters = Int where 1 <= it <= 120

test "a label is large enough to read, and stays inside its footprint" (
  width: Micrometers,
  depth: Micrometers,
  letters: (Letters, Letters),
) {
  (shape, thickness) = ("s".repeat(letters.0), "t".repeat(letters.1))
  svg = draw([placed(shape, thickness, 0, 0, Millimeters.units(width), Millimeters.units(depth))])
  footprint = svg.cut_text("id='footprints'").1 else panic("the group is there")
  (across, up) = (attribute(footprint, "width"), attribute(footprint, "height"))
  (length, height) = if footprint.contains("rotate(-90") { (up, across) } else { (across, up) }
  font = attribute(footprint, "font-size")
  lines = footprint.split_text("</tspan>").list()
  expect font >= 10.0 and F64(lines.size - 1) * font <= height
  for line in lines[..lines.size - 1] {
    expect line.cut_last('>').1 is some(shown) and F64(shown.size) * 0.6 * font <= length
  }

  expect F64("{shape}_{thickness}".size) * 0.6 * 16.0 < attribute(svg, "width")
}
