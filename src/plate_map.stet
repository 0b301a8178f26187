// Draws a plate as it looks from above, with x to the right and y up the page.
import markup
import ./layout { Placement }
import ./millimeters { Millimeters, describe_sides, to_float }
import ./plate { Envelope, Plate }

// These are in pixels. The plan is below the heading, and the key is below the plan.
const plan_left = 40.0
const plan_top = 90.0
const usual_plan_size = 1000.0
const max_plan_size = 10_000.0
const key_font = 16.0
const min_label_font = 10.0
const max_label_font = 20.0

// These are multiples of the font's size. All of its letters are equally wide.
const letter_width = 0.62
const line_height = 1.2

pub fn render(plate: Plate, number: Int, placements: [Placement]) -> Text {
  plan = Plan(plate, placements)
  (width, bottom) = (plan.length(plate.width), plan.y(0))
  var footprints = List<Html>(), key = List<Html>()
  var widest = max(width, usual_plan_size), key_y = bottom + 50.0
  for index, placement in placements {
    footprints.push(plan.footprint(placement, index + 1))
    entry = "{index + 1}. {placement.name}: {placement.describe()}"
    widest = max(widest, F64(entry.size) * letter_width * key_font)
    key_y += line_height * key_font
    key.push("<text x='{plan_left}' y='{pixels(key_y)}'>{entry}</text>\n")
  }

  (page_width, page_height) = ((widest + 2.0 * plan_left).ceil(), (key_y + 30.0).ceil())
  page: Html = """
    <svg xmlns="http://www.w3.org/2000/svg" width="{page_width}" height="{page_height}" viewBox="0 0 {page_width} {page_height}" font-family="monospace" font-size="{key_font}">
    <rect width="{page_width}" height="{page_height}" fill="white"/>
    <text x="{plan_left}" y="40" font-size="24">Plate {number}</text>
    <text x="{plan_left}" y="66">{describe_sides([plate.width, plate.depth])}, seen from above, with x to the right and y up</text>
    <rect id="plate" x="{plan_left}" y="{plan_top}" width="{pixels(width)}" height="{pixels(bottom - plan_top)}" fill="#f2f4f6" stroke="#aab4bd"/>
    <g id="footprints" text-anchor="middle">
    {footprints}</g>
    <path id="origin" d="M {plan_left} {pixels(bottom)} l -16 6 l 10 10 z" fill="#d62728"/>
    <text x="{plan_left}" y="{pixels(bottom + 26.0)}" fill="#d62728">origin (0, 0)</text>
    <g id="key">
    {key}</g>
    </svg>

    """
  page.xml()
}

fn pixels(length: F64) -> Text { length.to_fixed(2) }

// Maps the plate onto the page. `scale` is in pixels for each millimeter.
type Plan { plate: Plate, scale: F64 }

// The plan grows if a footprint would be too small even for its number.
fn Plan.new(plate: Plate, placements: [Placement]) -> Plan {
  longest_side = to_float(max(plate.width, plate.depth))
  var scale = usual_plan_size / longest_side
  for index, placement in placements {
    scale = max(scale, min_label_font / Label(["{index + 1}"], placement.envelope).font_mm)
  }

  Plan { plate, scale: min(scale, max_plan_size / longest_side) }
}

fn Plan.length(self, length: Millimeters) -> F64 { to_float(length) * @scale }
fn Plan.x(self, x: Millimeters) -> F64 { plan_left + @length(x) }
fn Plan.y(self, y: Millimeters) -> F64 { plan_top + @length(@plate.depth - y) }

fn Plan.footprint(self, placement: Placement, number: Int) -> Html {
  (width, depth) = (@length(placement.envelope.width), @length(placement.envelope.depth))
  (left, top) = (@x(placement.x), @y(placement.y) - depth)
  (middle_x, middle_y) = (left + width / 2.0, top + depth / 2.0)
  label = @label(placement, number)
  font = min(label.font_mm * @scale, max_label_font)
  var lines = List<Html>()
  for index, line in label.lines {
    from_middle = (F64(index) - F64(label.lines.size - 1) / 2.0) * line_height
    baseline = middle_y + (from_middle + 0.3) * font
    lines.push("<tspan x='{pixels(middle_x)}' y='{pixels(baseline)}'>{line}</tspan>")
  }

  turn = "rotate({if label.runs_upward { -90 } else { 0 }} {pixels(middle_x)} {pixels(middle_y)})"
  """
    <rect x="{pixels(left)}" y="{pixels(top)}" width="{pixels(width)}" height="{pixels(depth)}" fill="#dbe7f1" stroke="#3d5a73"/>
    <text x="{pixels(middle_x)}" y="{pixels(middle_y)}" font-size="{pixels(font)}" transform="{turn}">{lines}</text>

    """
}

// Gives the name on one line or two, or else the number that it has in the key.
fn Plan.label(self, placement: Placement, number: Int) -> Label {
  Placement { name, envelope, .. } = placement
  for label in [Label([name.text()], envelope), Label(name.on_two_lines(), envelope)] {
    if label.font_mm * @scale >= min_label_font { return label }
  }

  Label(["{number}"], envelope)
}

// `font_mm` is the largest font in which the lines fit inside their footprint.
type Label { lines: List<Text>, font_mm: F64, runs_upward: Bool }

fn Label.new(take lines: List<Text>, envelope: Envelope) -> Label {
  letters = lines.map(line => line.size).max() else panic("a label has a line")
  (length, height) = (F64(letters + 1) * letter_width, F64(lines.size) * line_height)
  (width, depth) = (to_float(envelope.width), to_float(envelope.depth))
  (across, upward) = (min(width / length, depth / height), min(depth / length, width / height))
  Label { lines, font_mm: max(across, upward), runs_upward: upward > across }
}
