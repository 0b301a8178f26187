// Draws one layer of a sample as it looks from above, with x to the right and y up the page.
import markup
import ./grid { Point, Strut }
import ./layers { Layer }
import ./millimeters { to_float }
import ./sample { Sample }
import ./support
import ./thickness

// These are in pixels. The plan is a square below the heading.
const page_width = 800
const page_height = 900
const plan_left = 40.0
const plan_top = 90.0
const plan_size = 720.0

const strut_color = "#3d5a73"
const flat_color = "#d62728"
const midair_color = "#f28e00"

pub fn render(sample: Sample, layer: Layer) -> Text {
  plan = Plan(sample)
  var sound = List<Html>(), flat = List<Html>()
  for strut in layer.struts {
    edit group = if support.is_too_flat(strut, sample.block.limit) { flat } else { sound }
    group.push(plan.strut(strut, layer))
  }

  rings = layer.midair_points.map(point => plan.ring(point))
  heading = sample.verdict().heading()
  heights =
    "{sample.millimeters(layer.bottom)} to {sample.millimeters(layer.top)} mm above the base"
  page: Html = """
    <svg xmlns="http://www.w3.org/2000/svg" width="{page_width}" height="{page_height}" viewBox="0 0 {page_width} {page_height}" font-family="sans-serif" font-size="16">
    <rect width="{page_width}" height="{page_height}" fill="white"/>
    <text x="40" y="40" font-size="24">{heading}</text>
    <text x="40" y="66">{heights}, seen from above</text>
    <g fill="#f2f4f6" stroke="#aab4bd">{plan.outline(layer)}</g>
    <g id="struts" stroke="{strut_color}" stroke-linecap="round">
    {sound}</g>
    <g id="too-flat" stroke="{flat_color}" stroke-linecap="round">
    {flat}</g>
    <g id="in-midair" stroke="{midair_color}" stroke-width="3" fill="none">
    {rings}</g>
    {legend()}
    </svg>

    """
  page.xml()
}

fn legend() -> Html {
  """
    <line x1="44" y1="855" x2="74" y2="855" stroke="{strut_color}" stroke-width="8" stroke-linecap="round"/>
    <text x="88" y="860">strut</text>
    <line x1="174" y1="855" x2="204" y2="855" stroke="{flat_color}" stroke-width="8" stroke-linecap="round"/>
    <text x="218" y="860">too flat to print</text>
    <circle cx="390" cy="855" r="9" stroke="{midair_color}" stroke-width="3" fill="none"/>
    <text x="410" y="860">begins in midair</text>
    """
}

// Maps the grid onto the page. `scale` is in pixels for each grid step.
type Plan { sample: read Sample, scale: F64 }

// The scale is the same for every layer, and leaves room for the thickest strut at the boundary.
fn Plan.new(sample: Sample) -> Plan {
  bounds = sample.block.shape.bounds()
  thickest = thickness.thickest(sample.profile)
  steps =
    F64(max(bounds.width, bounds.depth)) + to_float(thickest) / to_float(sample.design.grid_mm)
  Plan { sample, scale: plan_size / steps }
}

fn Plan.x(self, x: F64) -> Text {
  middle = F64(@sample.block.shape.bounds().width) / 2.0
  (plan_left + plan_size / 2.0 + (x - middle) * @scale).to_fixed(2)
}

fn Plan.y(self, y: F64) -> Text {
  middle = F64(@sample.block.shape.bounds().depth) / 2.0
  (plan_top + plan_size / 2.0 - (y - middle) * @scale).to_fixed(2)
}

fn Plan.length(self, steps: F64) -> Text { (steps * @scale).to_fixed(2) }

fn Plan.diameter_in_steps(self, point: Point) -> F64 {
  to_float(@sample.diameter_at(point)) / to_float(@sample.design.grid_mm)
}

// Draws the part of the strut that's in the layer, as wide as it is halfway through.
fn Plan.strut(self, strut: Strut, layer: Layer) -> Html {
  (from, to) = part_in_layer(strut, layer)
  (low, high) = (strut.low, strut.high)
  width = mix(@diameter_in_steps(low), @diameter_in_steps(high), (from + to) / 2.0)
  (x1, x2) = (@x(mix(F64(low.x), F64(high.x), from)), @x(mix(F64(low.x), F64(high.x), to)))
  (y1, y2) = (@y(mix(F64(low.y), F64(high.y), from)), @y(mix(F64(low.y), F64(high.y), to)))
  "<line x1='{x1}' y1='{y1}' x2='{x2}' y2='{y2}' stroke-width='{@length(width)}'/>\n"
}

// Where the strut enters the layer and where it leaves, as fractions of its length.
fn part_in_layer(strut: Strut, layer: Layer) -> (F64, F64) {
  rise = strut.span().z
  if rise == 0 { return (0.0, 1.0) }
  enters = max(layer.bottom, strut.low.z) - strut.low.z
  leaves = min(layer.top, strut.high.z) - strut.low.z
  (F64(enters) / F64(rise), F64(leaves) / F64(rise))
}

fn Plan.ring(self, point: Point) -> Html {
  radius = @diameter_in_steps(point) / 2.0 * @scale + 5.0
  "<circle cx='{@x(F64(point.x))}' cy='{@y(F64(point.y))}' r='{radius.to_fixed(2)}'/>\n"
}

// The shape's boundary, where it's widest in this layer.
fn Plan.outline(self, layer: Layer) -> Html {
  match @sample.block.shape {
    :box(box) => {
      (width, depth) = (F64(box.width), F64(box.depth))
      "<rect x='{@x(0.0)}' y='{@y(depth)}' width='{@length(width)}' height='{@length(depth)}'/>"
    }
    :cylinder(cylinder) => @disk(F64(cylinder.diameter))
    :cone(cone) => {
      z = if cone.top_diameter > cone.bottom_diameter { layer.top } else { layer.bottom }
      @disk(mix(F64(cone.bottom_diameter), F64(cone.top_diameter), F64(z) / F64(cone.height)))
    }
  }
}

fn Plan.disk(self, diameter: F64) -> Html {
  middle = F64(@sample.block.shape.bounds().width) / 2.0
  "<circle cx='{@x(middle)}' cy='{@y(middle)}' r='{@length(diameter / 2.0)}'/>"
}

fn mix(from: F64, to: F64, fraction: F64) -> F64 { from + (to - from) * fraction }
