// The printer's build plate, and the room that a sample takes on it.
import ./millimeters { Millimeters }
import ./shape { Shape }
import ./thickness { Diameter, Profile }

pub type Side = Millimeters where 1 <= it <= 1000
pub type Gap = Millimeters where 0 <= it <= 1000

// The printer's usable space, and how far apart samples have to be in it.
pub data Plate { width: Side, depth: Side, height: Side, gap: Gap }

// The box around a sample's shape, with a margin on its four sides and on top for the metal that
// sticks out. Seen from above, it's the sample's footprint.
pub data Envelope { width: Extent, depth: Extent, height: Extent, margin: Diameter }
pub type Extent = Millimeters where it > 0

pub fn Envelope.new(shape: Shape, profile: Profile, grid_mm: Millimeters) -> Envelope {
  claim profile.has(result.margin) and profile.all(diameter => diameter <= result.margin)

  bounds = shape.bounds()
  margin = thickness.thickest(profile)
  Envelope {
    width: grid_mm * bounds.width + margin * 2,
    depth: grid_mm * bounds.depth + margin * 2,
    height: grid_mm * bounds.height + margin,
    margin,
  }
}

pub fn Plate.can_hold(self, envelope: Envelope) -> Bool {
  envelope.width <= @width and envelope.depth <= @depth and envelope.height <= @height
}
