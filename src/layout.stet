// Places samples on build plates, in rows from the front left corner.
import ./plate { Envelope, Plate }
import ./thickness { Millimeters, short }

// x and y are the footprint's corner that's nearest the origin. Plates are numbered from 1.
pub data Placement {
  name: Text,
  plate_number: Int,
  x: Millimeters,
  y: Millimeters,
  envelope: Envelope,
}

pub fn Placement.describe(self) -> Text { "plate {@plate_number} at ({short(@x)}, {short(@y)}) mm" }

// `row_end` is the y that the last row's deepest footprint reaches.
pub type Layout {
  pub readonly plate: Plate,
  pub readonly placements: List<Placement>,
  row_end: Millimeters,
}

pub fn Layout.new(plate: Plate) -> Layout { Layout { plate, placements: [], row_end: 0 } }

pub fn Layout.place(edit self, name: Str, envelope: Envelope) -> Placement {
  require @plate.can_hold(envelope)

  var next = Placement { name, plate_number: 1, x: 0, y: 0, envelope }
  if @placements.last() is some(last) {
    next.plate_number = last.plate_number
    next.x = last.x + last.envelope.width + @plate.gap
    next.y = last.y
  }

  if next.x + envelope.width > @plate.width {
    next.x = 0
    next.y = @row_end + @plate.gap
  }

  if next.y + envelope.depth > @plate.depth {
    next.plate_number += 1
    next.x = 0
    next.y = 0
    @row_end = 0
  }

  @row_end = max(@row_end, next.y + envelope.depth)
  @placements.push(next)
  next
}
