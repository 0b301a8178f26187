// Places samples on build plates, in rows from the front left corner.
import ./millimeters { Millimeters, format_length }
import ./names { SampleName }
import ./plate { Envelope, Plate }

// x and y are the footprint's corner that's nearest the origin. Plates are numbered from 1.
pub data Placement {
  name: SampleName,
  plate_number: Int,
  x: Millimeters,
  y: Millimeters,
  envelope: Envelope,
}

pub fn Placement.describe(self) -> Text {
  "plate {@plate_number} at ({format_length(@x)}, {format_length(@y)}) mm"
}

pub spec fn Placement.is_within(self, plate: Plate) -> Bool {
  @x >= 0
    and @y >= 0
    and @x + @envelope.width <= plate.width
    and @y + @envelope.depth <= plate.depth
    and @envelope.height <= plate.height
}

spec fn are_apart(first: Placement, second: Placement, gap: Millimeters) -> Bool {
  first.plate_number < second.plate_number
    or (first.plate_number == second.plate_number
      and (first.x + first.envelope.width + gap <= second.x
        or first.y + first.envelope.depth + gap <= second.y))
}

// `row_end` is the y that the last row's deepest footprint reaches.
pub type Layout {
  pub readonly plate: Plate,
  pub readonly placements: List<Placement>,
  row_end: Millimeters,
}
  claim every placement in @placements { placement.is_within(@plate) }
  claim every i in 0..@placements.size {
    every j in 0..i { are_apart(@placements[j], @placements[i], @plate.gap) }
  }

  // Nothing on the last plate is in the way of a new row.
  claim @row_end >= 0
  claim every placement in @placements {
    if placement.plate_number == @placements[@placements.size - 1].plate_number {
      placement.y + placement.envelope.depth <= @row_end
    }
  }

pub fn Layout.new(plate: Plate) -> Layout { Layout { plate, placements: [], row_end: 0 } }

pub fn Layout.place(edit self, name: SampleName, envelope: Envelope) -> Placement {
  require @plate.can_hold(envelope)
  claim result.name == name and result.envelope == envelope and result.is_within(@plate)
  claim @placements == old @placements + [result] and @plate == old @plate

  var next = Placement { name, plate_number: 1, x: 0, y: 0, envelope }
  if @placements.last() is some(last) {
    next.plate_number = last.plate_number
    next.x = last.x + last.envelope.width + @plate.gap
    next.y = last.y
  }

  if next.x + envelope.width > @plate.width {
    next.x = 0
    next.y = @row_end + @plate.gap
  }

  if next.y + envelope.depth > @plate.depth {
    next.plate_number += 1
    next.x = 0
    next.y = 0
    @row_end = 0
  }

  @row_end = max(@row_end, next.y + envelope.depth)
  @placements.push(next)
  next
}
