// The printer's build plate.
import ./thickness { Millimeters }

pub type Side = Millimeters where 1 <= it <= 1000
pub type Gap = Millimeters where 0 <= it <= 1000

// The printer's usable space, and how far apart samples have to be in it.
pub data Plate { width: Side, depth: Side, height: Side, gap: Gap }
