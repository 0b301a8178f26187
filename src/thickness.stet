// How the diameter of the struts varies from the bottom of a sample to its top.
import ./grid { Length }
import ./millimeters { Millimeters }

pub type Diameter = Millimeters where 0.001 <= it <= 1000

// The diameters at evenly spaced heights, with the first at the base and the last at the top.
pub type Profile = List<Diameter> where it.size > 0, "needs at least one diameter"

pub fn thickest(profile: Profile) -> Diameter {
  profile.max() else panic("a profile has a diameter")
}

// Interpolates in a straight line between the two nearest diameters, to the nearest micrometer.
pub fn diameter_at(profile: Profile, z: Int, height: Length) -> Diameter {
  require 0 <= z <= height
  claim if z == 0 { result == profile[0] }
  claim if z == height { result == profile[profile.size - 1] }

  // No strut is thinner or thicker than any that the engineer asked for.
  claim profile.any(given => given <= result) and profile.any(given => given >= result)

  position = z * (profile.size - 1)
  index = position / height
  past = position % height
  if past == 0 { return profile[index] }
  blend(profile[index], profile[index + 1], past, height)
}

fn blend(from: Diameter, to: Diameter, part: Int, whole: Length) -> Diameter {
  require 0 < part < whole
  claim min(from.units, to.units) <= result.units <= max(from.units, to.units)

  Millimeters.units((from.units * (whole - part) + to.units * part + whole / 2) / whole)
}
