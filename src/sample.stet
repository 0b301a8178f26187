// One test piece: a block with a thickness profile.
import ./block { Block }
import ./design { Design }
import ./grid { Point }
import ./millimeters { Millimeters }
import ./names { SampleName }
import ./plate { Envelope }
import ./shape { Shape }
import ./support { Slope }
import ./thickness { Diameter, Profile }
import ./verdict { Verdict }

pub data Sample { name: SampleName, design: read Design, block: read Block, profile: read Profile }

// A family has a sample for every shape in every thickness. Only one block is in memory at a time.
pub fn for_each_sample<E>(design: Design, visit: fn(Sample) fails E) {
  for shape_name, shape in design.shapes {
    block = Block(design.cell, shape, design.trim, Slope(design.min_angle), design.prune)
    for profile_name, profile in design.profiles {
      name = SampleName { shape: shape_name, thickness: profile_name }
      visit(Sample { name, design, block, profile })
    }
  }
}

// The sample has the shape and the thickness that its name says, and the family's other settings.
pub spec fn Sample.belongs_to(self, family: Design) -> Bool {
  any shape_name, shape in family.shapes {
    any profile_name, profile in family.profiles {
      @name == SampleName { shape: shape_name, thickness: profile_name }
        and @profile == profile
        and @block == Block(family.cell, shape, family.trim, Slope(family.min_angle), family.prune)
        and identical(@design, family)
    }
  }
}

pub fn Sample.verdict(self) -> Verdict { Verdict { name: @name, is_ready: @block.is_ready() } }

pub fn Sample.height(self) -> grid.Length { @block.shape.bounds().height }

pub fn Sample.envelope(self) -> Envelope { Envelope(@block.shape, @profile, @design.grid_mm) }

pub fn Sample.diameter_at(self, point: Point) -> Diameter {
  claim if point.z == 0 { result == @profile[0] }
  claim if point.z == height_asked_for(@block.shape) { result == @profile[@profile.size - 1] }
  claim @profile.any(given => given <= result) and @profile.any(given => given >= result)

  thickness.diameter_at(@profile, point.z, @height())
}

spec fn height_asked_for(shape: Shape) -> Int {
  match shape {
    :box(box) => box.height
    :cylinder(cylinder) => cylinder.height
    :cone(cone) => cone.height
  }
}

pub fn Sample.millimeters(self, grid_steps: Int) -> Millimeters { @design.grid_mm * grid_steps }
