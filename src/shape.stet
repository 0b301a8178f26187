// The shapes of blocks, measured in grid steps. Each stands on the base, and the box around it has
// a corner at the origin.
import json { Json }
import ./grid { Length, Point }

// Every shape is convex, so a strut is inside if its ends are. Trimming relies on that.
pub type Shape = box(Cuboid) | cylinder(Cylinder) | cone(Cone)

pub Shape is Json { tag = :member("type") }

pub data Cuboid { width: Length, depth: Length, height: Length }
pub data Cylinder { diameter: Length, height: Length }

// A cone may be cut off, or wider at the top. With a top of 0, it ends in a tip.
pub data Cone { bottom_diameter: Length, top_diameter: TopDiameter, height: Length }
pub type TopDiameter = Int where 0 <= it <= grid.max_length

pub fn Shape.bounds(self) -> Cuboid {
  match self {
    :box(box) => box
    :cylinder(Cylinder { diameter, height }) => Cuboid { width: diameter, depth: diameter, height }
    :cone(cone) => Cuboid { width: cone.width(), depth: cone.width(), height: cone.height }
  }
}

// A point on the surface counts as inside.
pub fn Shape.contains(self, point: Point) -> Bool {
  claim if result { @bounds().contains(point) }

  if not @bounds().contains(point) { return false }
  match self {
    :box(_) => true
    :cylinder(Cylinder { diameter, height }) =>
      Cone { bottom_diameter: diameter, top_diameter: diameter, height }.surrounds(point)
    :cone(cone) => cone.surrounds(point)
  }
}

pub fn Cuboid.contains(self, point: Point) -> Bool {
  0 <= point.x <= @width and 0 <= point.y <= @depth and 0 <= point.z <= @height
}

fn Cone.width(self) -> Length { max(@bottom_diameter, @top_diameter) }

// Compares the point's distance from the axis with the radius at its height. Both are multiplied by
// twice the cone's height, which makes them whole numbers.
fn Cone.surrounds(self, point: Point) -> Bool {
  across = i128((2 * point.x - @width()) * @height)
  along = i128((2 * point.y - @width()) * @height)
  radius = i128(@bottom_diameter * (@height - point.z) + @top_diameter * point.z)
  across * across + along * along <= radius * radius
}
