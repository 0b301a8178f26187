// The shapes of blocks, measured in grid steps. Each stands on the base, and the box around it has
// a corner at the origin.
import json { Json }
import ./grid { Length, Point }

// Every shape is convex, so a strut is inside if its ends are. Trimming relies on that.
pub type Shape = box(Cuboid) | cylinder(Cylinder) | cone(Cone)

pub Shape is Json { tag = :member("type") }

pub data Cuboid { width: Length, depth: Length, height: Length }
pub data Cylinder { diameter: Length, height: Length }

// A cone may be cut off, or wider at the top. With a top of 0, it ends in a tip.
pub data Cone { bottom_diameter: Length, top_diameter: TopDiameter, height: Length }
pub type TopDiameter = Int where 0 <= it <= grid.max_length

pub fn Shape.bounds(self) -> Cuboid {
  match self {
    :box(box) => box
    :cylinder(Cylinder { diameter, height }) => Cuboid { width: diameter, depth: diameter, height }
    :cone(cone) => Cuboid { width: cone.width(), depth: cone.width(), height: cone.height }
  }
}

// A point on the surface counts as inside.
pub fn Shape.contains(self, point: Point) -> Bool {
  claim if result { @bounds().contains(point) }
  claim if self is :box(box) {
    result
      == (0 <= point.x <= box.width and 0 <= point.y <= box.depth and 0 <= point.z <= box.height)
  }

  claim if self is :cylinder(Cylinder { diameter, height }) {
    result == (0 <= point.z <= height and is_in_circle(point, diameter, diameter))
  }

  claim if self is :cone(cone) {
    spec around = max(cone.bottom_diameter, cone.top_diameter)
    (if point.z == 0 { result == is_in_circle(point, cone.bottom_diameter, around) })
      and (if point.z == cone.height { result == is_in_circle(point, cone.top_diameter, around) })
      and (if result { 0 <= point.z <= cone.height })
  }

  if not @bounds().contains(point) { return false }
  match self {
    :box(_) => true
    :cylinder(Cylinder { diameter, height }) =>
      Cone { bottom_diameter: diameter, top_diameter: diameter, height }.surrounds(point)
    :cone(cone) => cone.surrounds(point)
  }
}

// Seen from above, the point is in a circle at the middle of a square with sides of `around`.
spec fn is_in_circle(point: Point, diameter: Int, around: Int) -> Bool {
  (2 * point.x - around) * (2 * point.x - around) + (2 * point.y - around) * (2 * point.y - around)
    <= diameter * diameter
}

pub fn Cuboid.contains(self, point: Point) -> Bool {
  0 <= point.x <= @width and 0 <= point.y <= @depth and 0 <= point.z <= @height
}

fn Cone.width(self) -> Length { max(@bottom_diameter, @top_diameter) }

// Compares the point's distance from the axis with the radius at its height. Both are multiplied by
// twice the cone's height, which makes them whole numbers.
fn Cone.surrounds(self, point: Point) -> Bool {
  claim if point.z == 0 { result == is_in_circle(point, @bottom_diameter, @width()) }
  claim if point.z == @height { result == is_in_circle(point, @top_diameter, @width()) }

  across = i128((2 * point.x - @width()) * @height)
  along = i128((2 * point.y - @width()) * @height)
  radius = i128(@bottom_diameter * (@height - point.z) + @top_diameter * point.z)
  across * across + along * along <= radius * radius
}
