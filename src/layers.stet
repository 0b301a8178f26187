// Divides a block into level slabs, for the drawings.
import ./block { Block }
import ./grid { Length, Point, Strut }

// `struts` are those that run through the slab. A level strut or a point on the plane between two
// layers belongs to the upper one, which is where it begins to be printed.
pub data Layer { bottom: Int, top: Int, struts: List<Strut> = [], midair_points: List<Point> = [] }

// The last layer is thinner if `layer_height` doesn't divide the block's height.
pub fn slice(block: Block, layer_height: Length) -> List<Layer> {
  height = block.shape.bounds().height
  var layers = List.filled_by(height.ceil_div(layer_height), index => {
    Layer { bottom: index * layer_height, top: min((index + 1) * layer_height, height) }
  })

  for strut in block.lattice.struts {
    first = layer_at(strut.low.z, height, layer_height)
    last = if strut.low.z == strut.high.z { first } else { (strut.high.z - 1) / layer_height }
    for index in first..=last { layers[index].struts.push(strut) }
  }

  for point in block.faults.midair_points {
    layers[layer_at(point.z, height, layer_height)].midair_points.push(point)
  }

  layers
}

// The top face has no layer above it, so it belongs to the last.
fn layer_at(z: Int, height: Length, layer_height: Length) -> Int {
  min(z, height - 1) / layer_height
}
