import ./helpers { box, cube_cell, point, strut }
import ./support { Slope }

test "each strut is in the layers that it runs through" {
  post = strut((1, 1, 0), (1, 1, 4))
  arm = strut((1, 1, 4), (2, 1, 4))
  mast = strut((1, 1, 4), (1, 1, 5))
  flag = strut((1, 1, 5), (1, 2, 5))
  block = Block(cube_cell(6, [post, arm, mast, flag]), box(3, 3, 5), :cut, Slope(45))
  tips = [point(2, 1, 4), point(1, 2, 5)]
  expect slice(block, 2) == [
    Layer { bottom: 0, top: 2, struts: [post] },
    Layer { bottom: 2, top: 4, struts: [post] },
    Layer { bottom: 4, top: 5, struts: [arm, mast, flag], midair_points: tips },
  ]
  expect slice(block, each(5, 9))
    == [Layer { bottom: 0, top: 5, struts: [post, arm, mast, flag], midair_points: tips }]
}
