import ./fixtures { on_x_axis }

test "points in cubes that touch are near, on either side of 0" {
  grid = Grid.of([on_x_axis(-3), on_x_axis(0), on_x_axis(3), on_x_axis(50)], 3)
  expect grid.near(on_x_axis(0)).sorted() == [0, 1, 2]
  expect grid.near(on_x_axis(49)) == [3]
}

test "a point whose distance rounds down to the reach is near" {
  grid = Grid.of([on_x_axis(6.0003)], 3)
  expect distance(on_x_axis(2.9999), grid.points[0]) == 3
  expect grid.near(on_x_axis(2.9999)) == [0]
}
