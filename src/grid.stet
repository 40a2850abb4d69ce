// Finds the points that are near each other, without comparing every pair. Space is cut into cubes
// that are wider than the reach, so two points within reach are in cubes that touch.
import ./geometry { Point, Quantity, distance }

pub type Reach = Quantity where 0 <= it <= 700_000

type Cell = (Int, Int, Int)

pub type Grid {
  pub readonly points: List<Point>,
  pub readonly reach: Reach,
  cells: Map<Cell, List<Size>>,
}
  claim every i, point in @points {
    @cells.get(cell_of(point, @reach)) is some(members) and members.has(i)
  }
  claim every cell, members in @cells {
    members.all_distinct(i => i)
      and every i in members { i < @points.size and cell_of(@points[i], @reach) == cell }
  }

// In a coordinate's units. The extra thousandth of an ångström covers the rounding of a distance.
fn cell_width(reach: Reach) -> Int { (reach.units + 1) * 1_000_000 }

fn cell_of(point: Point, reach: Reach) -> Cell {
  width = cell_width(reach)
  (point.x.units.floor_div(width), point.y.units.floor_div(width), point.z.units.floor_div(width))
}

pub fn Grid.of(points: [Point], reach: Reach) -> Grid {
  claim result.points == points and result.reach == reach

  var cells = Map<Cell, List<Size>>()
  for index, point in points {
    invariant every i in 0..index {
      cells.get(cell_of(points[i], reach)) is some(members) and members.has(i)
    }

    invariant every cell, members in cells {
      members.all_distinct(i => i)
        and every i in members { i < index and cell_of(points[i], reach) == cell }
    }

    cells.get_or_insert(cell_of(point, reach), []).push(index)
  }

  Grid { points: copy points, reach, cells }
}

// The indexes of all the points within reach of `center`, and of some that are a little further.
pub fn Grid.near(self, center: Point) -> List<Size> {
  claim every i, point in @points {
    if distance(center, point) <= @reach { result.has(i) }
  }

  claim every i in result { i < @points.size }
  claim result.all_distinct(i => i)

  cells = cells_around(cell_of(center, @reach))
  var found = List<Size>()
  for at, cell in cells {
    invariant every i, point in @points {
      if cells[..at].has(cell_of(point, @reach)) { found.has(i) }
    }

    invariant every i in found {
      i < @points.size and cells[..at].has(cell_of(@points[i], @reach))
    }

    if @cells.get(cell) is some(members) { found.extend(members) }
  }

  prove every i, point in @points {
    if distance(center, point) <= @reach { found.has(i) }
  } by {
    close_points_touch(center, point, @reach)
  }

  found
}

spec fn touch(a: Cell, b: Cell) -> Bool {
  -1 <= a.0 - b.0 <= 1 and -1 <= a.1 - b.1 <= 1 and -1 <= a.2 - b.2 <= 1
}

fn cells_around(home: Cell) -> List<Cell> {
  claim every cell: Cell {
    if touch(home, cell) { result.has(cell) }
  }

  claim result.all_distinct(cell => cell)

  var cells = List<Cell>()
  for x in home.0 - 1..home.0 + 2 {
    for y in home.1 - 1..home.1 + 2 {
      for z in home.2 - 1..home.2 + 2 { cells.push((x, y, z)) }
    }
  }

  cells
}

proof fn close_points_touch(a: Point, b: Point, reach: Reach) {
  require distance(a, b) <= reach
  claim touch(cell_of(a, reach), cell_of(b, reach))

  geometry.no_axis_exceeds_distance(a, b, reach.units)
  close_numbers_touch(a.x.units, b.x.units, cell_width(reach))
  close_numbers_touch(a.y.units, b.y.units, cell_width(reach))
  close_numbers_touch(a.z.units, b.z.units, cell_width(reach))
}

proof fn close_numbers_touch(a: Int, b: Int, width: Int) {
  require width > 0, -width <= a - b <= width
  claim -1 <= a.floor_div(width) - b.floor_div(width) <= 1
}
