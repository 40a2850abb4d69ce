import ./fixtures { carbon, model_of, simple_tables, topology_of }
import ./model { Model }

// Three atoms that are bonded to a fourth, which is the second in the list.
fn star() -> Model {
  model_of([1, 2, 3, 4].map(serial => carbon(serial)), [(2, 1), (2, 3), (4, 2)])
}

fn corners(model: Model) -> List<(Int, Int, Int)> {
  topology_of(model).angles.map(angle => (angle.first, angle.vertex, angle.last))
}

test "each bond and angle is listed once, with its ideal" {
  topology = topology_of(star())
  expect topology.bonds.map(bond => (bond.first, bond.second)) == [(0, 1), (1, 2), (1, 3)]
  expect corners(star()) == [(0, 1, 2), (0, 1, 3), (2, 1, 3)]
  expect topology.bonds[0].ideal.value == 1.5
    and topology.angles[0].ideals.map(ideal => ideal.value) == [90]
}

test "there's no angle between alternate conformations" {
  var model = star()
  model.atoms[2].alternate = "A"
  model.atoms[3].alternate = "B"
  expect corners(model) == [(0, 1, 2), (0, 1, 3)]
}

test "a model that the tables don't cover is refused" {
  var model = star()
  expect Topology.of(model.identities(), model.bonds, Tables {
    ..simple_tables(),
    angles: [],
  }) fails tables.TableError(:missing_row("C-C-C"))

  model.atoms[3].atom_type = "N"
  expect topology_of(model) fails tables.TableError(:missing_row("C-N"))

  model.atoms[3].atom_type = "Zn"
  expect topology_of(model) fails tables.TableError(:missing_row("Zn"))
}
