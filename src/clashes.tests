import ./fixtures { carbon, model_of, on_x_axis, topology_of, usual_criteria }
import ./geometry { Coordinate, FineLength }
import ./model { Atom, Model }

fn pairs_in(model: Model, criteria: Criteria = usual_criteria()) -> List<IndexPair> {
  clashing_pairs(topology_of(model), model.positions(), criteria)
}

fn two_atoms(first_type: Str, second_type: Str, apart: Coordinate) -> Model {
  model_of([
    Atom { ..carbon(1), atom_type: first_type },
    Atom { ..carbon(2, on_x_axis(apart)), atom_type: second_type },
  ])
}

// Atoms that are all in one place.
fn pile(count: Size) -> List<Atom> { List.filled_by(count, index => carbon(index + 1)) }

test "atoms clash from the threshold on" {
  expect pairs_in(two_atoms("C", "C", apart: 3.001)) == []

  model = two_atoms("C", "C", apart: 3)
  expect find_clashes(topology_of(model), model.positions(), usual_criteria())
    == [Finding { kind: :clash, atoms: [0, 1], measured: 3, expected: 3.4, deviation: 0.4 }]
}

test "each pair in a pile is counted once" {
  expect pairs_in(model_of(pile(3))) == [(0, 1), (0, 2), (1, 2)]
  expect pairs_in(model_of(pile(40))).size == 780
}

test "bonded atoms don't clash, as far along the chain as the criteria say" {
  chain = model_of(pile(5), [(1, 2), (3, 2), (3, 4), (4, 5)])
  expect pairs_in(chain) == [(0, 4)]

  var literal = usual_criteria()
  literal.contacts.bonded_within = 1
  expect pairs_in(chain, literal) == [(0, 2), (0, 3), (0, 4), (1, 3), (1, 4), (2, 4)]
}

test "a donor and an acceptor may come closer" {
  (first, second) = each(("N", "O"), ("O", "N"))
  expect pairs_in(two_atoms(first, second, apart: 2.051)) == []
  expect pairs_in(two_atoms(first, second, apart: 2.05)) == [(0, 1)]
  expect pairs_in(two_atoms(first, first, apart: 2.5)) == [(0, 1)]
}

test "water makes a hydrogen bond with a donor, an acceptor or water, but not with carbon" {
  (other, clashes_at) = each(("N", 1950), ("O", 1900), ("W", 1800), ("C", 2700))
  (first, second) = each(("W", other), (other, "W"))
  apart = Coordinate(FineLength.units(clashes_at * 1_000_000))
  expect pairs_in(two_atoms(first, second, apart + 0.001)) == []
  expect pairs_in(two_atoms(first, second, apart)) == [(0, 1)]
}

test "atoms of different alternate conformations don't clash" {
  var atoms = pile(4)
  for index, alternate in ["A", "B", "A"] { atoms[index].alternate = alternate }
  expect pairs_in(model_of(atoms)) == [(0, 2), (0, 3), (1, 3), (2, 3)]
}
