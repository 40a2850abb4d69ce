import ./fixtures { carbon }

fn carbons(serials: [Int]) -> List<Identity> { serials.map(serial => carbon(serial).identity()) }

test "a bond counts once, however it's listed" {
  bonding = Bonding.of(carbons([30, 10, 20]), [(10, 20), (20, 10), (10, 30), (10, 20)])
  expect bonding.partners == [[1], [0, 2], [1]]
}

test "atoms are within the bonds that lie between them" {
  atoms = carbons([1, 2, 3, 4, 5])
  chain = Bonding.of(atoms, [(1, 2), (2, 3), (3, 4)])
  steps = each(1..=4)
  expect chain.are_within(atoms, 0, 1, steps)
  expect chain.are_within(atoms, 2, 0, steps) == (steps >= 2)
  expect chain.are_within(atoms, 0, 3, steps) == (steps >= 3)
  expect not chain.are_within(atoms, 0, 4, steps)
}

test "a chain may run through one alternate, but not through two" {
  (alternates, is_whole) = each(
    (["", "A", "", "", ""], true),
    (["A", "", "A", "", "A"], true),
    (["", "A", "", "B", ""], false),
    (["B", "", "A", "", ""], false),
    (["A", "", "", "", "B"], false),
  )
  var atoms = carbons([1, 2, 3, 4, 5])
  for index, alternate in alternates { atoms[index].alternate = alternate }

  chain = Bonding.of(atoms, [(1, 2), (2, 3), (3, 4), (4, 5)])
  expect chain.are_within(atoms, 0, 4, 4) == is_whole
  expect chain.are_within(atoms, 4, 0, 4) == is_whole
}

test "bonds that make no sense are refused" {
  expect Bonding.of(carbons([1, 2, 1]), []) fails :repeated_serial(1)
  expect Bonding.of(carbons([1, 2]), [each((1, 3), (3, 1))]) fails :unknown_serial(3)
  expect Bonding.of(carbons([1, 2]), [(2, 2)]) fails :bond_to_itself(2)

  var atoms = carbons([1, 2, 3])
  atoms[0].alternate = "A"
  atoms[1].alternate = "B"
  expect Bonding.of(atoms, [(1, 2)]) fails :bond_across_alternates(1, 2)
  expect Bonding.of(atoms, [(1, 3), (2, 3)]).partners[2] == [0, 1]
}
