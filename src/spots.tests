import ./criteria { Kind }
import ./finding { Deviation }
import ./fixtures { carbon, residue, usual_criteria }

// Ten residues of two atoms each: atoms 0 and 1 are in residue 0, and so on.
fn dimers() -> List<Identity> {
  List.filled_by(20, index => Identity { ..carbon(index).identity(), residue: residue(index / 2) })
}

fn fault(kind: Kind, atoms: List<Size>, deviation: Deviation) -> Finding {
  Finding { kind, atoms, measured: 0, expected: 0, deviation }
}

fn spots_of(findings: [Finding], atoms: [Identity] = dimers()) -> List<Spot> {
  find_spots(findings, atoms, usual_criteria().limits)
}

fn residue_numbers(findings: [Finding]) -> List<List<Int>> {
  spots_of(findings).map(spot => spot.residues.map(member => member.number))
}

expect spots_of([]) == []

test "findings are linked through the residues that they share" {
  apart = [fault(:bond, [18, 19], 5), fault(:angle, [0, 1, 2], 5)]
  expect residue_numbers(apart) == [[9], [0, 1]]
  expect residue_numbers([apart[0], apart[1], fault(:clash, [3, 19], 0.5)]) == [[0, 1, 9]]
}

test "the same residue number in another chain is another residue" {
  var atoms = dimers()
  for index in 2..4 { atoms[index].residue = Residue { ..residue(0), chain: "B" } }
  expect spots_of([fault(:bond, [0, 1], 5), fault(:bond, [2, 3], 5)], atoms).size == 2
}

test "residues that differ only by an insertion code are two residues" {
  inserted = Residue { ..residue(0), insertion: "A" }
  var atoms = dimers()
  for index in 2..4 { atoms[index].residue = inserted }

  apart = spots_of([fault(:bond, [0, 1], 5), fault(:bond, [2, 3], 5)], atoms)
  expect apart.map(spot => spot.residues) == [[residue(0)], [inserted]]
  expect spots_of([fault(:clash, [1, 2], 0.5)], atoms)[0].residues == [residue(0), inserted]
}

test "spots of equal importance are in the order of their first findings" {
  findings = [
    fault(:bond, [8, 9], 5),
    fault(:bond, [10, 11], 10),
    fault(:angle, [2, 3, 4], 5),
    fault(:clash, [0, 1], 0.5),
  ]
  expect residue_numbers(findings) == [[5], [4], [1, 2], [0]]
}

test "a severe spot comes first, and then the heaviest" {
  findings = [
    fault(:bond, [0, 1], 5),     // weighs 1.25
    fault(:clash, [2, 3], 0.6),  // 1.5
    fault(:bond, [4, 5], 9),     // 2.25, and 4.5 with the next
    fault(:clash, [4, 5], 0.9),
    fault(:bond, [6, 7], 10),  // 2.5, and severe
  ]
  expect residue_numbers(findings) == [[3], [2], [1], [0]]
}

test "a spot's worst finding comes first" {
  mild = fault(:bond, [0, 1], 5)
  bad = fault(:clash, [1, 2], 0.8)
  expect spots_of([mild, bad])[0].findings == [bad, mild]
}
