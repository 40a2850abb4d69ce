import ./fixtures { explanation_of, residue }
import ./model { Residue }

// Returns the explanations of each spot, and then the unused ones.
fn sort_out(
  residues: [List<Residue>],
  explanations: [Explanation],
) -> (List<List<Explanation>>, List<Explanation>) {
  var spots = residues.map(listed => Spot { residues: listed, findings: [] })
  unused = answer_spots(edit spots, explanations)
  (spots.map(spot => spot.explanations), unused)
}

test "any of a spot's residues answers it, and explanations keep the list's order" {
  (one, two, three) = (explanation_of("A/ALA1"), explanation_of("A/ALA2"), explanation_of("A/ALA3"))
  again = Explanation { residue: "A/ALA2", text: "Refined again." }
  expect sort_out([[residue(1), residue(2)], [residue(3)], [residue(4)]], [two, three, one, again])
    == ([[two, one, again], [three], []], [])
}

test "a residue has to be written exactly as it's printed" {
  near_miss = explanation_of(
    each("A/ALA20", "A/ALA", "a/ala2", "A/ALA2/CB", " A/ALA2", "A/ALA2 ", "A/ALA02", "A/ALA(2)")
  )
  expect sort_out([[residue(2)]], [near_miss]) == ([[]], [near_miss])
}

test "unused explanations keep the list's order, and their repeats" {
  given = [explanation_of("A/ALA9"), explanation_of("A/ALA5"), explanation_of("A/ALA9")]
  expect sort_out([], given) == ([], given)
}

test "a name with a control character is written as it's printed" {
  (raw, printed) = (explanation_of("\t/ALA1"), explanation_of("\u{FFFD}/ALA1"))
  expect sort_out([[Residue { ..residue(1), chain: "\t" }]], [raw, printed]) == ([[printed]], [raw])
}

test "an explanation is given once to each spot whose residues are printed as its own" {
  alike = ["\t", "\n", "\r"].map(chain => Residue { ..residue(1), chain })
  given = explanation_of("\u{FFFD}/ALA1")
  expect sort_out([[alike[0], alike[1]], [alike[2]]], [given]) == ([[given], [given]], [])
}
