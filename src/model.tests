test "an atom is read from JSON, and labeled for people" {
  atom = json.decode_strict<Atom>(
    `{"serial": 7, "residue": {"chain": "H", "number": 100, "insertion": "A", "name": "SER"},`
      + `"name": "OG", "type": "OH1", "alternate": "B", "position": [1, 2, 3]}`
  )
  expect atom.atom_type == "OH1"
  expect atom.label() == "H/SER100A/OG:B"
  expect Atom { ..atom, alternate: "" }.label() == "H/SER100A/OG"
}

test "an alternate is named by letters or digits" {
  expect Alternate.of(each("", "A", "b", "2", "A2")) is not none
  expect Alternate.of(each(" ", ".", "?", "-", "\0", "A ")) is none
}

// These names, numbers and codes can run into each other in every way that real ones can.
test "no two residues have the same label" {
  var labeled = Map<Text, Residue>()
  for name in ["", "1", "A", "A-", "A1", "1A", "A1A", "A11"] {
    for number in -12..=112 {
      for insertion in ["", "A", "1", "A1", "1A"] {
        residue = Residue { chain: "A", number, insertion, name }
        expect labeled.get_or_insert(residue.label(), residue) == residue
      }
    }
  }
}
