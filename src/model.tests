test "an atom is read from JSON, and labeled for people" {
  atom = json.decode_strict<Atom>(
    `{"serial": 7, "residue": {"chain": "H", "number": 100, "insertion": "A", "name": "SER"},`
      + `"name": "OG", "type": "OH1", "alternate": "B", "position": [1, 2, 3]}`
  )
  expect atom.atom_type == "OH1"
  expect atom.label() == "H/SER100A/OG:B"
  expect Atom { ..atom, alternate: "" }.label() == "H/SER100A/OG"
}

test "an alternate is named by letters or digits" {
  expect Alternate.of(each("", "A", "b", "2", "A2")) is not none
  expect Alternate.of(each(" ", ".", "?", "-", "\0", "A ")) is none
}
