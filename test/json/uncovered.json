{
  "name": "uncovered",
  "resolution": 1.8,
  "atoms": [
    {"serial": 1, "residue": {"chain": "A", "number": 1, "name": "ALA"}, "name": "CB", "type": "CH3E", "position": [0, 0, 0]},
    {"serial": 2, "residue": {"chain": "A", "number": 1, "name": "ALA"}, "name": "O", "type": "O", "position": [1.4, 0, 0]}
  ],
  "bonds": [[1, 2]]
}
