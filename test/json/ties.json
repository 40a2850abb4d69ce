{
  "name": "ties",
  "resolution": 1.8,
  "atoms": [
    {"serial": 1, "residue": {"chain": "W", "number": 1, "name": "HOH"}, "name": "O", "type": "OW", "position": [0, 60, 0]},
    {"serial": 2, "residue": {"chain": "W", "number": 2, "name": "HOH"}, "name": "O", "type": "OW", "position": [1.785, 60, 0]},
    {"serial": 3, "residue": {"chain": "A", "number": 1, "name": "ALA"}, "name": "C", "type": "C", "position": [0, 0, 0]},
    {"serial": 4, "residue": {"chain": "A", "number": 1, "name": "ALA"}, "name": "O", "type": "O", "position": [1.314, 0, 0]},
    {"serial": 5, "residue": {"chain": "B", "number": 1, "name": "ALA"}, "name": "CA", "type": "CH1E", "position": [0, 20, 0]},
    {"serial": 6, "residue": {"chain": "B", "number": 1, "name": "ALA"}, "name": "CB", "type": "CH3E", "position": [1.658, 20, 0]}
  ],
  "bonds": [[3, 4], [5, 6]]
}
