{
  "name": "rivals",
  "resolution": 1.8,
  "atoms": [
    {"serial": 1, "residue": {"chain": "H", "number": 100, "name": "LIG"}, "name": "C1", "type": "C", "position": [0, 0, 0]},
    {"serial": 2, "residue": {"chain": "H", "number": 100, "name": "LIG"}, "name": "C2", "type": "C", "position": [1.5, 0, 0], "alternate": "A"},
    {"serial": 3, "residue": {"chain": "H", "number": 100, "name": "LIG"}, "name": "C2", "type": "C", "position": [0, 1.5, 0], "alternate": "B"},
    {"serial": 4, "residue": {"chain": "H", "number": 100, "name": "LIG", "insertion": "A"}, "name": "C3", "type": "C", "position": [1.5, 1.5, 0]}
  ],
  "bonds": [[1, 2], [1, 3], [2, 4], [2, 1]]
}
