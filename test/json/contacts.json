{
  "name": "contacts",
  "resolution": 1.8,
  "atoms": [
    {"serial": 1, "residue": {"chain": "A", "number": 1, "name": "ALA"}, "name": "N", "type": "NH1", "position": [0, 0, 0]},
    {"serial": 2, "residue": {"chain": "A", "number": 301, "name": "SO4"}, "name": "O1", "type": "O", "position": [1.951, 0, 0]},
    {"serial": 3, "residue": {"chain": "B", "number": 1, "name": "ALA"}, "name": "N", "type": "NH1", "position": [0, 20, 0]},
    {"serial": 4, "residue": {"chain": "B", "number": 301, "name": "SO4"}, "name": "O1", "type": "O", "position": [1.95, 20, 0]},
    {"serial": 5, "residue": {"chain": "C", "number": 1, "name": "ALA"}, "name": "O", "type": "O", "position": [0, 40, 0]},
    {"serial": 6, "residue": {"chain": "C", "number": 301, "name": "SO4"}, "name": "O1", "type": "O", "position": [2.3, 40, 0]}
  ],
  "bonds": []
}
