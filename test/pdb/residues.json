[
  {
    "name": "ALA", "head": "N", "tail": "C",
    "atoms": [
      {"name": "N", "type": "NH1"}, {"name": "CA", "type": "CH1E"}, {"name": "C", "type": "C"},
      {"name": "O", "type": "O"}, {"name": "CB", "type": "CH3E"}
    ],
    "bonds": [["N", "CA"], ["CA", "C"], ["C", "O"], ["CA", "CB"]]
  },
  {"name": "HOH", "atoms": [{"name": "O", "type": "OW"}], "bonds": []},
  {
    "name": "GLY", "head": "N", "tail": "C",
    "atoms": [
      {"name": "N", "type": "NH1"}, {"name": "CA", "type": "CH1E"}, {"name": "C", "type": "C"},
      {"name": "O", "type": "O"}
    ],
    "bonds": [["N", "CA"], ["CA", "C"], ["C", "O"]]
  },
  {
    "name": "CYS", "head": "N", "tail": "C",
    "atoms": [
      {"name": "N", "type": "NH1"}, {"name": "CA", "type": "CH1E"}, {"name": "C", "type": "C"},
      {"name": "O", "type": "O"}, {"name": "CB", "type": "CH2E"}, {"name": "SG", "type": "S"}
    ],
    "bonds": [["N", "CA"], ["CA", "C"], ["C", "O"], ["CA", "CB"], ["CB", "SG"]]
  },
  {"name": "MG", "atoms": [{"name": "MG", "type": "MG"}], "bonds": []}
]
