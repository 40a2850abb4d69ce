[
  {
    "name": "ALA", "head": "N", "tail": "C",
    "atoms": [
      {"name": "N", "type": "NH1"}, {"name": "CA", "type": "CH1E"}, {"name": "C", "type": "C"},
      {"name": "O", "type": "O"}, {"name": "OXT", "type": "OC"}, {"name": "CB", "type": "CH3E"}
    ],
    "bonds": [
      ["N", "CA"], ["CA", "C"], ["C", "O"], ["C", "OXT"], ["CA", "CB"]
    ]
  },
  {
    "name": "ARG", "head": "N", "tail": "C",
    "atoms": [
      {"name": "N", "type": "NH1"}, {"name": "CA", "type": "CH1E"}, {"name": "C", "type": "C"},
      {"name": "O", "type": "O"}, {"name": "OXT", "type": "OC"}, {"name": "CB", "type": "CH2E"},
      {"name": "CG", "type": "CH2E"}, {"name": "CD", "type": "CH2E"}, {"name": "NE", "type": "NH1"},
      {"name": "CZ", "type": "C"}, {"name": "NH1", "type": "NC2"}, {"name": "NH2", "type": "NC2"}
    ],
    "bonds": [
      ["N", "CA"], ["CA", "C"], ["C", "O"], ["C", "OXT"], ["CA", "CB"], ["CB", "CG"],
      ["CG", "CD"], ["CD", "NE"], ["NE", "CZ"], ["CZ", "NH1"], ["CZ", "NH2"]
    ]
  },
  {
    "name": "ASN", "head": "N", "tail": "C",
    "atoms": [
      {"name": "N", "type": "NH1"}, {"name": "CA", "type": "CH1E"}, {"name": "C", "type": "C"},
      {"name": "O", "type": "O"}, {"name": "OXT", "type": "OC"}, {"name": "CB", "type": "CH2E"},
      {"name": "CG", "type": "C"}, {"name": "OD1", "type": "O"}, {"name": "ND2", "type": "NH2"}
    ],
    "bonds": [
      ["N", "CA"], ["CA", "C"], ["C", "O"], ["C", "OXT"], ["CA", "CB"], ["CB", "CG"],
      ["CG", "OD1"], ["CG", "ND2"]
    ]
  },
  {
    "name": "ASP", "head": "N", "tail": "C",
    "atoms": [
      {"name": "N", "type": "NH1"}, {"name": "CA", "type": "CH1E"}, {"name": "C", "type": "C"},
      {"name": "O", "type": "O"}, {"name": "OXT", "type": "OC"}, {"name": "CB", "type": "CH2E"},
      {"name": "CG", "type": "C"}, {"name": "OD1", "type": "OC"}, {"name": "OD2", "type": "OC"}
    ],
    "bonds": [
      ["N", "CA"], ["CA", "C"], ["C", "O"], ["C", "OXT"], ["CA", "CB"], ["CB", "CG"],
      ["CG", "OD1"], ["CG", "OD2"]
    ]
  },
  {
    "name": "CYS", "head": "N", "tail": "C",
    "atoms": [
      {"name": "N", "type": "NH1"}, {"name": "CA", "type": "CH1E"}, {"name": "C", "type": "C"},
      {"name": "O", "type": "O"}, {"name": "OXT", "type": "OC"}, {"name": "CB", "type": "CH2E"},
      {"name": "SG", "type": "S"}
    ],
    "bonds": [
      ["N", "CA"], ["CA", "C"], ["C", "O"], ["C", "OXT"], ["CA", "CB"], ["CB", "SG"]
    ]
  },
  {
    "name": "GLN", "head": "N", "tail": "C",
    "atoms": [
      {"name": "N", "type": "NH1"}, {"name": "CA", "type": "CH1E"}, {"name": "C", "type": "C"},
      {"name": "O", "type": "O"}, {"name": "OXT", "type": "OC"}, {"name": "CB", "type": "CH2E"},
      {"name": "CG", "type": "CH2E"}, {"name": "CD", "type": "C"}, {"name": "OE1", "type": "O"},
      {"name": "NE2", "type": "NH2"}
    ],
    "bonds": [
      ["N", "CA"], ["CA", "C"], ["C", "O"], ["C", "OXT"], ["CA", "CB"], ["CB", "CG"],
      ["CG", "CD"], ["CD", "OE1"], ["CD", "NE2"]
    ]
  },
  {
    "name": "GLU", "head": "N", "tail": "C",
    "atoms": [
      {"name": "N", "type": "NH1"}, {"name": "CA", "type": "CH1E"}, {"name": "C", "type": "C"},
      {"name": "O", "type": "O"}, {"name": "OXT", "type": "OC"}, {"name": "CB", "type": "CH2E"},
      {"name": "CG", "type": "CH2E"}, {"name": "CD", "type": "C"}, {"name": "OE1", "type": "OC"},
      {"name": "OE2", "type": "OC"}
    ],
    "bonds": [
      ["N", "CA"], ["CA", "C"], ["C", "O"], ["C", "OXT"], ["CA", "CB"], ["CB", "CG"],
      ["CG", "CD"], ["CD", "OE1"], ["CD", "OE2"]
    ]
  },
  {
    "name": "GLY", "head": "N", "tail": "C",
    "atoms": [
      {"name": "N", "type": "NH1"}, {"name": "CA", "type": "CH2G"}, {"name": "C", "type": "C"},
      {"name": "O", "type": "O"}, {"name": "OXT", "type": "OC"}
    ],
    "bonds": [
      ["N", "CA"], ["CA", "C"], ["C", "O"], ["C", "OXT"]
    ]
  },
  {
    "name": "HIS", "head": "N", "tail": "C",
    "atoms": [
      {"name": "N", "type": "NH1"}, {"name": "CA", "type": "CH1E"}, {"name": "C", "type": "C"},
      {"name": "O", "type": "O"}, {"name": "OXT", "type": "OC"}, {"name": "CB", "type": "CH2E"},
      {"name": "CG", "type": "C5"}, {"name": "ND1", "type": "NH1"}, {"name": "CD2", "type": "CR1H"},
      {"name": "CE1", "type": "CRHH"}, {"name": "NE2", "type": "NH1"}
    ],
    "bonds": [
      ["N", "CA"], ["CA", "C"], ["C", "O"], ["C", "OXT"], ["CA", "CB"], ["CB", "CG"],
      ["CG", "ND1"], ["CG", "CD2"], ["ND1", "CE1"], ["CD2", "NE2"], ["CE1", "NE2"]
    ]
  },
  {
    "name": "ILE", "head": "N", "tail": "C",
    "atoms": [
      {"name": "N", "type": "NH1"}, {"name": "CA", "type": "CH1E"}, {"name": "C", "type": "C"},
      {"name": "O", "type": "O"}, {"name": "OXT", "type": "OC"}, {"name": "CB", "type": "CH1E"},
      {"name": "CG1", "type": "CH2E"}, {"name": "CG2", "type": "CH3E"}, {"name": "CD1", "type": "CH3E"}
    ],
    "bonds": [
      ["N", "CA"], ["CA", "C"], ["C", "O"], ["C", "OXT"], ["CA", "CB"], ["CB", "CG1"],
      ["CB", "CG2"], ["CG1", "CD1"]
    ]
  },
  {
    "name": "LEU", "head": "N", "tail": "C",
    "atoms": [
      {"name": "N", "type": "NH1"}, {"name": "CA", "type": "CH1E"}, {"name": "C", "type": "C"},
      {"name": "O", "type": "O"}, {"name": "OXT", "type": "OC"}, {"name": "CB", "type": "CH2E"},
      {"name": "CG", "type": "CH1E"}, {"name": "CD1", "type": "CH3E"}, {"name": "CD2", "type": "CH3E"}
    ],
    "bonds": [
      ["N", "CA"], ["CA", "C"], ["C", "O"], ["C", "OXT"], ["CA", "CB"], ["CB", "CG"],
      ["CG", "CD1"], ["CG", "CD2"]
    ]
  },
  {
    "name": "LYS", "head": "N", "tail": "C",
    "atoms": [
      {"name": "N", "type": "NH1"}, {"name": "CA", "type": "CH1E"}, {"name": "C", "type": "C"},
      {"name": "O", "type": "O"}, {"name": "OXT", "type": "OC"}, {"name": "CB", "type": "CH2E"},
      {"name": "CG", "type": "CH2E"}, {"name": "CD", "type": "CH2E"}, {"name": "CE", "type": "CH2E"},
      {"name": "NZ", "type": "NH3"}
    ],
    "bonds": [
      ["N", "CA"], ["CA", "C"], ["C", "O"], ["C", "OXT"], ["CA", "CB"], ["CB", "CG"],
      ["CG", "CD"], ["CD", "CE"], ["CE", "NZ"]
    ]
  },
  {
    "name": "MET", "head": "N", "tail": "C",
    "atoms": [
      {"name": "N", "type": "NH1"}, {"name": "CA", "type": "CH1E"}, {"name": "C", "type": "C"},
      {"name": "O", "type": "O"}, {"name": "OXT", "type": "OC"}, {"name": "CB", "type": "CH2E"},
      {"name": "CG", "type": "CH2E"}, {"name": "SD", "type": "SM"}, {"name": "CE", "type": "CH3E"}
    ],
    "bonds": [
      ["N", "CA"], ["CA", "C"], ["C", "O"], ["C", "OXT"], ["CA", "CB"], ["CB", "CG"],
      ["CG", "SD"], ["SD", "CE"]
    ]
  },
  {
    "name": "PHE", "head": "N", "tail": "C",
    "atoms": [
      {"name": "N", "type": "NH1"}, {"name": "CA", "type": "CH1E"}, {"name": "C", "type": "C"},
      {"name": "O", "type": "O"}, {"name": "OXT", "type": "OC"}, {"name": "CB", "type": "CH2E"},
      {"name": "CG", "type": "CF"}, {"name": "CD1", "type": "CR1E"}, {"name": "CD2", "type": "CR1E"},
      {"name": "CE1", "type": "CR1E"}, {"name": "CE2", "type": "CR1E"}, {"name": "CZ", "type": "CR1E"}
    ],
    "bonds": [
      ["N", "CA"], ["CA", "C"], ["C", "O"], ["C", "OXT"], ["CA", "CB"], ["CB", "CG"],
      ["CG", "CD1"], ["CG", "CD2"], ["CD1", "CE1"], ["CD2", "CE2"], ["CE1", "CZ"], ["CE2", "CZ"]
    ]
  },
  {
    "name": "PRO", "head": "N", "tail": "C",
    "atoms": [
      {"name": "N", "type": "N"}, {"name": "CA", "type": "CH1E"}, {"name": "C", "type": "C"},
      {"name": "O", "type": "O"}, {"name": "OXT", "type": "OC"}, {"name": "CB", "type": "CH2E"},
      {"name": "CG", "type": "CH2P"}, {"name": "CD", "type": "CH2P"}
    ],
    "bonds": [
      ["N", "CA"], ["CA", "C"], ["C", "O"], ["C", "OXT"], ["CA", "CB"], ["CB", "CG"],
      ["CG", "CD"], ["CD", "N"]
    ]
  },
  {
    "name": "SER", "head": "N", "tail": "C",
    "atoms": [
      {"name": "N", "type": "NH1"}, {"name": "CA", "type": "CH1E"}, {"name": "C", "type": "C"},
      {"name": "O", "type": "O"}, {"name": "OXT", "type": "OC"}, {"name": "CB", "type": "CH2E"},
      {"name": "OG", "type": "OH1"}
    ],
    "bonds": [
      ["N", "CA"], ["CA", "C"], ["C", "O"], ["C", "OXT"], ["CA", "CB"], ["CB", "OG"]
    ]
  },
  {
    "name": "THR", "head": "N", "tail": "C",
    "atoms": [
      {"name": "N", "type": "NH1"}, {"name": "CA", "type": "CH1E"}, {"name": "C", "type": "C"},
      {"name": "O", "type": "O"}, {"name": "OXT", "type": "OC"}, {"name": "CB", "type": "CH1E"},
      {"name": "OG1", "type": "OH1"}, {"name": "CG2", "type": "CH3E"}
    ],
    "bonds": [
      ["N", "CA"], ["CA", "C"], ["C", "O"], ["C", "OXT"], ["CA", "CB"], ["CB", "OG1"],
      ["CB", "CG2"]
    ]
  },
  {
    "name": "TRP", "head": "N", "tail": "C",
    "atoms": [
      {"name": "N", "type": "NH1"}, {"name": "CA", "type": "CH1E"}, {"name": "C", "type": "C"},
      {"name": "O", "type": "O"}, {"name": "OXT", "type": "OC"}, {"name": "CB", "type": "CH2E"},
      {"name": "CG", "type": "C5W"}, {"name": "CD1", "type": "CR1E"}, {"name": "CD2", "type": "CW"},
      {"name": "NE1", "type": "NH1"}, {"name": "CE2", "type": "CW"}, {"name": "CE3", "type": "CR1E"},
      {"name": "CZ2", "type": "CR1W"}, {"name": "CZ3", "type": "CR1E"}, {"name": "CH2", "type": "CR1W"}
    ],
    "bonds": [
      ["N", "CA"], ["CA", "C"], ["C", "O"], ["C", "OXT"], ["CA", "CB"], ["CB", "CG"],
      ["CG", "CD1"], ["CG", "CD2"], ["CD1", "NE1"], ["NE1", "CE2"], ["CD2", "CE2"], ["CD2", "CE3"],
      ["CE2", "CZ2"], ["CE3", "CZ3"], ["CZ2", "CH2"], ["CZ3", "CH2"]
    ]
  },
  {
    "name": "TYR", "head": "N", "tail": "C",
    "atoms": [
      {"name": "N", "type": "NH1"}, {"name": "CA", "type": "CH1E"}, {"name": "C", "type": "C"},
      {"name": "O", "type": "O"}, {"name": "OXT", "type": "OC"}, {"name": "CB", "type": "CH2E"},
      {"name": "CG", "type": "CY"}, {"name": "CD1", "type": "CR1E"}, {"name": "CD2", "type": "CR1E"},
      {"name": "CE1", "type": "CR1E"}, {"name": "CE2", "type": "CR1E"}, {"name": "CZ", "type": "CY2"},
      {"name": "OH", "type": "OH1"}
    ],
    "bonds": [
      ["N", "CA"], ["CA", "C"], ["C", "O"], ["C", "OXT"], ["CA", "CB"], ["CB", "CG"],
      ["CG", "CD1"], ["CG", "CD2"], ["CD1", "CE1"], ["CD2", "CE2"], ["CE1", "CZ"], ["CE2", "CZ"],
      ["CZ", "OH"]
    ]
  },
  {
    "name": "VAL", "head": "N", "tail": "C",
    "atoms": [
      {"name": "N", "type": "NH1"}, {"name": "CA", "type": "CH1E"}, {"name": "C", "type": "C"},
      {"name": "O", "type": "O"}, {"name": "OXT", "type": "OC"}, {"name": "CB", "type": "CH1E"},
      {"name": "CG1", "type": "CH3E"}, {"name": "CG2", "type": "CH3E"}
    ],
    "bonds": [
      ["N", "CA"], ["CA", "C"], ["C", "O"], ["C", "OXT"], ["CA", "CB"], ["CB", "CG1"],
      ["CB", "CG2"]
    ]
  },
  {"name": "HOH", "atoms": [{"name": "O", "type": "OW"}], "bonds": []}
]
