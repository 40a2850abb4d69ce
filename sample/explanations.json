[
  {"residue": "A/ALA2", "text": "Strained by the ligand. The density is clear."},
  {"residue": "W/HOH1", "text": "Half occupied."}
]
