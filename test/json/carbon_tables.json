{
  "atom_types": [{"name": "C", "radius": 1.7}],
  "lengths": [{"types": ["C", "C"], "ideal": 1.5, "sigma": 0.02}],
  "angles": [{"types": ["C", "C", "C"], "ideal": 90, "sigma": 2}]
}
