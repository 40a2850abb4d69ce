{
  "atom_types": [
    {"name": "CH2E", "radius": 1.7},
    {"name": "S", "radius": 1.8},
    {"name": "MG", "radius": 1.2},
    {"name": "OW", "radius": 1.4, "is_donor": true, "is_acceptor": true}
  ],
  "lengths": [
    {"types": ["CH2E", "S"], "ideal": 1.81, "sigma": 0.03},
    {"types": ["S", "S"], "ideal": 2.03, "sigma": 0.02},
    {"types": ["MG", "OW"], "ideal": 2.1, "sigma": 0.05}
  ],
  "angles": [
    {"types": ["CH2E", "S", "S"], "ideal": 104, "sigma": 2},
    {"types": ["OW", "MG", "OW"], "ideal": 90, "sigma": 5, "also": [{"ideal": 180, "sigma": 6}]}
  ]
}
