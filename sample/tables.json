{
  "atom_types": [
    {"name": "NH1", "radius": 1.55, "is_donor": true},
    {"name": "CH1E", "radius": 1.7},
    {"name": "CH3E", "radius": 1.7},
    {"name": "C", "radius": 1.65},
    {"name": "O", "radius": 1.4, "is_acceptor": true},
    {"name": "OW", "radius": 1.4, "is_donor": true, "is_acceptor": true}
  ],
  "lengths": [
    {"types": ["NH1", "CH1E"], "ideal": 1.458, "sigma": 0.019},
    {"types": ["CH1E", "C"], "ideal": 1.525, "sigma": 0.021},
    {"types": ["CH1E", "CH3E"], "ideal": 1.521, "sigma": 0.033},
    {"types": ["C", "O"], "ideal": 1.231, "sigma": 0.020},
    {"types": ["C", "NH1"], "ideal": 1.329, "sigma": 0.014}
  ],
  "angles": [
    {"types": ["C", "NH1", "CH1E"], "ideal": 121.7, "sigma": 1.8},
    {"types": ["NH1", "CH1E", "C"], "ideal": 111.2, "sigma": 2.8},
    {"types": ["NH1", "CH1E", "CH3E"], "ideal": 110.4, "sigma": 1.5},
    {"types": ["C", "CH1E", "CH3E"], "ideal": 110.5, "sigma": 1.5},
    {"types": ["CH1E", "C", "O"], "ideal": 120.8, "sigma": 1.7},
    {"types": ["CH1E", "C", "NH1"], "ideal": 116.2, "sigma": 2.0},
    {"types": ["O", "C", "NH1"], "ideal": 123.0, "sigma": 1.6}
  ]
}
