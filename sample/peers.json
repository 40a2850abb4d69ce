[
  {"name": "p1", "resolution": 1.1, "scores": {"bonds": 0, "angles": 0.8, "clashes": 1.25}},
  {"name": "p2", "resolution": 1.55, "scores": {"bonds": 0, "angles": 0, "clashes": 2.4}},
  {"name": "p3", "resolution": 1.7, "scores": {"bonds": 1.5, "angles": 3.1, "clashes": 4.75}},
  {"name": "p4", "resolution": 1.8, "scores": {"bonds": 24, "angles": 18.6, "clashes": 21}},
  {"name": "p5", "resolution": 1.9, "scores": {"bonds": 0.7, "angles": 2.2, "clashes": 8.3}},
  {"name": "p6", "resolution": 2.05, "scores": {"bonds": 6.2, "angles": 31, "clashes": 26.5}},
  {"name": "p7", "resolution": 2.6, "scores": {"bonds": 3.3, "angles": 9, "clashes": 17.1}},
  {"name": "p8", "resolution": 3.2, "scores": {"bonds": 12, "angles": 25.4, "clashes": 38}}
]
