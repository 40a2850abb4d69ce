{
  "name": "helix",
  "resolution": 1.8,
  "atoms": [
    {"serial": 1, "residue": {"chain": "A", "number": 1, "name": "ALA"}, "name": "N", "type": "NH1", "position": [0.0, 0.0, 0.0]},
    {"serial": 2, "residue": {"chain": "A", "number": 1, "name": "ALA"}, "name": "CA", "type": "CH1E", "position": [1.458, 0.0, 0.0]},
    {"serial": 3, "residue": {"chain": "A", "number": 1, "name": "ALA"}, "name": "C", "type": "C", "position": [2.009, 1.422, 0.0]},
    {"serial": 4, "residue": {"chain": "A", "number": 1, "name": "ALA"}, "name": "O", "type": "O", "position": [2.97, 1.725, 0.708]},
    {"serial": 5, "residue": {"chain": "A", "number": 1, "name": "ALA"}, "name": "CB", "type": "CH3E", "position": [1.988, -0.766, -1.202]},
    {"serial": 6, "residue": {"chain": "A", "number": 2, "name": "ALA"}, "name": "N", "type": "NH1", "position": [1.395, 2.289, -0.798]},
    {"serial": 7, "residue": {"chain": "A", "number": 2, "name": "ALA"}, "name": "CA", "type": "CH1E", "position": [1.823, 3.68, -0.891]},
    {"serial": 8, "residue": {"chain": "A", "number": 2, "name": "ALA"}, "name": "C", "type": "C", "position": [1.663, 4.397, 0.445]},
    {"serial": 9, "residue": {"chain": "A", "number": 2, "name": "ALA"}, "name": "O", "type": "O", "position": [2.533, 5.164, 0.857]},
    {"serial": 10, "residue": {"chain": "A", "number": 2, "name": "ALA"}, "name": "CB", "type": "CH3E", "position": [1.037, 4.405, -1.972]},
    {"serial": 11, "residue": {"chain": "A", "number": 3, "name": "ALA"}, "name": "N", "type": "NH1", "position": [0.544, 4.143, 1.116]},
    {"serial": 12, "residue": {"chain": "A", "number": 3, "name": "ALA"}, "name": "CA", "type": "CH1E", "position": [0.268, 4.764, 2.406]},
    {"serial": 13, "residue": {"chain": "A", "number": 3, "name": "ALA"}, "name": "C", "type": "C", "position": [1.298, 4.348, 3.451]},
    {"serial": 14, "residue": {"chain": "A", "number": 3, "name": "ALA"}, "name": "O", "type": "O", "position": [1.762, 5.171, 4.24]},
    {"serial": 15, "residue": {"chain": "A", "number": 3, "name": "ALA"}, "name": "CB", "type": "CH3E", "position": [-1.132, 4.401, 2.88]},
    {"serial": 16, "residue": {"chain": "A", "number": 4, "name": "ALA"}, "name": "N", "type": "NH1", "position": [1.651, 3.067, 3.449]},
    {"serial": 17, "residue": {"chain": "A", "number": 4, "name": "ALA"}, "name": "CA", "type": "CH1E", "position": [2.627, 2.54, 4.396]},
    {"serial": 18, "residue": {"chain": "A", "number": 4, "name": "ALA"}, "name": "C", "type": "C", "position": [3.994, 3.186, 4.196]},
    {"serial": 19, "residue": {"chain": "A", "number": 4, "name": "ALA"}, "name": "O", "type": "O", "position": [4.677, 3.528, 5.162]},
    {"serial": 20, "residue": {"chain": "A", "number": 4, "name": "ALA"}, "name": "CB", "type": "CH3E", "position": [2.738, 1.029, 4.257]},
    {"serial": 21, "residue": {"chain": "A", "number": 5, "name": "ALA"}, "name": "N", "type": "NH1", "position": [4.387, 3.351, 2.938]},
    {"serial": 22, "residue": {"chain": "A", "number": 5, "name": "ALA"}, "name": "CA", "type": "CH1E", "position": [5.672, 3.957, 2.609]},
    {"serial": 23, "residue": {"chain": "A", "number": 5, "name": "ALA"}, "name": "C", "type": "C", "position": [5.741, 5.401, 3.094]},
    {"serial": 24, "residue": {"chain": "A", "number": 5, "name": "ALA"}, "name": "O", "type": "O", "position": [6.761, 5.839, 3.627]},
    {"serial": 25, "residue": {"chain": "A", "number": 5, "name": "ALA"}, "name": "CB", "type": "CH3E", "position": [5.919, 3.896, 1.11]},
    {"serial": 26, "residue": {"chain": "A", "number": 6, "name": "ALA"}, "name": "N", "type": "NH1", "position": [4.65, 6.136, 2.905]},
    {"serial": 27, "residue": {"chain": "A", "number": 6, "name": "ALA"}, "name": "CA", "type": "CH1E", "position": [4.585, 7.531, 3.323]},
    {"serial": 28, "residue": {"chain": "A", "number": 6, "name": "ALA"}, "name": "C", "type": "C", "position": [4.728, 7.662, 4.835]},
    {"serial": 29, "residue": {"chain": "A", "number": 6, "name": "ALA"}, "name": "O", "type": "O", "position": [5.422, 8.55, 5.329]},
    {"serial": 30, "residue": {"chain": "A", "number": 6, "name": "ALA"}, "name": "CB", "type": "CH3E", "position": [3.279, 8.161, 2.865]},
    {"serial": 31, "residue": {"chain": "A", "number": 7, "name": "ALA"}, "name": "N", "type": "NH1", "position": [4.066, 6.771, 5.566]},
    {"serial": 32, "residue": {"chain": "A", "number": 7, "name": "ALA"}, "name": "CA", "type": "CH1E", "position": [4.117, 6.785, 7.023]},
    {"serial": 33, "residue": {"chain": "A", "number": 7, "name": "ALA"}, "name": "C", "type": "C", "position": [5.534, 6.532, 7.527]},
    {"serial": 34, "residue": {"chain": "A", "number": 7, "name": "ALA"}, "name": "O", "type": "O", "position": [5.994, 7.182, 8.466]},
    {"serial": 35, "residue": {"chain": "A", "number": 7, "name": "ALA"}, "name": "CB", "type": "CH3E", "position": [3.165, 5.747, 7.597]},
    {"serial": 36, "residue": {"chain": "A", "number": 8, "name": "ALA"}, "name": "N", "type": "NH1", "position": [6.22, 5.584, 6.898]},
    {"serial": 37, "residue": {"chain": "A", "number": 8, "name": "ALA"}, "name": "CA", "type": "CH1E", "position": [7.585, 5.244, 7.281]},
    {"serial": 38, "residue": {"chain": "A", "number": 8, "name": "ALA"}, "name": "C", "type": "C", "position": [8.527, 6.426, 7.075]},
    {"serial": 39, "residue": {"chain": "A", "number": 8, "name": "ALA"}, "name": "O", "type": "O", "position": [9.386, 6.701, 7.913]},
    {"serial": 40, "residue": {"chain": "A", "number": 8, "name": "ALA"}, "name": "CB", "type": "CH3E", "position": [8.075, 4.042, 6.487]},
    {"serial": 41, "residue": {"chain": "A", "number": 9, "name": "ALA"}, "name": "N", "type": "NH1", "position": [8.359, 7.122, 5.956]},
    {"serial": 42, "residue": {"chain": "A", "number": 9, "name": "ALA"}, "name": "CA", "type": "CH1E", "position": [9.193, 8.275, 5.638]},
    {"serial": 43, "residue": {"chain": "A", "number": 9, "name": "ALA"}, "name": "C", "type": "C", "position": [9.01, 9.388, 6.665]},
    {"serial": 44, "residue": {"chain": "A", "number": 9, "name": "ALA"}, "name": "O", "type": "O", "position": [9.977, 10.019, 7.089]},
    {"serial": 45, "residue": {"chain": "A", "number": 9, "name": "ALA"}, "name": "CB", "type": "CH3E", "position": [8.872, 8.793, 4.244]},
    {"serial": 46, "residue": {"chain": "A", "number": 10, "name": "ALA"}, "name": "N", "type": "NH1", "position": [7.763, 9.622, 7.061]},
    {"serial": 47, "residue": {"chain": "A", "number": 10, "name": "ALA"}, "name": "CA", "type": "CH1E", "position": [7.451, 10.658, 8.038]},
    {"serial": 48, "residue": {"chain": "A", "number": 10, "name": "ALA"}, "name": "C", "type": "C", "position": [8.098, 10.357, 9.386]},
    {"serial": 49, "residue": {"chain": "A", "number": 10, "name": "ALA"}, "name": "O", "type": "O", "position": [8.633, 11.251, 10.041]},
    {"serial": 50, "residue": {"chain": "A", "number": 10, "name": "ALA"}, "name": "CB", "type": "CH3E", "position": [5.945, 10.796, 8.201]}
  ],
  "bonds": [
    [1, 2], [2, 3], [3, 4], [2, 5],
    [3, 6], [6, 7], [7, 8], [8, 9], [7, 10],
    [8, 11], [11, 12], [12, 13], [13, 14], [12, 15],
    [13, 16], [16, 17], [17, 18], [18, 19], [17, 20],
    [18, 21], [21, 22], [22, 23], [23, 24], [22, 25],
    [23, 26], [26, 27], [27, 28], [28, 29], [27, 30],
    [28, 31], [31, 32], [32, 33], [33, 34], [32, 35],
    [33, 36], [36, 37], [37, 38], [38, 39], [37, 40],
    [38, 41], [41, 42], [42, 43], [43, 44], [42, 45],
    [43, 46], [46, 47], [47, 48], [48, 49], [47, 50]
  ]
}
