REMARK   2 RESOLUTION.    2.00 ANGSTROMS.
ATOM      1  N   ALA A   1       0.000   0.000   0.000  1.00 20.00           N
ATOM      2  CA  ALA A   1       1.458   0.000   0.000  1.00 20.00           C
ATOM      3  C   ALA A   1       2.009   1.422   0.000  1.00 20.00           C
ATOM      4  O   ALA A   1       2.970   1.725   0.708  1.00 20.00           O
ATOM      5  CB  ALA A   1       1.988  -0.766  -1.202  1.00 20.00           C
ATOM      6  OXT ALA A   1       1.400   2.300  -0.700  1.00 20.00           O
TER
HETATM    8  S   SO4 A 301      20.000   0.000   0.000  1.00 20.00           S
HETATM    9  O1  SO4 A 301      21.470   0.000   0.000  1.00 20.00           O
