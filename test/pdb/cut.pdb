REMARK   2 RESOLUTION.    2.00 ANGSTROMS.
ATOM      1  N   ALA A   1       0.000   0.000   0.000  1.00 20.00           N
ATOM      2  CA  ALA A   1       1.458   0.000   0.000  1.00 20.00           C
ATOM      3  C   ALA A   1       2.009   1.422   0.000  1.00 20.00           C
ATOM      4  O   ALA A   1       2.970   1.725   0.708  1.00 20.00           O
ATOM      5  CB  ALA A   1       1.988  -0.766  -1.2
