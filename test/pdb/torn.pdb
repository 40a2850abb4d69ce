REMARK   2 RESOLUTION.    1.80 ANGSTROMS.
ATOMIC COORDINATES FOLLOW
CRYST1   40.000   40.000   40.000  90.00  90.00  90.00 P 1           1LINK         O   HOH W   1                 O   ALA A   1     1555   1555
ATOM      1  C   ALA A   1       0.000   0.000   0.000  1.00 20.00           C
ATOM      2  O   ALA A   1       0.000   1.231   0.000  1.00 20.00           O
TER
ATOM      3  N   ALA A   2      30.000   0.000   0.000  1.00 20.00           N
END
HETATM    4  O   HOH W   1       0.000  20.000   0.000  1.00 20.00           O
