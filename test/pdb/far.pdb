REMARK   2 RESOLUTION.    2.00 ANGSTROMS.
ATOM      1  C   ALA A   1       0.000   0.000-999.000  1.00 20.00           C
ATOM      2  O   ALA A   1       0.000   0.000-1000.319  1.00 20.00           O
