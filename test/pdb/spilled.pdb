REMARK   2 RESOLUTION.    1.80 ANGSTROMS.
ATOM      1  C   ALA A   1       0.000   0.000   0.000  1.00 20.00           C
ATOMA000007  O   ALA A   1       0.000   1.231   0.000  1.00 20.00           O
