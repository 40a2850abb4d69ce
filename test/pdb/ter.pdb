TITLE     EVERY ATOM AND HETATM OF THREE SHORT PEPTIDES, WHICH SHARE ONE CHAIN
REMARK   2 RESOLUTION.    2.00 ANGSTROMS.
REMARK 999 HETATM    1  O   HOH W   1       0.000   0.000   0.500  1.00 20.00           O
ATOM 100001  C   ALA A   1       0.000   0.000   0.000  1.00 20.00           C
TER  100002      ALA A   1
ATOM 100003  N   ALA A   2      20.000   0.000   0.000  1.00 20.00           N
TER 3
ATOM 100005  C   ALA A  50      40.000   0.000-999.999100.00 20.00           C
TERMINAL
ATOM 100006  N   ALA A  51      41.329   0.000-999.999  1.00 20.00           N
END
