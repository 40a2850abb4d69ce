REMARK   2 RESOLUTION.    2.00 ANGSTROMS.
ATOM      1  N   ALA A   1       0.000   0.000   0.000  1.00 20.00           N
ATOM      2  CA  ALA A   1       1.458   0.000   0.000  1.00 20.00           C
ATOM      3  C   ALA A   1       2.009   1.422   0.000  1.00 20.00           C
ATOM      4  O   ALA A   1       2.970   1.725   0.708  1.00 20.00           O
ATOM      5  CB  ALA A   1       1.988  -0.766  -1.202  1.00 20.00           C
ATOM      6  N  AALA A   2       1.395   2.289  -0.798  0.50 20.00           N
ATOM      7  CA AALA A   2       1.823   3.680  -0.891  0.50 20.00           C
ATOM      8  C  AALA A   2       1.663   4.397   0.445  0.50 20.00           C
ATOM      9  O  AALA A   2       2.533   5.164   0.857  0.50 20.00           O
ATOM     10  CB AALA A   2       1.037   4.405  -1.972  0.50 20.00           C
ATOM     11  N  BGLY A   2       1.395   2.289  -0.798  0.50 20.00           N
ATOM     12  CA BGLY A   2       1.823   3.680  -0.891  0.50 20.00           C
ATOM     13  C  BGLY A   2       1.663   4.397   0.445  0.50 20.00           C
ATOM     14  O  BGLY A   2       2.533   5.164   0.857  0.50 20.00           O
ATOM     15  N   ALA A   3       0.544   4.143   1.116  1.00 20.00           N
ATOM     16  CA  ALA A   3       0.268   4.764   2.406  1.00 20.00           C
ATOM     17  C   ALA A   3       1.298   4.348   3.451  1.00 20.00           C
ATOM     18  O   ALA A   3       1.762   5.171   4.240  1.00 20.00           O
ATOM     19  CB AALA A   3      -1.132   4.401   2.880  0.50 20.00           C
ATOM     20  CB BALA A   3      -1.272   4.365   2.927  0.50 20.00           C
