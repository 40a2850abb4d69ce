REMARK   2 RESOLUTION.    1.80 ANGSTROMS.
ATOM      1  N   ALA A  -1       0.000   0.000   0.000  1.00 20.00           N
ATOM      2  CA  ALA A  -1       1.458   0.000   0.000  1.00 20.00           C
ATOM      3  C   ALA A  -1       2.009   1.422   0.000  1.00 20.00           C
ATOM      4  O   ALA A  -1       2.970   1.725   0.708  1.00 20.00           O
ATOM      5  CB  ALA A  -1       1.988  -0.766  -1.202  1.00 20.00           C
ATOM      6  N   ALA A   1       1.395   2.289  -0.798  1.00 20.00           N
ATOM      7  CA  ALA A   1       1.823   3.680  -0.891  1.00 20.00           C
ATOM      8  C   ALA A   1       1.663   4.397   0.445  1.00 20.00           C
ATOM      9  O   ALA A   1       2.533   5.164   0.857  1.00 20.00           O
ATOM     10  CB  ALA A   1       1.037   4.405  -1.972  1.00 20.00           C
ATOM     11  N   ALA A   1A      0.544   4.143   1.116  1.00 20.00           N
ATOM     12  CA  ALA A   1A      0.268   4.764   2.406  1.00 20.00           C
ATOM     13  C   ALA A   1A      1.298   4.348   3.451  1.00 20.00           C
ATOM     14  O   ALA A   1A      1.762   5.171   4.240  1.00 20.00           O
ATOM     15  CB  ALA A   1A     -1.132   4.401   2.880  1.00 20.00           C
ATOM     16  N   ALA A   2       1.651   3.067   3.449  1.00 20.00           N
ATOM     17  CA  ALA A   2       2.627   2.540   4.396  1.00 20.00           C
ATOM     18  C   ALA A   2       3.994   3.186   4.196  1.00 20.00           C
ATOM     19  O   ALA A   2       4.677   3.528   5.162  1.00 20.00           O
ATOM     20  CB  ALA A   2       2.738   1.029   4.257  1.00 20.00           C
ATOM     21  N   ALA A   5       4.066   6.771   5.566  1.00 20.00           N
ATOM     22  CA  ALA A   5       4.117   6.785   7.023  1.00 20.00           C
ATOM     23  C   ALA A   5       5.534   6.532   7.527  1.00 20.00           C
ATOM     24  O   ALA A   5       5.994   7.182   8.466  1.00 20.00           O
ATOM     25  CB  ALA A   5       3.165   5.747   7.597  1.00 20.00           C
ATOM     26  N   ALA A   6       6.220   5.584   6.898  1.00 20.00           N
ATOM     27  CA  ALA A   6       7.585   5.244   7.281  1.00 20.00           C
ATOM     28  C   ALA A   6       8.527   6.426   7.075  1.00 20.00           C
ATOM     29  O   ALA A   6       9.386   6.701   7.913  1.00 20.00           O
ATOM     30  CB  ALA A   6       8.075   4.042   6.487  1.00 20.00           C
TER
ATOM     32  N   ALA A   7      40.000   0.000   0.000  1.00 20.00           N
ATOM     33  CA  ALA A   7      41.458   0.000   0.000  1.00 20.00           C
ATOM     34  C   ALA A   7      42.009   1.422   0.000  1.00 20.00           C
ATOM     35  O   ALA A   7      42.970   1.725   0.708  1.00 20.00           O
ATOM     36  CB  ALA A   7      41.988  -0.766  -1.202  1.00 20.00           C
