HEADER    DE NOVO PROTEIN
REMARK   2
REMARK   2 RESOLUTION.    1.80 ANGSTROMS.
CRYST1   40.000   40.000   40.000  90.00  90.00  90.00 P 1           1
ATOM      1  N   ALA A   1       0.000   0.000   0.000  1.00 20.00           N
ATOM      2  CA  ALA A   1       1.458   0.000   0.000  1.00 20.00           C
ATOM      3  C   ALA A   1       2.009   1.422   0.000  1.00 20.00           C
ATOM      4  O   ALA A   1       2.970   1.725   0.708  1.00 20.00           O
ATOM      5  CB  ALA A   1       1.988  -0.766  -1.202  1.00 20.00           C
ATOM      6  N   ALA A   2       1.395   2.289  -0.798  1.00 20.00           N
ATOM      7  CA  ALA A   2       1.823   3.680  -0.891  1.00 20.00           C
ATOM      8  C   ALA A   2       1.663   4.397   0.445  1.00 20.00           C
ATOM      9  O   ALA A   2       2.533   5.164   0.857  1.00 20.00           O
ATOM     10  CB  ALA A   2       1.102   4.687  -2.013  1.00 20.00           C
ATOM     11  N   ALA A   3       0.544   4.143   1.116  1.00 20.00           N
ATOM     12  CA  ALA A   3       0.268   4.764   2.406  1.00 20.00           C
ATOM     13  C   ALA A   3       1.298   4.348   3.451  1.00 20.00           C
ATOM     14  O   ALA A   3       1.762   5.171   4.240  1.00 20.00           O
ATOM     15  CB  ALA A   3      -1.132   4.401   2.880  1.00 20.00           C
ATOM     16  N   ALA A   4       1.651   3.067   3.449  1.00 20.00           N
ATOM     17  CA  ALA A   4       2.627   2.540   4.396  1.00 20.00           C
ATOM     18  C   ALA A   4       3.994   3.186   4.196  1.00 20.00           C
ATOM     19  O   ALA A   4       4.677   3.528   5.162  1.00 20.00           O
ATOM     20  CB  ALA A   4       2.738   1.029   4.257  1.00 20.00           C
ATOM     21  N   ALA A   5       4.387   3.351   2.938  1.00 20.00           N
ATOM     22  CA  ALA A   5       5.672   3.957   2.609  1.00 20.00           C
ATOM     23  C   ALA A   5       5.741   5.401   3.094  1.00 20.00           C
ATOM     24  O   ALA A   5       6.761   5.839   3.627  1.00 20.00           O
ATOM     25  CB  ALA A   5       5.919   3.896   1.110  1.00 20.00           C
ATOM     26  N   ALA A   6       4.650   6.136   2.905  1.00 20.00           N
ATOM     27  CA  ALA A   6       4.585   7.531   3.323  1.00 20.00           C
ATOM     28  C   ALA A   6       4.728   7.662   4.835  1.00 20.00           C
ATOM     29  O   ALA A   6       5.422   8.550   5.329  1.00 20.00           O
ATOM     30  CB  ALA A   6       3.279   8.161   2.865  1.00 20.00           C
ATOM     31  N   ALA A   7       4.066   6.771   5.566  1.00 20.00           N
ATOM     32  CA  ALA A   7       4.117   6.785   7.023  1.00 20.00           C
ATOM     33  C   ALA A   7       5.534   6.532   7.527  1.00 20.00           C
ATOM     34  O   ALA A   7       5.994   7.182   8.466  1.00 20.00           O
ATOM     35  CB  ALA A   7       3.165   5.747   7.597  1.00 20.00           C
ATOM     36  N   ALA A   8       6.220   5.584   6.898  1.00 20.00           N
ATOM     37  CA  ALA A   8       7.585   5.244   7.281  1.00 20.00           C
ATOM     38  C   ALA A   8       8.527   6.426   7.075  1.00 20.00           C
ATOM     39  O   ALA A   8       9.386   6.701   7.913  1.00 20.00           O
ATOM     40  CB  ALA A   8       8.075   4.042   6.487  1.00 20.00           C
ATOM     41  N   ALA A   9       8.359   7.122   5.956  1.00 20.00           N
ATOM     42  CA  ALA A   9       9.193   8.275   5.638  1.00 20.00           C
ATOM     43  C   ALA A   9       9.010   9.388   6.665  1.00 20.00           C
ATOM     44  O   ALA A   9       9.977  10.019   7.089  1.00 20.00           O
ATOM     45  CB  ALA A   9       8.872   8.793   4.244  1.00 20.00           C
ATOM     46  N   ALA A  10       7.763   9.622   7.061  1.00 20.00           N
ATOM     47  CA  ALA A  10       7.451  10.658   8.038  1.00 20.00           C
ATOM     48  C   ALA A  10       8.098  10.357   9.386  1.00 20.00           C
ATOM     49  O   ALA A  10       8.633  11.251  10.041  1.00 20.00           O
ATOM     50  CB  ALA A  10       5.945  10.796   8.201  1.00 20.00           C
TER      51      ALA A  10
HETATM   52  O   HOH W   1       8.751   2.383   5.391  1.00 20.00           O
END
