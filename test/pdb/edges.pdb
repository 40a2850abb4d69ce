ATOM      1  C   ALA A   1       0.000   0.000   0.000  1.00 20.00           C
ATOM      2  C   ALA B   1       0.000  20.000   0.000  1.00 20.00           C
ATOM      3  N   ALA A   5       2.500   0.000   0.000  1.00 20.00           N
ATOM      4  N   ALA B   5       2.501  20.000   0.000  1.00 20.00           N
ATOM      5  C   ALA C   1       0.000  40.000   0.000  1.00 20.00           C
ATOM      6  N   ALA C   2       9.000  40.000   0.000  1.00 20.00           N
