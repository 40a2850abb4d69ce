REMARK   2 RESOLUTION.    2.00 ANGSTROMS.
SSBOND   1 CYS A    3    CYS B   40A                         1555   1555
LINK        MG    MG A 101                 O   HOH A 201
LINK        MG    MG A 101                 O   HOH A 202     1555   1555
LINK         O  BHOH A 202                MG    MG A 101     1555   1555
LINK        MG    MG A 101                 O  AHOH A 203     1555   1555
LINK        MG    MG A 101                 O   HOH A 204     1555   2555
ATOM      1  CB  CYS A   3      -0.438   1.756   0.000  1.00 20.00           C
ATOM      2  SG  CYS A   3       0.000   0.000   0.000  1.00 20.00           S
TER
ATOM      4  CB  CYS B  40A      2.468   0.000   1.756  1.00 20.00           C
ATOM      5  SG  CYS B  40A      2.030   0.000   0.000  1.00 20.00           S
TER
HETATM    7 MG    MG A 101      20.000   0.000   0.000  1.00 20.00          MG
HETATM    8  O   HOH A 201      22.100   0.000   0.000  1.00 20.00           O
HETATM    9  O  AHOH A 202      17.900   0.000   0.000  0.50 20.00           O
HETATM   10  O  BHOH A 202      17.850   0.000   0.000  0.50 20.00           O
HETATM   11  O  AHOH A 203      20.000   2.100   0.000  0.50 20.00           O
HETATM   12  O  BHOH A 203      20.000   6.000   0.000  0.50 20.00           O
HETATM   13  O   HOH A 204      50.000   0.000   0.000  1.00 20.00           O
