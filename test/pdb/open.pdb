REMARK   2 RESOLUTION.    2.00 ANGSTROMS.
SSBOND   1 CYS A    3    CYS B   40                          1555   1555
ATOM      1  CB  CYS A   3      -0.438   1.756   0.000  1.00 20.00           C
ATOM      2  SG  CYS A   3       0.000   0.000   0.000  1.00 20.00           S
ATOM      3  CB  CYS B  40       2.468   0.000   1.756  1.00 20.00           C
ATOM      4  SG ACYS B  40       2.030   0.000   0.000  0.60 20.00           S
ATOM      5  SG BCYS B  40       4.224   0.000   2.194  0.40 20.00           S
