REMARK   2 RESOLUTION.    2.00 ANGSTROMS.
SSBOND   1 CYS A    3    CYS B   40                          1555   1555
SSBOND   2 CYS C    3    CYS D   40                          1555   1555
LINK         SG  CYS E   3                 SG  CYS F  40     1555   1555
ATOM      1  SG  CYS A   3       0.000   0.000   0.000  1.00 20.00           S
ATOM      2  SG ACYS B  40       2.500   0.000   0.000  0.50 20.00           S
ATOM      3  SG BCYS B  40       0.000   0.000   2.501  0.50 20.00           S
ATOM      4  SG  CYS C   3       0.000  20.000   0.000  1.00 20.00           S
ATOM      5  SG ACYS D  40       2.501  20.000   0.000  0.50 20.00           S
ATOM      6  SG BCYS D  40       0.000  20.000   5.000  0.50 20.00           S
ATOM      7  SG  CYS E   3       0.000  40.000   0.000  1.00 20.00           S
ATOM      8  SG ACYS F  40       2.030  40.000   0.000  0.50 20.00           S
ATOM      9  SG BCYS F  40       0.000  40.000   6.000  0.50 20.00           S
