REMARK   2 RESOLUTION.    3.00 ANGSTROMS.
MODEL        1
ATOM      7  N   ALA A 999    -200.000-200.000-200.000  1.00 20.00           N
ATOM      7  CA  ALA A 999    -198.542-200.000-200.000  1.00 20.00           C
ATOM      7  C   ALA A 999    -197.991-198.578-200.000  1.00 20.00           C
ATOM      7  O   ALA A 999    -197.030-198.275-199.292  1.00 20.00           O
ATOM      7  N   ALA A1000    -198.605-197.711-200.798  1.00 20.00           N
ATOM      7  CA  ALA A1000    -198.177-196.320-200.891  1.00 20.00           C
ATOM      7  C   ALA A1000    -198.337-195.603-199.555  1.00 20.00           C
ATOM      7  O   ALA A1000    -197.467-194.836-199.143  1.00 20.00           O
ATOM      7  CB  ALA A1000    -198.963-195.595-201.972  1.00 20.00           C
ATOM      7  N   ALA A1001    -199.456-195.857-198.884  1.00 20.00           N
ATOM      7  CA  ALA A1001    -199.732-195.236-197.594  1.00 20.00           C
ATOM      7  C   ALA A1001    -198.702-195.652-196.549  1.00 20.00           C
ATOM      7  O   ALA A1001    -198.238-194.829-195.760  1.00 20.00           O
ATOM      7  CB  ALA A1001    -291.132-195.599-197.120  1.00 20.00           C
ENDMDL
