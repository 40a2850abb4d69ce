REMARK   2 RESOLUTION.    1.80 ANGSTROMS.
HETATM    1  O   HOH W   1    -10000.00010000000.000   1.319  1.00 20.00           O
