REMARK   2 RESOLUTION.    1.80 ANGSTROMS.
MODEL        1
HETATM    1  O   HOH W   1       0.000   0.000   0.000  1.00 20.00           O
ENDMDL
MODEL        2
HETATM    1  O   HOH W   2       9.000   0.000   0.000  1.00 20.00           O
ENDMDL
END
