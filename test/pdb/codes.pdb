REMARK   2 RESOLUTION.    2.00 ANGSTROMS.
LINK        MG    MG A 101                 O   HOH A 201  1555 1555 2.10
HETATM    1 MG    MG A 101       0.000   0.000   0.000  1.00 20.00          MG
HETATM    2  O   HOH A 201       5.000   0.000   0.000  1.00 20.00           O
