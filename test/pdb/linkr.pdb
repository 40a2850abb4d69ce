REMARK   2 RESOLUTION.    2.00 ANGSTROMS.
LINKR       MG    MG A 101                 O   HOH A 201                MG-O
﻿LINK        MG    MG A 101                 O   HOH A 202     1555   1555  2.10
LINKR       MG    MG A 101                 O   HOH A 203     1555  12565MG-O
LINKR            CYS A   3                     CYS A   9                gap
HETATM    1 MG    MG A 101       0.000   0.000   0.000  1.00 20.00          MG
HETATM    2  O   HOH A 201       5.000   0.000   0.000  1.00 20.00           O
HETATM    3  O   HOH A 202       0.000   2.100   0.000  1.00 20.00           O
HETATM    4  O   HOH A 203      30.000   0.000   0.000  1.00 20.00           O
