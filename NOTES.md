# Notes

## Open questions about the spec

1. Should an SSBOND, a link or a TER that doesn't start its line be refused, as an atom is? Today
   one is ignored with no warning if the line before lacks its line break or ends in a CR alone, and
   it may be if it's indented. Rule 14 is taken to cover those that start their lines.

## Rules that must always hold

1. Each overlapping pair of atoms is counted exactly once.
2. Bonded atoms never count as a clash.
3. Moving the whole model never changes its verdict.
4. No peer ranking is given when there are fewer comparable models than the supplied minimum.
5. A model with a distorted bond, a distorted angle or a clash is never released unexplained, and
   one with a severe finding is never released at all, even if it's explained.
6. Every finding is in exactly one trouble spot, and the most important spot comes first.
7. An angle is a finding exactly when it's at least `flag_at` sigmas from every one of its ideals.
8. The order of the tables' rows, and of a row's ideals, never changes a report.
9. Outside a remark, every atom in a PDB file is judged exactly once, or the file is refused.
10. Two atoms of a PDB file are bonded exactly when a template, the chain, an SSBOND or a LINK says
    so, by the rules in README.md.
11. But for its gaps, a PDB file's report is that of the same model in JSON.
12. Explanations never hide a finding, or change a count, a score, a rank or the order of the spots.
13. A model with an unanswered spot never gets the verdict `release`.
14. An SSBOND or a link that isn't skipped gets at least one bond checked, or the file is refused.
15. Shifting a PDB file's atoms, written to three places, keeps its report or gets it refused.

## Other rules that a user would notice

- If the tables have no row for an atom type, a bond or an angle of the model, there's no verdict,
  and the error names the row. Nothing is left unchecked.
- A table's row holds in both directions. It may be repeated, but rows that disagree are refused.
  Two rows for an angle agree if they have the same ideals with the same sigmas, in any order.
- An angle's row may have further ideals in `also`, with the same ranges as its own. An empty list
  is the same as none, and a length's row can't have one.
- A row that gives one ideal twice is refused, whatever its sigmas and even if the model doesn't use
  it. The error points to the row, and has the word "twice".
- An angle is judged against the ideal that it's the fewest sigmas from, to the three places that a
  report prints. A tie goes to the smaller ideal. It's one angle checked and one finding at most,
  whose deviation from that ideal decides its severity and weight.
- A JSON model's list of bonds is taken on trust, as are templates, so a bond that's missing from
  either is no finding. A mirror image has the same lengths and angles, and gets the same report.
- A bond that's listed twice is one bond. A bond from an atom to itself, to an unknown atom or
  between different alternates is refused. So are a repeated serial number and a model with no
  atoms.
- An alternate is named by ASCII letters or digits, and case matters. An atom with none has `""`, or
  leaves the field out. A space, `.` or `?` is refused, as is any other name.
- `bonded_within` says how many bonds apart two atoms still count as bonded, from 1 to 4. One
  conformation with a whole chain is enough to exempt them from clashing, even if they're also in
  another, where it's broken.
- Coordinates are rounded to nine places, and have to be within 100,000 Å of 0, so that the
  arithmetic is exact. Scores may have two places and other numbers three. More are refused.
- Lengths are measured to 0.001 Å and angles to 0.001°. An angle with an arm of no length is 0°.
  Squared distances are rounded to six places first, so that turns keep them. If coordinates have
  more than three places, that can put a nearly straight angle off by about 0.1°.
- A model that's turned and then rounded is another model, since rounding to three places moves
  atoms against each other by up to 0.002 Å. A model of three places keeps its report if it's turned
  and written with nine or more, unless it has a bond or a radius of over 30 Å. One that starts with
  more places may not, however it's written.
- Scores are rounded up to two places, and percentiles down to a whole number.
- A peer with the model's own name is an earlier version of it, and isn't comparable. If it's
  within the resolution window, the report says that it was left out, straight after the line about
  the ranking. Two peers with one name are refused.
- A model that can't be ranked isn't held back for that. It's judged by the other criteria.
- Any trouble spot calls for an explanation, and a model is released once each has one. A severe
  finding, a score that's over its limit or a rank that's too low calls for a revision, whatever is
  explained.
- An explanation's residue is compared with the printed one as it stands, so case and spaces matter,
  and a control character in a name has to be written as the U+FFFD that replaces it.
- One explanation answers both of two spots whose residues are printed alike, and is printed under
  each.
- An explanation that's given twice is printed twice, whether it's used or not.
- An explanation's residue or text is blank if it has only white space, which includes tabs, line
  breaks and Unicode's other spaces, even those of no width.
- A tie with a peer goes to the model, so a score of 0 is always in first place.
- Spots of equal importance are in the order of their first findings: bonds, angles and then
  clashes, each in the order of the model's atoms, where an angle goes by its vertex first. In a
  spot, the most important finding comes first, and ties are in that same order.
- Residues are the same only if their chain, number, insertion code and name all are. So
  alternates with different residue names are two residues, and their findings can be in two spots.
- A spot lists its residues in the order of the atoms that its findings name.
- A residue's number is printed in parentheses, as in `A/SO4(301)`, if its name isn't all letters or
  its insertion code has a digit.
- A field that the format doesn't have is refused, and no criterion has a default.
- No model is refused for the time or memory that it takes.
- A PDB file's columns count bytes, after one byte order mark is dropped from the start of each line.
  A line that's ignored may be in any encoding, but an atom whose names aren't UTF-8 is refused, as
  it is in JSON.
- A line that starts with ATOM is an atom even if its serial number has spilled into columns 5 and
  6. Atoms after END or ENDMDL count too. A CR alone doesn't end a line, so a file that has an atom
  straight after one is refused, even in a remark.
- A line that starts with ATOM and a letter is ignored, unless it has three numbers in the
  coordinates' columns. Then it's refused, by rule 9.
- A number in a PDB file is a plain decimal. One that's blank, has an exponent or is out of range is
  bad, and so is a residue number that isn't whole.
- An atom with only digits in columns 39 to 48 is refused for its columns, by rule 15. That's how a y
  of a million or more overflows, and it can leave column 55 blank.
- The file's resolution is the first word after `REMARK   2 RESOLUTION.`, on the first such line
  where that's a valid one. `NOT APPLICABLE` is none.
- A file name's leading dot doesn't start an extension.
- Any TER ends every chain, whichever it names. A water or a ligand is a position like any other, so
  one that's listed in the middle of its chain breaks the chain there.
- A jump in numbering with no bond to measure is a gap, as when the tail or the head is a missing
  atom, or they're in different alternates. If a template has no tail or no head, there's no gap.
- Gaps go by the first line of the residue before them, and then by that of the one after.
- SSBOND and LINK name a residue by its name too. An alternate in a LINK matches only that alternate,
  and not an atom that has none. Symmetry codes are compared as text, and nothing else is read from
  a line that's skipped for them. A malformed one is refused even if the other is the same.
- Nothing else is read from a LINKR that marks a gap, and it adds no gap to the report. A LINK whose
  atom names are blank is refused.
- The error for what the templates lack names each residue name once, and each pair of a residue
  name and an atom name once. It doesn't list the atoms of a residue that has no template.
