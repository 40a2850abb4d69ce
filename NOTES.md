# Notes

## Rules that must always hold

1. Each overlapping pair of atoms is counted exactly once.
2. Bonded atoms never count as a clash.
3. Moving the whole model never changes its verdict.
4. No peer ranking is given when there are fewer comparable models than the supplied minimum.
5. A model with a distorted bond, a distorted angle or a clash is never released unexplained, and
   one with a severe finding is never released at all, even if it's explained.
6. Every finding is in exactly one trouble spot, and the most important spot comes first.
7. An angle is a finding exactly when it's at least `flag_at` sigmas from every one of its ideals.
8. The order of the tables' rows, and of a row's ideals, never changes a report.
9. Outside a remark, every atom in a PDB file is judged exactly once, or the file is refused.
10. Two atoms of a PDB file are bonded exactly when a template, the chain, an SSBOND or a LINK says
    so, by the rules in README.md.
11. But for its gaps, a PDB file's report is that of the same model in JSON.
12. Explanations never hide a finding, or change a count, a score, a rank or the order of the spots.
13. A model with an unanswered spot never gets the verdict `release`.
14. An SSBOND or a link that starts its line, and isn't skipped, gets at least one bond checked, or
    the file is refused. One with more than a byte order mark before it needn't be read or refused.
15. Shifting a PDB file's atoms, written to three places, keeps its report or gets it refused.

## Other rules that a user would notice

### Inputs

- A field that the format doesn't have is refused, and no criterion has a default. `bonded_within`
  is from 1 to 4.
- Coordinates are rounded to nine places, and have to be within 100,000 Å of 0, so that the
  arithmetic is exact. Scores may have two places and other numbers three. More are refused.
- An alternate's letters and digits are ASCII, and case matters. An atom with none has `""`, or
  leaves the field out. A space, `.` or `?` is refused, as is any other name.
- Residues are the same only if their chain, number, insertion code and name all are.
- A bond that's listed twice, or that a PDB file gives in two ways, is one bond.
- A table's row holds in both directions, and may be repeated. Two rows for an angle agree if they
  have the same ideals with the same sigmas, in any order. The error for a missing row names it.
- Only an angle's row may have `also`. Its ideals have the same ranges as the row's own, an empty
  list is the same as none, and the angle still counts once. A row that gives one ideal twice is
  refused, whatever its sigmas and even if the model doesn't use it. The error points to the row,
  and has the word "twice".

### The report

- Lengths are measured to 0.001 Å and angles to 0.001°. An angle with an arm of no length is 0°.
  Squared distances are rounded to six places first, so that turns keep them. If coordinates have
  more than three places, that can put a nearly straight angle off by about 0.1°.
- Scores are rounded up to two places, and percentiles down to a whole number. A tie with a peer
  goes to the model, so a score of 0 is always in first place.
- The line about a namesake comes straight after the one about the ranking. Gaps go by the first
  line of the residue before them, and then by that of the one after.
- Spots of equal importance are in the order of their first findings: bonds, angles and then
  clashes, each in the order of the model's atoms, where an angle goes by its vertex first. In a
  spot, the most important finding comes first, and ties are in that same order. Its residues are in
  the order of the atoms that its findings name.
- A residue's number is printed in parentheses, as in `A/SO4(301)`, if its name isn't all letters or
  its insertion code has a digit.

### Explanations

- Case and spaces matter in an explanation's residue, and a control character in a name has to be
  written as the U+FFFD that replaces it. If two spots' residues are printed alike, one explanation
  answers both, and is printed under each.
- An explanation that's given twice is printed twice, whether it's used or not.
- A residue or a text is blank if it has only white space, which includes tabs, line breaks and
  Unicode's other spaces, even those of no width.

### PDB files

- Columns count bytes, after one byte order mark is dropped from the start of each line. A line
  that's ignored may be in any encoding.
- A line that starts with ATOM is an atom even if its serial number has spilled into columns 5 and
  6, or it comes after END or ENDMDL. One that starts with TER counts for every chain, whichever it
  names. A letter from A to Z, in either case, straight after either word makes it another word.
- An atom is malformed if its line ends before column 54, its names aren't UTF-8, or it has a bad
  alternate or number. A number is a plain decimal, so one that's blank, has an exponent or is out
  of range is bad, and so is a residue number that isn't whole.
- By rule 15, an atom is refused if a coordinate overflows its columns. That means a digit or a point
  in column 55, unless z's point is in column 51, so an occupancy of 100.00 may only follow a z of
  three places. It also means only digits in columns 39 to 48, as a y of a million or more leaves.
- By rule 9, an atom is misplaced if ATOM or HETATM has three numbers where, counting columns from
  that word, the coordinates belong, and is past the line's first column or is ATOM with a letter
  after it. A line that starts with REMARK may quote one. A CR alone doesn't end a line, so an atom
  straight after one is refused, even in a remark.
- An atom is repeated if it can be there with an earlier one of its residue and name.
- The file's resolution is the first word after `REMARK   2 RESOLUTION.`, on the first such line
  where that's a valid one. `NOT APPLICABLE` is none.
- A file name's leading dot doesn't start an extension.
- A jump in numbering with no bond to measure is a gap, as when the tail or the head is a missing
  atom, or they're in different alternates. If a template has no tail or no head, there's no gap.
- SSBOND and LINK name a residue by its name too. An alternate in a LINK matches only that alternate,
  and not an atom that has none. A LINK whose atom names are blank is refused.
- A symmetry code, in columns 60 to 65 or 67 to 72, is bad unless it's blank or four to six digits,
  even if the other is the same. Nothing else is read from a line that's skipped for its codes, or
  from a LINKR that marks a gap, which adds no gap to the report.
- One error names all that the templates lack: each residue name once, and each pair of a residue
  name and an atom name once. It doesn't list the atoms of a residue that has no template.
