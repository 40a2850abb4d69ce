# Notes

## Open questions about the spec

- **Does "bonded" reach past one bond?** In every sound protein, atoms that are two or three bonds
  apart are closer than their radii allow. So the criteria say how many bonds still count as
  bonded, in `bonded_within`. It can't be below 1, which is the spec's literal reading.
- **Are two atoms bonded if their chain is broken in one conformation?** We assume so, if another
  has it whole. So where a disulfide is half broken, one cysteine's CB can't clash with the other's
  sulfur. The alternative is to ask for the chain in every conformation.
- **Is a model that's turned, and then rounded, still the same model?** Rounding the turned
  coordinates to three places moves atoms against each other by up to 0.002 Å. That can carry a
  measurement over a threshold, whatever the checker does, so we take it to be another model.
  A model of three places keeps its report if it's turned and written with nine or more, unless it
  has a bond or a radius of over 30 Å. One that starts with more places may not, however it's
  written. Two atoms of type C in the samples, (2.9004, 0.0053, 0.0235) apart, clash after about
  half of all turns. Rounding in another way would only move that edge to other models.
- **Should a mirror image be held back?** It has the same lengths and angles, so it gets the same
  report, though its amino acids have the wrong hand. The spec asks for no check of that.
- **Should a model that can't be ranked be held back?** We assume not. It's judged by the other
  criteria, and the report says why there's no ranking. But a depositor who gives a model the name
  of a peer removes that peer, and if that leaves too few, a low rank no longer calls for a
  revision.
- **Should a missing bond be found?** We take the list of bonds on trust, so the sample helix is
  still released if an atom loses its bond and is moved over 100 Å away. Finding that would take
  tables of each residue's bonds.
- **May the same three types have two ideal angles?** We allow one. A perfect octahedral metal site
  has angles of both 90° and 180°, so it has to be revised, unless its atoms get different types.
- **Are alternates with different residue names one place?** We take SER 5 and PRO 5 to be two
  residues, so their findings can be in two spots.
- **Should absurd models be refused for their cost?** There's no limit. 5,000 atoms in one place
  take 4.8 GB. 100 atoms that are all bonded to each other, and overlap 100 more, take 7 seconds at
  a `bonded_within` of 3, and far longer at 4.
- **Where do the three verdicts divide?** The spec doesn't say. We ask for an explanation of any
  trouble spot, and for a revision if a finding is severe, a score is over its limit or a rank is
  too low. The institute supplies every threshold.

## Rules that must always hold

1. Each overlapping pair of atoms is counted exactly once.
2. Bonded atoms never count as a clash.
3. Moving the whole model never changes its verdict.
4. No peer ranking is given when there are fewer comparable models than the supplied minimum.
5. A model with a distorted bond, a distorted angle or a clash is never released unexplained, and
   one with a severe finding is never released at all.
6. Every finding is in exactly one trouble spot, and the most important spot comes first.

## Other rules that a user would notice

- If the tables have no row for an atom type, a bond or an angle of the model, there's no verdict,
  and the error names the row. Nothing is left unchecked.
- A table's row holds in both directions. It may be repeated, but rows that disagree are refused.
- A bond that's listed twice is one bond. A bond from an atom to itself, to an unknown atom or
  between different alternates is refused. So are a repeated serial number and a model with no
  atoms.
- An alternate is named by ASCII letters or digits, and case matters. An atom with none has `""`, or
  leaves the field out. A space, `.` or `?` is refused, as is any other name.
- `bonded_within` is from 1 to 4. One conformation with a whole chain is enough to exempt two atoms
  from clashing, even if they're also in another, where it's broken.
- Coordinates are rounded to nine places, and have to be within 100,000 Å of 0, so that the
  arithmetic is exact. Scores may have two places and other numbers three. More are refused.
- Lengths are measured to 0.001 Å and angles to 0.001°. An angle with an arm of no length is 0°.
  Squared distances are rounded to six places first, so that turns keep them. If coordinates have
  more than three places, that can put a nearly straight angle off by about 0.1°.
- Scores are rounded up to two places, and percentiles down to a whole number.
- A peer with the model's own name is an earlier version of it, and isn't comparable. Two peers
  with one name are refused.
- A tie with a peer goes to the model, so a score of 0 is always in first place.
- Spots of equal importance are in the order of their first findings: bonds, angles and then
  clashes, each in the order of the model's atoms, where an angle goes by its vertex first. In a
  spot, the most important finding comes first, and ties are in that same order.
- Residues are the same only if their chain, number, insertion code and name all are. A spot lists
  its residues in the order of the atoms that its findings name.
- A residue's number is printed in parentheses, as in `A/SO4(301)`, if its name isn't all letters or
  its insertion code has a digit.
- A field that the format doesn't have is refused, and no criterion has a default.
