# Protein model release check

This program tells a structure institute whether a protein model's atoms are placed plausibly enough
to release it. It finds distorted bonds, distorted angles and overlapping atoms, groups them into
trouble spots, and ranks the model among earlier ones of a similar resolution. It then answers
**release**, **release with explanations** or **revise**. It's a library, with a small command.

The judging of a model is proved, and reading its files is mostly just tested. No file from the
Protein Data Bank has been tried yet. Before you trust a release, read
[the limits that can release a faulty model](#limits-that-can-release-a-faulty-model).

## A first run

From the project's top, build the command and judge a damaged helix:

    stet build
    tmp/main sample/damaged.json --tables sample/tables.json \
      --peers sample/peers.json --criteria sample/criteria.json

```text
damaged: revise
- there's a severe finding among the clashes

         checked  found  score  place  percentile
bonds         49      1  20.41      5          20
angles        67      1  14.93      4          40
clashes       51      1  19.61      4          40
Ranked against 5 earlier models within 0.250 Å of 1.800 Å resolution.

Spot 1: A/ALA8, W/HOH1
  severe clash A/ALA8/CB W/HOH1/O: 2.100 Å apart, overlapping by 1.000 Å

Spot 2: A/ALA2
  angle A/ALA2/N A/ALA2/CA A/ALA2/CB: 119.403°, 6.002 σ from 110.400°
  bond A/ALA2/CA A/ALA2/CB: 1.671 Å, 4.545 σ from 1.521 Å
```

The report gives the verdict and its reasons, the scores, where lower is better, and the spots, with
the most important first. sample/helix.json is the same helix undamaged, and is released.

The command exits with 0 for release, 3 for release with explanations, 4 for revise, 2 for bad
input, and 1 if the report couldn't be written.

## Judging your own model

The four inputs are JSON, in ångströms and degrees. The files in sample/ show each format. Their
numbers are only illustrations, and the tables have only the rows that the helix needs.

- **The model** has a `name`, a `resolution`, the `atoms`, and the `bonds` as pairs of serial
  numbers. An atom may have an `alternate` conformation, named by letters or digits, and its residue
  an `insertion` code.
- **The tables** give each atom type a radius, and say whether it's a hydrogen-bond donor or
  acceptor. Mark polar hydrogens as donors. Each length and angle has an `ideal` and a `sigma`. An
  angle may have further ideals, such as `"also": [{"ideal": 180, "sigma": 6}]` beside the 90° of an
  octahedral metal site.
- **The peers** are earlier models, each with a `name`, a `resolution` and three `scores`.
- **The criteria** are your `limits` for bonds, angles and clashes, and the settings for `contacts`
  and `comparison`.

To judge a PDB file, add `--residues`, with [a template](#how-a-pdb-file-is-read) for each kind of
residue. To answer the spots of either kind of model, add `--explanations`. This does both:

    tmp/main sample/damaged.pdb --residues sample/residues.json \
      --explanations sample/explanations.json --tables sample/tables.json \
      --peers sample/peers.json --criteria sample/criteria.json

An explanation has a `residue`, written exactly as the report prints it, and a `text`. Both are
required, and neither may be blank. One answers the whole spot that lists its residue, and a residue
may have several. They follow the spot's findings in the list's order, with control characters
replaced. One that answers no spot gets a line like `Unused explanation: A/ALA9.` before the spots.

## How a model is judged

- **A bond or an angle** is a finding if it's at least `flag_at` sigmas from its ideal. Every two
  bonds that meet make an angle. One that has several ideals is judged against the one that it's the
  fewest sigmas from, to three places, and a tie goes to the smaller ideal.
- **A clash** is two atoms whose radii overlap by at least `flag_at` ångströms. A donor and an
  acceptor get the `hydrogen_bond_allowance` taken off first. Atoms that are joined by
  `bonded_within` bonds or fewer don't clash. Atoms of different alternates are never there
  together, so they make no clash or angle, and a chain of bonds can't run through both.
- **A trouble spot** is a group of findings that are linked by shared residues. Spots with more
  severe findings, which are those that reach `severe_at`, come first. After that the heavier spot
  comes first, where each finding weighs its deviation divided by its `flag_at`, rounded down to
  three places.
- **A score** is the findings per 1,000 bonds, per 1,000 angles or, for clashes, per 1,000 atoms.
- **A peer is comparable** if its resolution is within `resolution_window` of the model's. With at
  least `min_peers` of those, each score gets a place, and a percentile, which is the share of them
  that score no better. A namesake, which is a peer with the model's own name, isn't compared. If
  it's within the window, the report says that it was left out.
- **The verdict** is revise if a finding is severe, a score is over `max_score` or a percentile is
  under `min_percentile`, whatever is explained. Otherwise it's release with explanations if any
  spot is unanswered, and release if none is.
- **There's no verdict** if a serial number or a peer's name is repeated, a bond doesn't join two
  atoms that can be there together, rows of the tables disagree, or a row that the model needs is
  missing.

NOTES.md has the finer rules.

## What's proved, and what's only tested

These are proved, for all inputs that have been read:

- Each clash, distorted bond and distorted angle is reported exactly once, with its own numbers, and
  nothing else is. Two atoms that the model lists as bonded are never a clash.
- The counts, scores, ranks, verdict and reasons are as described above, and so are the cases that
  get no verdict. There's a ranking exactly when there are enough comparable peers, and at least
  one. The library's report notes a namesake exactly when one is within the window.
- Each finding is in exactly one spot, and findings that share a residue are in the same one. A spot
  is never empty, and lists just its findings' residues. The spots are in the order described above.
- Explanations never hide a finding, or change a count, a score, a rank, a reason or the order of
  the spots. Each spot has exactly those that give one of its residues' labels, and the rest are
  unused, all in the list's order.
- Moving a model with its bonds given never changes whether it's refused. Any shift keeps the whole
  report, and so does any turn that needs no rounding. So does any other turn whose matrix is of
  fractions, if the model has three decimal places, the turned coordinates are right to within 1 in
  the ninth, and no bond or radius is over 30 Å.
- The order of the tables' rows, and of a row's ideals, never changes a finding or whether the
  inputs are refused.
- Unless a PDB file is refused, each line that starts with HETATM, or with ATOM and then no letter,
  is exactly one atom. A file is refused if, anywhere else outside a remark, either word has three
  numbers in its coordinates' columns and wouldn't be read.
- Given the atoms, TERs and links that were read from a PDB file, its bonds and gaps are exactly
  those described below. Each SSBOND or link that was read gives at least one bond, or the file is
  refused, and nothing else bonds two chains. `check` never refuses such a model for a serial number
  or for a bond that doesn't join two atoms. Templates are refused for exactly the faults below.
- `check` ends without a crash, unless memory runs out or one of three checks at run time fails.
  Those are for an angle outside 0° to 180°, a score of 92 trillion findings, and a recursion through
  at most four bonds that runs out of stack.

These are only tested:

- Tests check how the command reads its files, prints a report and its labels, and exits, and which
  error a refusal gives.
- An angle's formula, which uses floats, is tested against another. Its triangle's sides are proved,
  as is every distance.
- Tests check that unlinked findings are in different spots, and that a spot lists each residue
  once. They also check the order of tied spots, residues, findings and reasons, and that reordering
  the tables keeps the whole report.
- Reading a PDB file's lines, columns and numbers is tested. That covers its TERs, its resolution,
  its atoms' types, the order of its gaps, which lines are ignored or skipped, which files are
  refused, and that none crashes the reader.
- Tests check that a PDB file's report is that of the same model in JSON, but for its gaps, that a
  shifted file is read exactly or refused, and that a move keeps its bonds.

Some rules are checked whenever a value is read or built: the ranges of numbers, the names of
alternates, that a model has an atom, that no row gives an ideal twice, and that no explanation is
blank. The command refuses a file that breaks one, and a caller of the library panics.

Random models and PDB files are compared with slow, plain versions of the rules, and scripts run a
model of 255,000 atoms. The results haven't been compared with another validation program's.

The main claims are on `check`, in src/release_check.stet and the parts that it lists, and on
`read_model`, in src/pdb.stet. Their terms are defined in src/rules.stet and src/pdb_rules.stet.

## Limits that can release a faulty model

The program gives no warning of these, unless one is mentioned.

**In any model:**

- A JSON model's bonds are taken on trust, and so are templates. An atom that has lost its bonds and
  drifted away is no finding.
- A model with no bonds, such as one of only CA atoms, ranks first for bonds and angles. The report
  shows that 0 were checked.
- A mirror image gets the same report, though its amino acids have the wrong hand.
- Alternates A and B never clash, even at full occupancy.
- A whole chain of bonds in one conformation is enough to keep two atoms from clashing. So where a
  disulfide is half broken, one cysteine's CB can't clash with the other's sulfur.
- Distant waters dilute the score for clashes, which can change a verdict.
- A model that can't be ranked isn't held back for that, though the report says so. If leaving out a
  namesake leaves too few peers, a low rank no longer calls for a revision.
- Nothing judges what an explanation says. Any text that isn't blank answers a whole spot, even if
  it was written for an earlier version of the model.
- A model that's turned and then rounded is another model. Rounding to three places moves atoms
  against each other by up to 0.002 Å, which can change the verdict either way at a threshold. So
  can any turn of a model that has more than three places.

**In a PDB file:**

- A TER, or a water or ligand that's listed in the middle of its chain, breaks the chain with no gap
  reported. The atoms that should be bonded clash only if they're close, so a chain that's torn 30 Å
  apart there is released.
- A real bond of over 2.500 Å at a jump in numbering is reported as a gap, and is no finding. A LINK
  gets it checked, though the gap is still reported.
- A file that's cut short between atoms is just a smaller model.
- An atom that's joined to the end of a REMARK is taken for a quotation. One past its line's first
  column is also lost if its coordinates aren't three numbers in their columns, as when x overflows.
- An SSBOND, a link or a TER can be lost if anything but a byte order mark comes before it on its
  line. So is a TER with a letter straight after it, as when END is joined to it.
- Symmetry codes are compared as text, so a mistyped one, or 01555 beside 1555, gets its link
  skipped. The crystal's other copies of the model aren't checked at all.
- An SSBOND goes by distance, and not by occupancy. One pair of sulfurs at 2.500 Å or less leaves its
  longer pairs unchecked as bonds, even one that's meant to be closed. A LINK gets that one checked.
- CONECT is ignored, so any other bond, such as one that closes a cyclic peptide, needs a LINK.

## Other limits

**These can hold back a sound model:**

- A PDB file's chain can get a bond that isn't there. A loop that's missing with no jump in numbering
  is bonded across, even if a LINKR marks it. So are two molecules, or a chain and a free amino
  acid, that are numbered straight on. Add a TER between them.
- A residue after a TER that reuses one of its chain's numbers is bonded into that chain.
- An atom that's missing between two others can make them clash. Without its CA, an alanine's N, C
  and CB all clash with each other.
- A disulfide that's open in every alternate still gets long bonds from its SSBOND.
- In a PDB file, a chain's name of two letters, in columns 21 and 22, loses its first.
- A PDB file's coordinates have eight columns, which with three places is from -999.999 to 9999.999.
  Shift a model that reaches further, or give it in JSON.
- In JSON, an insertion code of `" "` is part of the label that an explanation has to give.
- Alternates with different residue names are two residues, so the findings of SER 5 and PRO 5 can
  be in two spots.
- An option that's given twice drops its first value.

**No model is refused for its cost,** and some are slow:

- A model of 2.5 million atoms took 5 seconds and 2 GB, or 6 seconds and 2.3 GB from a PDB file.
- One huge radius slows the whole check. 100,000 waters took 0.4 seconds beside a radius of 3, and
  12 beside one of 17.
- Atoms that are piled in one place cost the square of their number. 3,000 took 2.4 seconds and
  1.7 GB, and 5,000 took 4.8 GB.
- 100 atoms that are all bonded to each other, and overlap 100 more, took 7 seconds at a
  `bonded_within` of 3, and far longer at 4.
- 20,000 angles with 180,001 ideals each took 22 seconds.

## How a PDB file is read

A template has a residue's `name`, its `atoms` with their types, its `bonds`, and an optional `head`
and `tail`. sample/residues.json has water and the twenty amino acids, with OXT and no hydrogens.

Columns are those of PDB format 3.3. Each ATOM or HETATM line is an atom, typed by its residue's
template. The model's name is the file's, without folders or its last extension. Its resolution is
`--resolution`, or else that in `REMARK   2 RESOLUTION.` Serial numbers, occupancies and lines that
aren't named here are ignored.

A bond between two names joins every two such atoms that can be there together.

- **A template's bonds** hold within each residue, at any distance. A missing atom is no fault, and
  its bonds are left out.
- **A chain** is a series of slots, each a number and an insertion code, in the order of their first
  lines. Each residue's tail is bonded to the head of each residue in its chain's next slot, unless
  TER comes between those first lines.
- **A jump in numbering,** to a number that's neither the same nor one more, is bonded only if one of
  the two residues' bonds would measure 2.500 Å or less. Otherwise the report has a line like
  `Gap in the chain: A/ALA3 to A/ALA7.`, which changes no verdict.
- **SSBOND** bonds two residues' SG atoms. If they have alternates, it bonds only the pairs that
  measure 2.500 Å or less, or all of them if none does. A pair that's left unbonded can clash.
- **LINK** bonds the two atoms that it names, at any distance, where a blank alternate means any. A
  LINK or an SSBOND is skipped if its symmetry codes differ, where blank means 1555.
- **LINKR** is read as LINK, unless both its atom names are blank. Then it only marks a gap, and is
  ignored.

A file is refused, with the line's number, for an atom that's malformed, misplaced or repeated, a bad
symmetry code, an SSBOND or link that joins no two atoms, or a second MODEL. It's also refused if it
has no resolution, or has residues or atoms that the templates lack. `--resolution` is refused
without `--residues`.

Templates are refused, even if they're unused, when two have one name, or when one repeats an atom's
name, bonds an atom to itself, or has a bond, head or tail that names an atom which it lacks.

## The library

`check`, in src/release_check.stet, takes the four inputs as values, with an optional list of
explanations, and returns a `Report`. It reads no files. A finding names its atoms by their indexes
in `model.atoms`. Each spot has its own `explanations`, and the rest are the report's
`unused_explanations`. A namesake sets its `ranking.is_namesake_left_out`.

`read_model`, in src/pdb.stet, makes a model from a PDB file's text or bytes, and also returns its
gaps. Each atom's serial number is the number of its line.

```stet
reading = pdb.read_model(text, "1abc", templates)  // A fourth argument overrides the resolution.
report = release_check.check(reading.model, tables, peers, criteria)
printed = report_text.render(report, reading.model, criteria, reading.gaps)
```
