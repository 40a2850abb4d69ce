# Protein model release check

A library that judges a protein structure model against an institute's release criteria, and a
small command that drives it. It finds distorted bonds, distorted angles and overlapping atoms,
groups them into trouble spots, ranks the model among earlier ones of a similar resolution, and
answers **release**, **release with explanations** or **revise**.

## The command

    stet build
    tmp/main sample/damaged.json --tables sample/tables.json \
      --peers sample/peers.json --criteria sample/criteria.json

```text
damaged: revise
- there's a severe finding among the clashes

         checked  found  score  place  percentile
bonds         49      1  20.41      5          20
angles        67      1  14.93      4          40
clashes       51      1  19.61      4          40
Ranked against 5 earlier models within 0.250 Å of 1.800 Å resolution.

Spot 1: A/ALA8, W/HOH1
  severe clash A/ALA8/CB W/HOH1/O: 2.100 Å apart, overlapping by 1.000 Å

Spot 2: A/ALA2
  angle A/ALA2/N A/ALA2/CA A/ALA2/CB: 119.403°, 6.002 σ from 110.400°
  bond A/ALA2/CA A/ALA2/CB: 1.671 Å, 4.545 σ from 1.521 Å
```

It exits with 0 for release, 3 for release with explanations, 4 for revise, 2 for bad input, and 1
if the report couldn't be written. sample/helix.json is the same helix, undamaged.

The four inputs are JSON, in ångströms and degrees. The files in sample/ show each format, though
their numbers are only illustrations.

| File | It holds |
|-|-|
| Model | A `name`, a `resolution`, the `atoms`, and the `bonds` as pairs of serial numbers. An atom may have an `alternate` conformation, named by letters or digits, and its residue an `insertion` code. |
| Tables | A radius for each atom type, and whether it's a hydrogen-bond donor or acceptor (mark polar hydrogens as donors). An `ideal` and a `sigma` for each length and angle, by atom types. An angle may have further ideals, in `also`. |
| Peers | The `name`, `resolution` and three `scores` of each earlier model. |
| Criteria | The `limits` for bonds, angles and clashes, and the settings for `contacts` and `comparison`, as below. |

This row lets an octahedral metal site pass, which has angles of both 90° and 180°:

```json
{"types": ["OW", "MG", "OW"], "ideal": 90, "sigma": 5, "also": [{"ideal": 180, "sigma": 6}]}
```

## PDB files

With `--residues FILE`, the model is a PDB file, and FILE has a template for each kind of residue:

    tmp/main sample/damaged.pdb --residues sample/residues.json --tables sample/tables.json \
      --peers sample/peers.json --criteria sample/criteria.json

```json
[{"name": "GLY", "atoms": [{"name": "N", "type": "NH1"}, …], "bonds": [["N", "CA"], …],
  "head": "N", "tail": "C"}]
```

`head` and `tail` are optional. sample/residues.json has water and the twenty amino acids, with OXT
and without hydrogens. sample/tables.json has only the rows that the helix needs, so other models
need fuller tables.

Columns are those of PDB format 3.3. Each ATOM or HETATM line is an atom, typed by its residue's
template. The model's name is the file's, without folders or its last extension. Its resolution is
`--resolution`, or else that in `REMARK   2 RESOLUTION.` Serial numbers, occupancies and lines that
aren't named here are ignored. A byte order mark is dropped from the start of any line.

A bond between two names joins every two such atoms that can be there together, and a bond that's
given in two ways is one bond.

- **A template's bonds** hold within each residue, however far apart the atoms are. A missing atom
  is no fault, and its bonds are left out.
- **The chain.** A slot is a chain, number and insertion code, and slots go in the order of
  their first lines. Each residue's tail is bonded to the head of each residue at its chain's next
  slot, unless TER comes between those first lines. A line that starts with TER is one, unless a
  letter from A to Z, in either case, comes straight after the word.
- **A gap.** If the next number is neither the same nor one more, two such residues are bonded only
  if one of their bonds would measure 2.500 Å or less. Otherwise the report has a line like
  `Gap in the chain: A/ALA3 to A/ALA7.`, which changes no verdict.
- **SSBOND** bonds two residues' SG atoms. If they have alternates, it bonds only the pairs that
  measure 2.500 Å or less, or all of them if none does. A pair that's left unbonded can clash.
- **LINK** bonds the two atoms that it names, at any distance, where a blank alternate means any. A
  LINK or an SSBOND is skipped if its symmetry codes differ, where blank means 1555.
- **LINKR** is read as LINK, but is ignored if both its atom names are blank, since that only marks
  a gap.

Besides what's refused in JSON, these get no verdict:

- Residues with no template, and atoms that their template lacks. One error names them all.
- An atom's line that ends before column 54 or has a bad number or alternate, an atom that can be
  there with an earlier one of its residue and name, an SSBOND or LINK that isn't skipped and joins
  no two atoms, or a second MODEL line. The error gives the line.
- A line with an atom past its first column, as when it's indented or the line before lacks its line
  break. That means ATOM or HETATM with three numbers where, counting columns from that word, the
  coordinates belong. The error gives the line. One that starts with REMARK may quote an atom.
- A coordinate that overflows its eight columns, as -1000.000 does. An atom is refused if it has a
  digit or a point in column 55, unless z's point is in column 51, so an occupancy of 100.00 is fine.
  The error gives the line.
- An SSBOND or a link with a symmetry code, in columns 60 to 65 or 67 to 72, that's neither blank nor
  four to six digits. The error gives the line.
- No resolution, or `--resolution` without `--residues`.
- Even if unused: two templates of one name, two atoms of one name in a template, a bond from an
  atom to itself, or a bond, head or tail that names an atom which its template lacks.

## Explanations

`--explanations FILE` takes the depositor's answers to the spots, for either kind of model, as in
sample/explanations.json:

```json
[{"residue": "A/ALA2", "text": "Strained by the ligand. The density is clear."}]
```

An explanation answers the spot that lists its residue, written exactly as the report prints it. One
is enough for a whole spot, and a residue may have several. They follow the spot's findings, in the
list's order, with control characters replaced:

```text
Spot 2: A/ALA2
  angle A/ALA2/N A/ALA2/CA A/ALA2/CB: 119.403°, 6.002 σ from 110.400°
  bond A/ALA2/CA A/ALA2/CB: 1.671 Å, 4.545 σ from 1.521 Å
  explained A/ALA2: Strained by the ligand. The density is clear.
```

Once every spot is answered, **release with explanations** becomes **release**. Nothing else
changes, so a model that has to be revised still does, as the damaged helix does for its severe
clash. An explanation that answers no spot gets a line like `Unused explanation: A/ALA9.` before the
spots. A blank residue or text is refused, and so is a missing or unknown field.

## The library

`check`, in src/release_check.stet, takes the same four inputs as values and returns a `Report`.
It reads no files. A finding names its atoms by their indexes in `model.atoms`. An optional fifth
argument is a list of `Explanation`, from src/explanation.stet. Each spot has its own in
`explanations`, and the rest are the report's `unused_explanations`.

```stet
import ./criteria { Criteria }
import ./model { Model, Residue }
import ./ranking { Peer }
import ./release_check
import ./tables { Tables }

// The residues to look at first, or none if the model has no trouble spots.
pub fn worst_spot(model: Model, tables: Tables, peers: [Peer], criteria: Criteria) -> List<Residue>? {
  report = release_check.check(model, tables, peers, criteria)
  report.spots.first()?.residues
}
```

`read_model`, in src/pdb.stet, makes a model from a PDB file's text or bytes, and also returns its
gaps. Each atom's serial number is the number of its line.

```stet
reading = pdb.read_model(text, "1abc", templates)  // A fourth argument overrides the resolution.
report = release_check.check(reading.model, tables, peers, criteria)
printed = report_text.render(report, reading.model, criteria, reading.gaps)
```

## How a model is judged

- **A bond or an angle** is a finding if it's at least `flag_at` sigmas from its ideal. Every two
  bonds that meet make an angle. One that has several ideals is judged against the one that it's the
  fewest sigmas from, to three places, and a tie goes to the smaller ideal.
- **A clash** is two atoms whose radii overlap by at least `flag_at` ångströms. A donor and an
  acceptor get the `hydrogen_bond_allowance` taken off first. Atoms that are joined by
  `bonded_within` bonds or fewer don't clash. Atoms of different alternates are never there
  together, so they make no clash or angle, and a chain of bonds can't run through both.
- **A trouble spot** is a group of findings that are linked by shared residues. Spots with more
  severe findings, which are those that reach `severe_at`, come first. After that the heavier spot
  comes first, where each finding weighs its deviation divided by its `flag_at`, rounded down to
  three places.
- **A score** is the findings per 1,000 bonds, per 1,000 angles or, for clashes, per 1,000 atoms.
- **A peer is comparable** if its resolution is within `resolution_window` of the model's. With at
  least `min_peers` of those, each score gets a place, and a percentile, which is the share of them
  that score no better. A peer with the model's own name isn't compared. If it's within the window,
  the report says that it was left out, which in the library is `ranking.is_namesake_left_out`.
- **The verdict** is revise if a finding is severe, a score is over `max_score` or a percentile is
  under `min_percentile`. Otherwise it's release with explanations if any trouble spot is
  unanswered, and release if none is.

NOTES.md has the finer rules.

## Limits

- **A JSON model's list of bonds is taken on trust,** and so are templates. An atom that has lost
  its bonds and drifted away is no finding.
- **A PDB file's chain can be guessed wrong.**
  - A loop that's missing with no jump in numbering is bonded across, and shows as a very long
    bond. So does a missing TER between two molecules that are numbered straight on in one chain.
    Add a TER.
  - A real bond of over 2.500 Å at a jump in numbering is taken for a gap, so it's no finding. A LINK
    gets it checked, though the gap is still reported.
  - A TER, or a water or ligand that's listed in the middle of its chain, breaks the chain with no
    gap reported. The atoms that should be bonded then clash.
  - A free amino acid that follows its chain with the next number and no TER is bonded to it.
- **Other bonds need an SSBOND or a LINK,** such as one that closes a cyclic peptide. CONECT is
  ignored, and the crystal's other copies of the model aren't checked at all.
- **A PDB file that's cut short between atoms is a smaller model,** since missing atoms are no fault.
- **An atom that's missing between two others can make them clash,** since no chain of bonds joins
  them any more. Without its CA, an alanine's N, C and CB all clash with each other.
- **A model with no bonds ranks first for bonds,** and for angles, since it scores 0. One of only CA
  atoms can be released in first place. The report shows that 0 were checked.
- **Some damage to a PDB file's lines gets no warning.**
  - An atom that's joined to the end of a REMARK is taken for a quotation. One past its line's first
    column is also lost if its coordinates aren't three numbers in their columns, as when x overflows.
  - An SSBOND, a link or a TER can be lost if anything but a byte order mark comes before it on its
    line. So is a TER with a letter straight after it, as when END is joined to it.
  - Symmetry codes are only checked for their form, and compared as text. A mistyped one, or 01555
    beside 1555, gets its link skipped. A LINKR that marks a gap doesn't break the chain.
- **A PDB file's coordinates have eight columns.** With three places, that's from -999.999 to
  9999.999, so shift a model that reaches further, or give it in JSON. A z that doesn't have three
  places is refused if an occupancy of 100.00 follows it.
- **An SSBOND goes by distance alone,** and not by occupancy. One pair of sulfurs at 2.500 Å or less
  leaves all its longer pairs unchecked as bonds, even one that's meant to be closed. A LINK gets
  such a pair checked. A disulfide that's open in every alternate still gets long bonds.
- **Nothing judges what an explanation says.** Any text that isn't blank answers a whole spot,
  however many findings it has, and even if it was written for an earlier version of the model.
- **A mirror image gets the same report,** though its amino acids have the wrong hand.
- **A whole chain of bonds in one conformation is enough** to keep two atoms from clashing. So where
  a disulfide is half broken, one cysteine's CB can't clash with the other's sulfur.
- **A model that's turned and then rounded is another model.** Rounding to three places moves atoms
  against each other by up to 0.002 Å, which can change the verdict if a measurement is right at a
  threshold. So can any turn of a model that has more than three places.
- **A model that can't be ranked isn't held back for that.** If leaving out a namesake leaves too
  few peers, a low rank no longer calls for a revision.
- **Alternates with different residue names are two residues,** so the findings of SER 5 and PRO 5
  can be in two spots.
- **No model is refused for its cost.** One of 2.5 million atoms took 5 seconds and 2 GB, or from a
  PDB file 6 seconds and 2.3 GB. Every clash is listed, so atoms that are piled in one place cost
  the square of their number: 3,000 of them took 2.4 seconds and 1.7 GB, and 5,000 took 4.8 GB. 100
  atoms that are all bonded to each other, and overlap 100 more, took 7 seconds at a `bonded_within`
  of 3, and far longer at 4. Each angle is tried against every ideal of its row, so 20,000 angles
  with 180,001 each took 22 seconds.

## What's proved, and what's only tested

The claims are on `check`, and in src/no_bad_model_is_released.stet, src/explaining.stet, src/moving.stet and
src/reordering.stet. They compare the report with the inputs themselves, by the definitions that
src/rules.stet and src/answers.stet gather. Those about PDB files are on `read_model` and
`Catalog.of`, and their definitions of bonds are in src/pdb_rules.stet.

These are proved, for all inputs:

- **Getting a verdict.** `check` refuses its inputs exactly when a serial number or a peer's name is
  repeated, a bond doesn't join two atoms that can be there together, rows of the tables disagree,
  or a row that the model needs is missing. Otherwise it ends with a report.
- **Clashes.** Each pair of atoms that's a clash, as described above, is reported exactly once, and
  no other pair is. Two atoms that the model lists as bonded are never a clash.
- **Bonds and angles.** Each is judged against its own row of the tables. Each distorted one is
  reported exactly once, and no other is. An angle is a finding exactly when it's at least `flag_at`
  sigmas from every one of its ideals. Every finding gives its own measurement, ideal and deviation,
  and an angle's ideal is the nearest, as described above.
- **The order of the tables.** The order of rows, and of a row's ideals, never changes whether the
  inputs are refused, or any finding or its numbers.
- **Scores and ranks.** The counts, scores, places and percentiles are as described above. There's
  no ranking when fewer models are comparable than the minimum, or none is, and otherwise there is
  one. The library's report says that a namesake was left out exactly when one is within the window.
- **The verdict.** A model has to be revised exactly when a finding is severe, a score is over its
  limit or a percentile is under its minimum, whatever is explained. The report gives each such
  reason, and no other. Any other model is released exactly when each of its spots is answered. With
  no explanations, that's exactly when it has no distorted bond, distorted angle or clash.
- **Explanations** never hide a finding, or change a count, a score, a rank, a reason or the order
  of the spots. Each spot has exactly those that give the label of one of its residues, and the rest
  are unused, all in the list's order. How a residue's label is written is only tested.
- **Spots.** Each finding is in exactly one spot, and findings that share a residue are in the same
  one. A spot is never empty, and lists the residues of its findings' atoms and no others. The most
  important spots come first. For that, each finding's weight is rounded down to three places, so
  two spots of nearly equal weight can be in either order.
- **Moving.** No change of coordinates, within their range, changes whether a model is refused. Any
  shift keeps the whole report, and so does any turn that needs no rounding, such as a quarter turn.
  So does any other turn, if the model has three decimal places, the turned coordinates are right to
  within 1 in the ninth, and no bond or radius is over 30 Å. The proof takes a turn's matrix to be
  of fractions, which can come as close as you like to any turn.
- **A PDB file's atoms.** Unless the file is refused, each line that starts with ATOM or HETATM is
  exactly one atom, unless a letter follows ATOM. A file is refused if, anywhere else outside a
  remark, either word has three numbers in its coordinates' columns. So no such atom is lost. What
  counts as a line or a number is only tested.
- **A PDB file's bonds.** Given the atoms, TERs and links that were read from it, two atoms are
  bonded exactly when a rule under "PDB files" says so, and the gaps are exactly those described
  there. Each SSBOND or link that was read gives the model at least one bond, or the file is refused.
  Chains of different names are bonded only by an SSBOND or a link. `check` never refuses the model
  for a serial number or for a bond that doesn't join two atoms.
- **Templates** are refused for exactly the faults that are listed under "PDB files".

The proofs stop here:

- They take a JSON model's bonds on trust, and don't cover a turn that's rounded to fewer places, as
  the limits above say.
- Moving is proved of a model with its bonds given. That a shifted PDB file is read exactly or
  refused is only tested. So is that a move keeps its bonds, at a jump in numbering or an SSBOND.
- An angle is worked out from its triangle's three sides in floats, by `Triangle.checked_angle`.
  That formula is only tested, against another one. The sides are proved, as is every distance.
- `check` is proved not to crash, with three exceptions, which are checked at run time: that formula
  giving an angle outside 0° to 180°, a score overflowing, which takes 92 trillion findings, and a
  recursion through at most four bonds running out of stack. It can also run out of memory.

These are only tested:

- That findings which nothing links are in different spots, so that one explanation doesn't answer
  them both.
- That a spot lists each residue once, the order of tied spots, and the order of a spot's residues,
  of its findings and of the reasons.
- That the order of the tables changes nothing else in a report, such as the order of its spots.
- Which error a refusal gives.
- Splitting a PDB file into lines, and reading their columns, TERs, links and resolution. That
  includes byte order marks, and which links are skipped.
- That a PDB file's other lines give no atom, that its atoms get the right types, and that its gaps
  are in order.
- Which PDB files are refused, and that none crashes the reader.
- That a PDB file's report is that of the same model in JSON, but for its gaps. Both go through the
  same `check`.
- The command: reading the files and their coordinates, printing the report, and the exit codes.

The ranges of the inputs, the names of alternates, that a model has an atom, that no row gives an
ideal twice, and that no explanation is blank, are checked at run time as they're read. They're
rules of the types, so a caller of the library can't build a value that breaks one, and panics if it
tries.

Whole reports are compared, field by field, with a slow, plain version on random models. Those
include water, insertion codes, tied spots, tied ideals, alternates that break a chain of bonds, and
explanations. So are the atoms, bonds and gaps of random PDB files. Scripts run a model of 255,000
atoms, in JSON, as a PDB file and with 50,000 explanations, and rows of 180,001 ideals. The results
haven't been compared with another validation program's, and no file from the Protein Data Bank has
been tried.
