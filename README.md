# Protein model release check

A library that judges a protein structure model against an institute's release criteria, and a
small command that drives it. It finds distorted bonds, distorted angles and overlapping atoms,
groups them into trouble spots, ranks the model among earlier ones of a similar resolution, and
answers **release**, **release with explanations** or **revise**.

## The command

    stet build
    tmp/main sample/damaged.json --tables sample/tables.json \
      --peers sample/peers.json --criteria sample/criteria.json

```text
damaged: revise
- there's a severe finding among the clashes

         checked  found  score  place  percentile
bonds         49      1  20.41      5          20
angles        67      1  14.93      4          40
clashes       51      1  19.61      4          40
Ranked against 5 earlier models within 0.250 Å of 1.800 Å resolution.

Spot 1: A/ALA8, W/HOH1
  severe clash A/ALA8/CB W/HOH1/O: 2.100 Å apart, overlapping by 1.000 Å

Spot 2: A/ALA2
  angle A/ALA2/N A/ALA2/CA A/ALA2/CB: 119.403°, 6.002 σ from 110.400°
  bond A/ALA2/CA A/ALA2/CB: 1.671 Å, 4.545 σ from 1.521 Å
```

It exits with 0 for release, 3 for release with explanations, 4 for revise, 2 for bad input, and 1
if the report couldn't be written. sample/helix.json is the same helix, undamaged.

The four inputs are JSON, in ångströms and degrees. The files in sample/ show each format, though
their numbers are only illustrations.

| File | It holds |
|-|-|
| Model | A `name`, a `resolution`, the `atoms`, and the `bonds` as pairs of serial numbers. An atom may have an `alternate` conformation, named by letters or digits, and its residue an `insertion` code. |
| Tables | A radius for each atom type, and whether it's a hydrogen-bond donor or acceptor (mark polar hydrogens as donors). An `ideal` and a `sigma` for each length and angle, by atom types. |
| Peers | The `name`, `resolution` and three `scores` of each earlier model. |
| Criteria | The `limits` for bonds, angles and clashes, and the settings for `contacts` and `comparison`, as below. |

## The library

`check`, in src/release_check.stet, takes the same four inputs as values and returns a `Report`.
It reads no files. A finding names its atoms by their indexes in `model.atoms`.

```stet
import ./criteria { Criteria }
import ./model { Model, Residue }
import ./ranking { Peer }
import ./release_check
import ./tables { Tables }

// The residues to look at first, or none if the model has no trouble spots.
pub fn worst_spot(model: Model, tables: Tables, peers: [Peer], criteria: Criteria) -> List<Residue>? {
  report = release_check.check(model, tables, peers, criteria)
  report.spots.first()?.residues
}
```

## How a model is judged

- **A bond or an angle** is a finding if it's at least `flag_at` sigmas from its ideal. Every two
  bonds that meet make an angle.
- **A clash** is two atoms whose radii overlap by at least `flag_at` ångströms. A donor and an
  acceptor get the `hydrogen_bond_allowance` taken off first. Atoms that are joined by
  `bonded_within` bonds or fewer don't clash. Atoms of different alternates are never there
  together, so they make no clash or angle, and a chain of bonds can't run through both.
- **A trouble spot** is a group of findings that are linked by shared residues. Spots with more
  severe findings, which are those that reach `severe_at`, come first. After that the heavier spot
  comes first, where each finding weighs its deviation divided by its `flag_at`.
- **A score** is the findings per 1,000 bonds, per 1,000 angles or, for clashes, per 1,000 atoms.
- **A peer is comparable** if its resolution is within `resolution_window` of the model's. With at
  least `min_peers` of those, each score gets a place, and a percentile, which is the share of them
  that score no better.
- **The verdict** is revise if a finding is severe, a score is over `max_score` or a percentile is
  under `min_percentile`. Otherwise it's release with explanations if there's any trouble spot, and
  release if there's none.

NOTES.md has the finer rules and the open questions.

## What's proved, and what's only tested

The claims are on `check`, and in src/harms.stet and src/moving.stet. They compare the report with
the model, tables, peers and criteria themselves, by the definitions that src/rules.stet gathers.

These are proved, for all inputs:

- **Getting a verdict.** `check` refuses its inputs exactly when a serial number or a peer's name is
  repeated, a bond doesn't join two atoms that can be there together, rows of the tables disagree,
  or a row that the model needs is missing. Otherwise it ends with a report.
- **Clashes.** Each pair of atoms that's a clash, as described above, is reported exactly once, and
  no other pair is. Two atoms that the model lists as bonded are never a clash.
- **Bonds and angles.** Each is judged against its own row of the tables. Each distorted one is
  reported exactly once, and no other is. Every finding gives its own measurement, ideal and
  deviation.
- **Scores and ranks.** The counts, scores, places and percentiles are as described above. There's
  no ranking when fewer models are comparable than the minimum, or none is, and otherwise there is
  one.
- **The verdict.** A model is released outright exactly when it has no distorted bond, distorted
  angle or clash. It has to be revised exactly when a finding is severe, a score is over its limit
  or a percentile is under its minimum. The report gives each such reason, and no other.
- **Spots.** Each finding is in exactly one spot, and findings that share a residue are in the same
  one. No spot is empty, or more important than one before it.
- **Moving.** No change of coordinates, within their range, changes whether a model is refused. Any
  shift keeps the whole report, and so does any turn that needs no rounding, such as a quarter turn.
  So does any other turn, if the model has three decimal places, the turned coordinates are right to
  within 1 in the ninth, and no bond or radius is over 30 Å. The proof takes a turn's matrix to be
  of fractions, which can come as close as you like to any turn.

The proofs stop here:

- The model's list of bonds is taken on trust. An atom that has lost its bonds and drifted away is
  no finding.
- An angle is worked out from its triangle's three sides in floats, by `Triangle.checked_angle`.
  That formula is only tested, against another one. The sides are proved, as is every distance.
- `check` is proved not to crash, with three exceptions, which are checked at run time: that formula
  giving an angle outside 0° to 180°, a score overflowing, which takes 92 trillion findings, and a
  recursion through at most four bonds running out of stack. It can also run out of memory.
- A model that's turned and rounded to fewer places, or that had more than three to begin with, may
  get another verdict if a measurement is right at a threshold. See NOTES.md.

These are only tested:

- That findings which nothing links are in different spots, the residues that a spot lists, the
  order of tied spots, and the order of a spot's findings and of the reasons.
- Which error a refusal gives.
- The command: reading the files and their coordinates, printing the report, and the exit codes.

The ranges of the inputs, the names of alternates, and that a model has an atom, are checked at run
time as they're read.

Whole reports are compared, field by field, with a slow, plain version on random models. Those
include water, insertion codes, tied spots, and alternates that break a chain of bonds. A script
runs a model of 255,000 atoms. The results haven't been compared with another validation
program's.

A model of 2.5 million atoms took 5 seconds and 2 GB. Every clash is listed, so atoms that are
piled in one place cost the square of their number: 3,000 of them took 2.4 seconds and 1.7 GB.
Atoms with dozens of bonds each are slow too. See NOTES.md.
