# Protein model release check

A library that judges a protein structure model against an institute's release criteria, and a
small command that drives it. It finds distorted bonds, distorted angles and overlapping atoms,
groups them into trouble spots, ranks the model among earlier ones of a similar resolution, and
answers **release**, **release with explanations** or **revise**.

## The command

    stet build
    tmp/main sample/damaged.json --tables sample/tables.json \
      --peers sample/peers.json --criteria sample/criteria.json

```text
damaged: revise
- there's a severe finding among the clashes

         checked  found  score  place  percentile
bonds         49      1  20.41      5          20
angles        67      1  14.93      4          40
clashes       51      1  19.61      4          40
Ranked against 5 earlier models within 0.250 Å of 1.800 Å resolution.

Spot 1: A/ALA8, W/HOH1
  severe clash A/ALA8/CB W/HOH1/O: 2.100 Å apart, overlapping by 1.000 Å

Spot 2: A/ALA2
  angle A/ALA2/N A/ALA2/CA A/ALA2/CB: 119.403°, 6.002 σ from 110.400°
  bond A/ALA2/CA A/ALA2/CB: 1.671 Å, 4.545 σ from 1.521 Å
```

It exits with 0 for release, 3 for release with explanations, 4 for revise, 2 for bad input, and 1
if the report couldn't be written. sample/helix.json is the same helix, undamaged.

The four inputs are JSON, in ångströms and degrees. The files in sample/ show each format, though
their numbers are only illustrations.

| File | It holds |
|-|-|
| Model | A `name`, a `resolution`, the `atoms`, and the `bonds` as pairs of serial numbers. An atom may have an `alternate` conformation, and its residue an `insertion` code. |
| Tables | A radius for each atom type, and whether it's a hydrogen-bond donor or acceptor (mark polar hydrogens as donors). An `ideal` and a `sigma` for each length and angle, by atom types. |
| Peers | The `name`, `resolution` and three `scores` of each earlier model. |
| Criteria | The `limits` for bonds, angles and clashes, and the settings for `contacts` and `comparison`, as below. |

## The library

`check`, in src/release_check.stet, takes the same four inputs as values and returns a `Report`.
It reads no files. A finding names its atoms by their indexes in `model.atoms`.

```stet
import ./criteria { Criteria }
import ./model { Model, Residue }
import ./ranking { Peer }
import ./release_check
import ./tables { Tables }

// The residues to look at first, or none if the model has no trouble spots.
pub fn worst_spot(model: Model, tables: Tables, peers: [Peer], criteria: Criteria) -> List<Residue>? {
  report = release_check.check(model, tables, peers, criteria)
  report.spots.first()?.residues
}
```

## How a model is judged

- **A bond or an angle** is a finding if it's at least `flag_at` sigmas from its ideal. Every two
  bonds that meet make an angle.
- **A clash** is two atoms whose radii overlap by at least `flag_at` ångströms. A donor and an
  acceptor get the `hydrogen_bond_allowance` taken off first. Atoms that are joined by
  `bonded_within` bonds or fewer don't clash. Atoms of different alternates make no clash or angle.
- **A trouble spot** is a group of findings that are linked by shared residues. Spots with more
  severe findings, which are those that reach `severe_at`, come first. After that the heavier spot
  comes first, where each finding weighs its deviation divided by its `flag_at`.
- **A score** is the findings per 1,000 bonds, per 1,000 angles or, for clashes, per 1,000 atoms.
- **A peer is comparable** if its resolution is within `resolution_window` of the model's. With at
  least `min_peers` of those, each score gets a place, and a percentile, which is the share of them
  that score no better.
- **The verdict** is revise if a finding is severe, a score is over `max_score` or a percentile is
  under `min_percentile`. Otherwise it's release with explanations if there's any trouble spot, and
  release if there's none.

NOTES.md has the finer rules and the open questions.

## What's proved, and what's only tested

These are proved of every report that `check` returns:

- Each overlapping pair of atoms is in it exactly once, and no other pair is. Working out a squared
  distance, looking up a radius and telling alternates apart are only tested.
- Two atoms that the model lists as bonded are never a clash.
- Two models that differ only by a move that keeps the distances between their atoms get the same
  report, and any shift is such a move. That a turn through any angle is one too is only tested,
  for models of three decimal places whose turned coordinates keep nine.
- There's no ranking when fewer models are comparable than the minimum, or none is, and otherwise
  there is one. The places and percentiles in it are only tested.
- A model is released outright exactly when nothing was found, and has to be revised if a finding
  is severe. Finding the distorted bonds and angles is only tested.
- Each finding is in exactly one spot. The step that makes the spots is also proved to order them
  by importance. Which findings share a spot, and what they weigh, are only tested.

The scores, which inputs are refused, reading the files and printing the report are only tested.
Whole reports are compared with a slow, plain version on random models, and a script runs a model
of 255,000 atoms. The results haven't been compared with another validation program's.

A model of 2.5 million atoms took 5 seconds and 2 GB. Every clash is listed, so atoms that are
piled in one place cost the square of their number: 3,000 of them took 2.4 seconds and 1.7 GB.
