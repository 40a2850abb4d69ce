# Reviews

## 2027-01-09, of 69ee73b

### What I tried

- 600 randomly damaged and shifted helices with random explanations, as JSON and as PDB files,
  against a separate checker. The findings, measurements, spots, explanations and exit codes agreed.
- Explanations that are blank in many ways, malformed, have control characters or nearly match a
  residue, and 400,000 of them for 200,000 atoms, which took 0.6 seconds.
- Odd numbers and repeated fields in JSON, and odd numbers in PDB columns and `--resolution`.
- PDB files that are cut short, doubled, joined, piped, reached through a link, in CR or CRLF, or
  have a remark that looks like an atom. I read the bonds of all 21 templates, and they're right.

Nothing panicked, and I found no bug in matching explanations or in judging a model once it's read.

### Bugs, worst first

The examples use this, from the project's top:

    judge() {
      tmp/main "$@" --tables sample/tables.json --peers sample/peers.json \
        --criteria sample/criteria.json
    }

**1. An atom is lost where two PDB files were joined, and a model with a severe clash is released.**
Append a file of waters that was saved with a byte order mark:

    { grep -v -e ^HETATM -e ^END sample/damaged.pdb
      printf '\357\273\277'; grep ^HETATM sample/damaged.pdb; } > tmp/joined.pdb
    judge tmp/joined.pdb --residues sample/residues.json --explanations sample/explanations.json

- Right: `revise`, with 51 atoms and the severe clash of A/ALA8/CB with W/HOH1/O, or else a refusal.
  Rule 9 of NOTES.md says that every HETATM line is judged or the file is refused, and NOTES.md says
  that a byte order mark is dropped. In an editor this looks like any other HETATM line.
- Seen: `release` and exit code 0, with 50 atoms, no clash and no warning about the line.
- The same happens with no mark if the first file lacks its last line break, so that the line is
  `TER      51      ALA A  10HETATM   52 …`, or if the HETATM line starts with a space. Those lines
  break the format, but so does an atom after a CR, and that's refused.

**2. A TER with a six-digit serial number is ignored, so a sound model has to be revised.** Two
molecules share a chain, are numbered straight on, and have a TER between them:

    cat > tmp/ter.pdb <<'END'
    ATOM 100001  C   ALA A   1       0.000   0.000   0.000
    TER  100002      ALA A   1
    ATOM 100003  N   ALA A   2      20.000   0.000   0.000
    END
    judge tmp/ter.pdb --residues sample/residues.json --resolution 1.8

- Right: `release`, as with `TER   99999`. README.md says that serial numbers are ignored and that no
  bond crosses a TER, and NOTES.md allows the atoms' serial numbers to spill in just this way.
- Seen: `revise`, with `severe bond A/ALA1/C A/ALA2/N: 20.000 Å`. If the second residue is number
  50, there's a false `Gap in the chain` instead.
- A sound file of 120,000 atoms, in 2,400 helices that each end in a TER, got 435 false severe bonds.
  It was released once its serial numbers wrapped at 100,000. `TER 3` is ignored too.

**3. A slightly heavier spot can come second.** This one is small, and changes no verdict. Take a
JSON model of two residues that are far apart. The first has one C–O bond of 1.314 Å, and the second
one CH1E–CH3E bond of 1.658 Å.

- Right: the second is Spot 1. By README.md a finding weighs its deviation divided by its `flag_at`,
  and the heavier spot comes first. NOTES.md gives no rounding for weights.
- Seen: Spot 1 has the bond at 4.150 σ, and Spot 2 the one at 4.151 σ.

### For the owner to decide

I saw each of these. All but the last three are named in README.md or NOTES.md.

A faulty model is released:

- **Its name or resolution can lift a low rank.** Take the damaged helix without its water, with the
  sample's explanations and a `min_percentile` of 50 for bonds. It has to be revised. Renamed to
  p3.pdb, which is a peer's name, or given a resolution of 2.3 Å, it isn't ranked and exits with 0.
- **A chain that's torn 30 Å apart** is released if a TER, or a water of its chain, is listed at the
  tear. The report has no gap and no finding, though README.md says that the atoms then clash. With a
  jump in numbering at the tear it's released too, with a gap line.
- **A file that's cut short** before the damaged helix's water loses its severe clash.
- **A mirror image** is released, and so is a JSON model with an atom that has lost its bonds and is
  90 Å away.
- **Any text that isn't blank answers a spot,** even "x", a NUL, or an invisible soft hyphen.
- **One explanation answers two spots** whose chains differ only in a control character. That's open
  question 2 of NOTES.md.
- **Turning and rounding can change the verdict,** though SPEC.md says that moving never does. A C–O
  bond of 1.311 Å is a finding along x, and none from the origin to (1.252, 0.387, 0).

A model is held back:

- **A severe finding stays at `revise` with every spot answered,** though the ticket's words would
  release it. That's open question 1 of NOTES.md, and the samples show it.
- **A water that's listed in the middle of its chain** gives a sound helix severe clashes.
- **A residue after a TER is still bonded into the chain if it reuses one of its numbers.** A free
  GLY A 5, 50 Å from the helix, is bonded to ALA A 4. That follows from README.md's positions, but
  NOTES.md says that any TER ends every chain.
- **`"insertion": " "`, as other formats write none, puts a space at the end of a residue's label.**
  The report seems to say `Spot 1: A/ALA2`, and an explanation for `A/ALA2` is unused.
- **If `--explanations` is given twice,** the first file is dropped with no warning.

## 2027-01-09, of f58b957

The code is the same as in the review above, so its bugs and gaps still stand. I looked elsewhere.

### What I tried

- 5,000 random PDB files with alternates, two residues at one position, insertion codes, SSBOND and
  LINK, each with its own templates, tables with `also`, peers and criteria. The findings, spots,
  gaps, scores, ranks and exit codes agreed with a separate checker.
- 18 edge values for each number in the sample's tables, peers and criteria.
- Misplaced symmetry codes, fields that overflow their columns, mmCIF, UTF-16, line separators in a
  name, mistakes on the command line, and 5,000 kinds of unknown atom, which one error named.
- One spot of 200,000 findings among 200,000 small ones (2.6 seconds), a million peers (0.6), and
  pipes in and out that stall for over two minutes. README.md's library examples compile and run.

Nothing panicked, and I found one small bug.

### Bugs

**1. A z of -1000 or less loses its last digit, so moving a model changes its verdict.** A script
that writes `%8.3f` gives such a z nine columns, which a very large virus could need. With `judge`
as above:

    cat > tmp/far.pdb <<'END'
    ATOM      1  C   ALA A   1       0.000   0.000-999.000  1.00 20.00           C
    ATOM      2  O   ALA A   1       0.000   0.000-1000.319  1.00 20.00           O
    END
    judge tmp/far.pdb --residues sample/residues.json --resolution 1.8

- Right: `revise`, for a bond of 1.319 Å, as with z at -998.000 and -999.319, or else a refusal.
  SPEC.md says that moving never changes a verdict, and this shift needs no rounding. The line
  overflows the format's columns, but README.md says that a bad number is refused.
- Seen: `release` and exit code 0, with no finding and no warning.
- The error is under 0.01 Å, so it changes a verdict only near a threshold. sample/damaged.pdb, moved
  by -1200 Å in z, has its angle at 6.150 σ in place of 6.002 σ.
- The same move in x or y is refused, but the error says that a coordinate "isn't a number from
  -100000 to 100000", though it is one.

### For the owner to decide

I saw each of these. They follow from the rules, but README.md's limits don't warn of them.

A faulty model is released:

- **Two letters hide a severe clash.** In sample/damaged.pdb, give A/ALA8/CB the alternate A and the
  water the alternate B. With the sample's explanations it exits with 0, though each atom has an
  occupancy of 1.00 and no other conformation.
- **Waters dilute the score for clashes.** The damaged helix, with three mild clashes between waters
  in place of its severe one and every spot explained, has to be revised for its score and rank.
  With 60 more waters 100 Å away, it's released.
- **A model of only CA atoms** is released in first place, even with them 50 Å apart, since it has no
  bond or angle to check.
- **A LINK is skipped with no warning if its symmetry codes are out of their columns,** as when
  ` 1555 1555 2.10` follows the residue with single spaces. So is one that's written LINKR, or
  follows a byte order mark or a lone CR. A magnesium's bond of 5 Å to a water is then released. With
  the first two, I also saw a sound bond of 2.1 Å become a clash.

A model is held back:

- **A half-broken disulfide gets a severe bond** if it's given by SSBOND, which bonds the sulfur's
  open alternate too. No explanation can release it. With a LINK that names the closed alternate in
  place of the SSBOND, it's released.
- **A chain's name of two letters, in columns 21 and 22, loses its first.** Two copies of the helix
  as AA and BA are refused for a repeated atom. If they're numbered apart, BA's spot is reported as
  `A/ALA22`.
- **One mistyped radius makes the whole check slow,** with no hint of why. 100,000 waters and one
  distant atom took 0.4 seconds if its radius was 3, 20 seconds if it was 17, and 92 if it was 170,
  as in picometers.
