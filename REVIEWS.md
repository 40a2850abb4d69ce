# Reviews

## 2027-01-09, of 69ee73b

### What I tried

- 600 randomly damaged and shifted helices with random explanations, as JSON and as PDB files,
  against a separate checker. The findings, measurements, spots, explanations and exit codes agreed.
- Explanations that are blank in many ways, malformed, have control characters or nearly match a
  residue, and 400,000 of them for 200,000 atoms, which took 0.6 seconds.
- Odd numbers and repeated fields in JSON, and odd numbers in PDB columns and `--resolution`.
- PDB files that are cut short, doubled, joined, piped, reached through a link, in CR or CRLF, or
  have a remark that looks like an atom. I read the bonds of all 21 templates, and they're right.

Nothing panicked, and I found no bug in matching explanations or in judging a model once it's read.

### Bugs, worst first

The examples use this, from the project's top:

    judge() {
      tmp/main "$@" --tables sample/tables.json --peers sample/peers.json \
        --criteria sample/criteria.json
    }

**1. An atom is lost where two PDB files were joined, and a model with a severe clash is released.**
Append a file of waters that was saved with a byte order mark:

    { grep -v -e ^HETATM -e ^END sample/damaged.pdb
      printf '\357\273\277'; grep ^HETATM sample/damaged.pdb; } > tmp/joined.pdb
    judge tmp/joined.pdb --residues sample/residues.json --explanations sample/explanations.json

- Right: `revise`, with 51 atoms and the severe clash of A/ALA8/CB with W/HOH1/O, or else a refusal.
  Rule 9 of NOTES.md says that every HETATM line is judged or the file is refused, and NOTES.md says
  that a byte order mark is dropped. In an editor this looks like any other HETATM line.
- Seen: `release` and exit code 0, with 50 atoms, no clash and no warning about the line.
- The same happens with no mark if the first file lacks its last line break, so that the line is
  `TER      51      ALA A  10HETATM   52 …`, or if the HETATM line starts with a space. Those lines
  break the format, but so does an atom after a CR, and that's refused.

**2. A TER with a six-digit serial number is ignored, so a sound model has to be revised.** Two
molecules share a chain, are numbered straight on, and have a TER between them:

    cat > tmp/ter.pdb <<'END'
    ATOM 100001  C   ALA A   1       0.000   0.000   0.000
    TER  100002      ALA A   1
    ATOM 100003  N   ALA A   2      20.000   0.000   0.000
    END
    judge tmp/ter.pdb --residues sample/residues.json --resolution 1.8

- Right: `release`, as with `TER   99999`. README.md says that serial numbers are ignored and that no
  bond crosses a TER, and NOTES.md allows the atoms' serial numbers to spill in just this way.
- Seen: `revise`, with `severe bond A/ALA1/C A/ALA2/N: 20.000 Å`. If the second residue is number
  50, there's a false `Gap in the chain` instead.
- A sound file of 120,000 atoms, in 2,400 helices that each end in a TER, got 435 false severe bonds.
  It was released once its serial numbers wrapped at 100,000. `TER 3` is ignored too.

**3. A slightly heavier spot can come second.** This one is small, and changes no verdict. Take a
JSON model of two residues that are far apart. The first has one C–O bond of 1.314 Å, and the second
one CH1E–CH3E bond of 1.658 Å.

- Right: the second is Spot 1. By README.md a finding weighs its deviation divided by its `flag_at`,
  and the heavier spot comes first. NOTES.md gives no rounding for weights.
- Seen: Spot 1 has the bond at 4.150 σ, and Spot 2 the one at 4.151 σ.

### For the owner to decide

I saw each of these. All but the last three are named in README.md or NOTES.md.

A faulty model is released:

- **Its name or resolution can lift a low rank.** Take the damaged helix without its water, with the
  sample's explanations and a `min_percentile` of 50 for bonds. It has to be revised. Renamed to
  p3.pdb, which is a peer's name, or given a resolution of 2.3 Å, it isn't ranked and exits with 0.
- **A chain that's torn 30 Å apart** is released if a TER, or a water of its chain, is listed at the
  tear. The report has no gap and no finding, though README.md says that the atoms then clash. With a
  jump in numbering at the tear it's released too, with a gap line.
- **A file that's cut short** before the damaged helix's water loses its severe clash.
- **A mirror image** is released, and so is a JSON model with an atom that has lost its bonds and is
  90 Å away.
- **Any text that isn't blank answers a spot,** even "x", a NUL, or an invisible soft hyphen.
- **One explanation answers two spots** whose chains differ only in a control character. That's open
  question 2 of NOTES.md.
- **Turning and rounding can change the verdict,** though SPEC.md says that moving never does. A C–O
  bond of 1.311 Å is a finding along x, and none from the origin to (1.252, 0.387, 0).

A model is held back:

- **A severe finding stays at `revise` with every spot answered,** though the ticket's words would
  release it. That's open question 1 of NOTES.md, and the samples show it.
- **A water that's listed in the middle of its chain** gives a sound helix severe clashes.
- **A residue after a TER is still bonded into the chain if it reuses one of its numbers.** A free
  GLY A 5, 50 Å from the helix, is bonded to ALA A 4. That follows from README.md's positions, but
  NOTES.md says that any TER ends every chain.
- **`"insertion": " "`, as other formats write none, puts a space at the end of a residue's label.**
  The report seems to say `Spot 1: A/ALA2`, and an explanation for `A/ALA2` is unused.
- **If `--explanations` is given twice,** the first file is dropped with no warning.
