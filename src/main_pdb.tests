// Runs the command on PDB files: the sample's, and those in test/pdb/.
import server/scenarios { CommandResult, read_file, run_command, write_file }
import ./main { change_file, damaged_scores, expect_usage_error, options, refusal, with_samples }

const pdb_options = "--residues residues.json {options}"

const pdb_cases = embed "../test/pdb/"

const overflow =
  "a coordinate overflows its eight columns, or isn't a number from -100000 to 100000"

// These have templates of their own, in place of the sample's.
fn with_pdb_cases(scene: fn()) {
  with_samples(() => {
    for (name, contents) in pdb_cases { write_file(name, contents) }
    scene()
  })
}

// Checks a case of test/pdb/ with no peers, and the tables for disulfides and metal sites.
fn expect_linked(name: Str, expected: CommandResult) {
  with_pdb_cases(() => {
    write_file("peers.json", "[]")
    write_file("tables.json", read_file("link_tables.json") else panic("it's a case"))
    expect run_command("{name} {pdb_options}") == expected
  })
}

test "the damaged helix gets the same report from its PDB file" with scenarios {
  with_samples(() => {
    expected = run_command("damaged.json {options}")
    expect expected.exit_code == 4 and run_command("damaged.pdb {pdb_options}") == expected
  })
}

test "a PDB file or a template that's faulty gets no verdict" with scenarios {
  (name, from, to, message) = each(
    (
      "damaged.pdb",
      "ATOM      2  CA",
      "ATOM      2  N ",
      "line 6: an earlier atom has this residue and name, and can be there with it",
    ),
    ("damaged.pdb", " CB  ALA", " HB  ALA", "the templates have no atom ALA/HB"),
    ("damaged.pdb", "RESOLUTION.", "", "REMARK 2 gives no resolution, and none was supplied"),
    ("residues.json", "VAL", "TRP", "two templates are named TRP"),
    (
      "residues.json",
      `"OD2", "type"`,
      `"OD1", "type"`,
      "the template for ASP has two atoms named OD1",
    ),
    ("residues.json", `["CB", "SG"]`, `["SG", "SG"]`, "the template for CYS bonds SG to itself"),
    (
      "residues.json",
      `"HOH",`,
      `"HOH", "head": "N",`,
      "the template for HOH names N, which isn't one of its atoms",
    ),
    (
      "residues.json",
      `"tail"`,
      `"tale"`,
      `"[0]": line 3: the name at column 33 isn't allowed here`,
    ),
  )
  with_samples(() => {
    change_file(name, from, to)
    expect run_command("damaged.pdb {pdb_options}") == refusal("{name}: {message}")
  })
}

test "a resolution has to be valid, and is only for a PDB file" with scenarios {
  arguments = each(
    "damaged.json {options} --resolution 1.8",
    "damaged.pdb {pdb_options} --resolution={each("0", "-1", "1.8001", "fine", "")}",
  )
  expect_usage_error(arguments, "resolution")
}

test "a PDB file's folder, ANISOU and CONECT change nothing" with scenarios {
  with_pdb_cases(() => {
    anisou = "ANISOU    1  N   ALA A   1     2406   1892   1614    198    519   -328       N"
    change_file("damaged.pdb", "ATOM      2", "{anisou}\nATOM      2")
    change_file("damaged.pdb", "END\n", "CONECT    1   50\nEND\n")
    write_file("in/damaged.pdb", read_file("damaged.pdb") else panic("it's a sample"))
    expect run_command("in/damaged.pdb {pdb_options}") == run_command("damaged.json {options}")
  })
}

test "an atom that has strayed from its residue is still bonded" with scenarios {
  stdout = """
    stray.v2: revise
    - there's a severe finding among the bonds
    - the score for bonds is over 30.00
    - the percentile for bonds is under 10
    - there's a severe finding among the angles
    - the score for angles is over 30.00
    - the percentile for angles is under 10

             checked  found   score  place  percentile
    bonds         13      1   76.93      6           0
    angles        16      2  125.00      6           0
    clashes       14      0    0.00      1         100
    Ranked against 5 earlier models within 0.250 Å of 1.800 Å resolution.

    Spot 1: A/ALA1001
      severe bond A/ALA1001/CA A/ALA1001/CB: 91.402 Å, 2723.666 σ from 1.521 Å
      severe angle A/ALA1001/C A/ALA1001/CA A/ALA1001/CB: 132.122°, 14.414 σ from 110.500°
      angle A/ALA1001/N A/ALA1001/CA A/ALA1001/CB: 101.080°, 6.213 σ from 110.400°

    """
  with_pdb_cases(() => {
    expect run_command("stray.v2.pdb --resolution 1.8 {pdb_options}")
      == CommandResult { exit_code: 4, stdout }
  })
}

test "a gap is reported, and changes no verdict" with scenarios {
  stdout = """
    p3: release

             checked  found  score
    bonds         32      0   0.00
    angles        40      0   0.00
    clashes       35      0   0.00
    Not ranked: 4 earlier models within 0.250 Å of 1.800 Å resolution, and it takes 5.
    Left out: 1 earlier model with this model's name.
    Gap in the chain: A/ALA2 to A/ALA5.

    """
  with_pdb_cases(() => {
    expect run_command("p3.pdb {pdb_options}") == CommandResult { exit_code: 0, stdout }
  })
}

test "a jump in numbering is bonded up to 2.500 Å, and the next number at any distance"
    with scenarios {
  stdout = """
    edges: revise
    - there's a severe finding among the bonds
    - the score for bonds is over 30.00
    - the score for clashes is over 40.00

             checked  found    score
    bonds          2      2  1000.00
    angles         0      0     0.00
    clashes        6      1   166.67
    Not ranked: 0 earlier models within 0.250 Å of 2.000 Å resolution, and it takes 5.
    Gap in the chain: B/ALA1 to B/ALA5.

    Spot 1: C/ALA1, C/ALA2
      severe bond C/ALA1/C C/ALA2/N: 9.000 Å, 547.928 σ from 1.329 Å

    Spot 2: A/ALA1, A/ALA5
      severe bond A/ALA1/C A/ALA5/N: 2.500 Å, 83.642 σ from 1.329 Å

    Spot 3: B/ALA1, B/ALA5
      clash B/ALA1/C B/ALA5/N: 2.501 Å apart, overlapping by 0.699 Å

    """
  with_pdb_cases(() => {
    write_file("peers.json", "[]")
    expect run_command("edges.pdb --resolution 2 {pdb_options}")
      == CommandResult { exit_code: 4, stdout }
  })
}

test "alternates of different residues are each bonded into the chain" with scenarios {
  stdout = """
    alternates: release with explanations

             checked  found  score
    bonds         20      1  50.00
    angles        28      0   0.00
    clashes       20      0   0.00
    Not ranked: 0 earlier models within 0.250 Å of 2.000 Å resolution, and it takes 5.

    Spot 1: A/ALA3
      bond A/ALA3/CA A/ALA3/CB:B: 1.674 Å, 4.636 σ from 1.521 Å

    """
  with_pdb_cases(() => {
    write_file("peers.json", "[]")
    bond_limits = `"bonds": {"flag_at": 4, "severe_at": 10, "max_score": `
    change_file("criteria.json", bond_limits + "30", bond_limits + "100")
    expect run_command("alternates.pdb {pdb_options}") == CommandResult { exit_code: 3, stdout }
  })
}

test "a disulfide and a metal site are bonded by SSBOND and LINK" with scenarios {
  stdout = """
    links: release

             checked  found  score
    bonds          7      0   0.00
    angles         6      0   0.00
    clashes       11      0   0.00
    Not ranked: 0 earlier models within 0.250 Å of 2.000 Å resolution, and it takes 5.

    """
  expect_linked("links.pdb", CommandResult { exit_code: 0, stdout })
}

test "a half-broken disulfide is released" with scenarios {
  stdout = """
    open: release

             checked  found  score
    bonds          4      0   0.00
    angles         2      0   0.00
    clashes        5      0   0.00
    Not ranked: 0 earlier models within 0.250 Å of 2.000 Å resolution, and it takes 5.

    """
  expect_linked("open.pdb", CommandResult { exit_code: 0, stdout })
}

test "SSBOND bonds the pairs up to 2.500 Å, or all if there are none, and LINK bonds all"
    with scenarios {
  stdout = """
    sulfurs: revise
    - there's a severe finding among the bonds
    - the score for bonds is over 30.00
    - there's a severe finding among the clashes
    - the score for clashes is over 40.00

             checked  found   score
    bonds          5      4  800.00
    angles         0      0    0.00
    clashes        9      1  111.12
    Not ranked: 0 earlier models within 0.250 Å of 2.000 Å resolution, and it takes 5.

    Spot 1: C/CYS3, D/CYS40
      severe bond C/CYS3/SG D/CYS40/SG:B: 5.000 Å, 148.500 σ from 2.030 Å
      severe bond C/CYS3/SG D/CYS40/SG:A: 2.501 Å, 23.550 σ from 2.030 Å

    Spot 2: A/CYS3, B/CYS40
      severe bond A/CYS3/SG B/CYS40/SG:A: 2.500 Å, 23.500 σ from 2.030 Å
      severe clash A/CYS3/SG B/CYS40/SG:B: 2.501 Å apart, overlapping by 1.099 Å

    Spot 3: E/CYS3, F/CYS40
      severe bond E/CYS3/SG F/CYS40/SG:B: 6.000 Å, 198.500 σ from 2.030 Å

    """
  expect_linked("sulfurs.pdb", CommandResult { exit_code: 4, stdout })
}

test "LINKR is a link, unless it marks a gap" with scenarios {
  stdout = """
    linkr: revise
    - there's a severe finding among the bonds
    - the score for bonds is over 30.00

             checked  found   score
    bonds          2      1  500.00
    angles         1      0    0.00
    clashes        4      0    0.00
    Not ranked: 0 earlier models within 0.250 Å of 2.000 Å resolution, and it takes 5.

    Spot 1: A/MG101, A/HOH201
      severe bond A/MG101/MG A/HOH201/O: 5.000 Å, 58.000 σ from 2.100 Å

    """
  expect_linked("linkr.pdb", CommandResult { exit_code: 4, stdout })
}

test "a link whose symmetry codes are out of their columns gets no verdict" with scenarios {
  message = "line 2: a symmetry code, in columns 60-65 or 67-72, isn't blank or four to six digits"
  expect_linked("codes.pdb", refusal("codes.pdb: {message}"))
}

test "a file with unknown residues, or with a faulty line, gets no verdict" with scenarios {
  (name, message) = each(
    ("unknown.pdb", "the templates have no residue SO4, no atom ALA/OXT"),
    ("cut.pdb", "line 6: an atom's line ends before column 54"),
    ("ensemble.pdb", "line 5: there's a second MODEL, and only one can be judged"),
    ("spilled.pdb", "line 3: an atom's ATOM or HETATM isn't the first word of its line"),
    ("millions.pdb", "line 2: {overflow}"),
  )
  with_pdb_cases(() => {
    expect run_command("{name} {pdb_options}") == refusal("{name}: {message}")
  })
}

test "a coordinate that overflows its columns gets no verdict" with scenarios {
  coordinates =
    each("   0.000   0.000-1000.319", "   0.000-1000.319   0.000", "-1000.319   0.000   0.000")
  with_pdb_cases(() => {
    change_file("far.pdb", "   0.000   0.000-1000.319", coordinates)
    expect run_command("far.pdb {pdb_options}") == refusal("far.pdb: line 3: {overflow}")
  })
}

test "a TER keeps two molecules apart, wherever its serial number starts" with scenarios {
  stdout = """
    ter: release

             checked  found  score
    bonds          1      0   0.00
    angles         0      0   0.00
    clashes        4      0   0.00
    Not ranked: 3 earlier models within 0.250 Å of 2.000 Å resolution, and it takes 5.

    """
  with_pdb_cases(() => {
    expect run_command("ter.pdb {pdb_options}") == CommandResult { exit_code: 0, stdout }
  })
}

test "a chain that's torn at a TER is released, and a LINK in mid-line is ignored" with scenarios {
  stdout = """
    torn: release

             checked  found  score
    bonds          1      0   0.00
    angles         0      0   0.00
    clashes        4      0   0.00
    Not ranked: 0 earlier models within 0.250 Å of 1.800 Å resolution, and it takes 5.

    """
  with_pdb_cases(() => {
    write_file("peers.json", "[]")
    expect run_command("torn.pdb {pdb_options}") == CommandResult { exit_code: 0, stdout }
  })
}

test "a water that's appended with a byte order mark is still judged" with scenarios {
  stdout = """
    damaged: revise
    - there's a severe finding among the clashes

    {damaged_scores}

    Spot 1: A/ALA8, W/HOH1
      severe clash A/ALA8/CB W/HOH1/O: 2.100 Å apart, overlapping by 1.000 Å
      explained W/HOH1: Half occupied.

    Spot 2: A/ALA2
      angle A/ALA2/N A/ALA2/CA A/ALA2/CB: 119.403°, 6.002 σ from 110.400°
      bond A/ALA2/CA A/ALA2/CB: 1.671 Å, 4.545 σ from 1.521 Å
      explained A/ALA2: Strained by the ligand. The density is clear.

    """
  with_pdb_cases(() => {
    change_file("damaged.pdb", "HETATM", "\u{feff}HETATM")
    expect run_command("damaged.pdb {pdb_options} --explanations explanations.json")
      == CommandResult { exit_code: 4, stdout }
  })
}

test "a water that's indented, or joined to the line before, gets no verdict" with scenarios {
  (joint, line_number) = each(("\n ", 56), ("", 55))
  message = "line {line_number}: an atom's ATOM or HETATM isn't the first word of its line"
  with_pdb_cases(() => {
    change_file("damaged.pdb", "\nHETATM", "{joint}HETATM")
    expect run_command("damaged.pdb {pdb_options} --explanations explanations.json")
      == refusal("damaged.pdb: {message}")
  })
}
