// These tests run the real main on a simulated machine that has the files in sample/.
import server/scenarios { CommandResult, read_file, run_command, write_file }
import ./criteria { PerKind }
import ./fixtures { peer }

const samples = embed "../sample/"
const options = "--tables tables.json --peers peers.json --criteria criteria.json"

fn with_samples(scene: fn()) {
  scenarios.run(main, autostart: false, () => {
    for (name, contents) in samples { write_file(name, contents) }
    scene()
  })
}

fn change_file(name: Str, from: Str, to: Str) {
  text = read_file(name) else panic("it's a sample")
  expect text.contains(from)
  write_file(name, text.replace(from, to))
}

test "a sound helix is released" with scenarios {
  with_samples(() => {
    outcome = run_command("helix.json {options}")
    expect outcome.exit_code == 0 and outcome.stdout.starts_with("helix: release\n")
  })
}

test "a damaged helix has to be revised" with scenarios {
  stdout = """
    damaged: revise
    - there's a severe finding among the clashes

             checked  found  score  place  percentile
    bonds         49      1  20.41      5          20
    angles        67      1  14.93      4          40
    clashes       51      1  19.61      4          40
    Ranked against 5 earlier models within 0.250 Å of 1.800 Å resolution.

    Spot 1: A/ALA8, W/HOH1
      severe clash A/ALA8/CB W/HOH1/O: 2.100 Å apart, overlapping by 1.000 Å

    Spot 2: A/ALA2
      angle A/ALA2/N A/ALA2/CA A/ALA2/CB: 119.403°, 6.002 σ from 110.400°
      bond A/ALA2/CA A/ALA2/CB: 1.671 Å, 4.545 σ from 1.521 Å

    """
  with_samples(() => {
    expect run_command("damaged.json {options}") == CommandResult { exit_code: 4, stdout }
  })
}

test "milder criteria release it with explanations" with scenarios {
  with_samples(() => {
    change_file("criteria.json", `"severe_at": 0.9`, `"severe_at": 1.2`)
    outcome = run_command("damaged.json {options}")
    expect outcome.exit_code == 3
      and outcome.stdout.starts_with("damaged: release with explanations\n")
  })
}

// Checks the helix after one change to a file.
fn expect_refusal(name: Str, from: Str, to: Str, message: Str) {
  with_samples(() => {
    change_file(name, from, to)
    expect run_command("helix.json {options}")
      == CommandResult { exit_code: 2, stderr: "release-check: {message}\n" }
  })
}

test "inputs that don't fit together get no verdict" with scenarios {
  (name, from, to, message) = each(
    ("helix.json", "[1, 2]", "[1, 99]", "a bond names atom 99, which isn't in the model"),
    ("helix.json", `"serial": 2,`, `"serial": 1,`, "two atoms have the serial number 1"),
    ("tables.json", `["C", "O"]`, `["C", "S"]`, "the tables have no row for C-O"),
    ("tables.json", `["C", "NH1"]`, `["O", "C"]`, "the tables have rows for O-C that disagree"),
    ("helix.json", "[1, 2]", "[2, 2]", "atom 2 is bonded to itself"),
    ("peers.json", "p2", "p1", "two peers are named p1"),
  )
  expect_refusal(name, from, to, message)
}

test "a value that's out of range or misspelled gets no verdict" with scenarios {
  (name, from, to, message) = each(
    (
      "criteria.json",
      "0.9",
      "0.3",
      `criteria.json: "limits.clashes": severe_at can't be below flag_at`,
    ),
    (
      "helix.json",
      "[0.0, 0.0, 0.0]",
      "[0, 0, 1e6]",
      `helix.json: "atoms[0].position": must have coordinates from -100000 to 100000`,
    ),
    ("peers.json", "1.25", "-1", `peers.json: "[0].scores.clashes": must be at least 0`),
    (
      "tables.json",
      "is_donor",
      "donor",
      `tables.json: "atom_types[0]": line 3: the name at column 37 isn't allowed here. `
        + "Did you mean is_donor?",
    ),
    (
      "tables.json",
      `"sigma": 0.019`,
      `"sigma": 0.019, "also": []`,
      `tables.json: "lengths[0]": line 11: the name at column 64 isn't allowed here`,
    ),
  )
  expect_refusal(name, from, to, message)
}

test "a bond between alternate conformations gets no verdict" with scenarios {
  with_samples(() => {
    change_file("helix.json", `"serial": 1,`, `"serial": 1, "alternate": "A",`)
    change_file("helix.json", `"serial": 2,`, `"serial": 2, "alternate": "B",`)
    expect run_command("helix.json {options}") == CommandResult {
      exit_code: 2,
      stderr: "release-check: atoms 1 and 2 are bonded, but are in different alternate conformations\n",
    }
  })
}

// PDB files write a space for no alternate, and mmCIF files a dot or a question mark.
test "a placeholder for no alternate can't hide a clash" with scenarios {
  placeholder = each(" ", ".", "?")
  with_samples(() => {
    change_file("damaged.json", `"position"`, "\"alternate\": \"{placeholder}\", \"position\"")
    change_file(
      "damaged.json",
      "\"OW\", \"alternate\": \"{placeholder}\"",
      `"OW", "alternate": "A"`,
    )
    expect run_command("damaged.json {options}") == CommandResult {
      exit_code: 2,
      stderr: `release-check: damaged.json: "atoms[0].alternate": `
        + "must be letters or digits, or empty if the atom has no alternate\n",
    }
  })
}

test "a command line without criteria gets no verdict" with scenarios {
  with_samples(() => {
    outcome = run_command("helix.json --tables tables.json --peers peers.json")
    expect outcome.exit_code == 2 and outcome.stdout == "" and outcome.stderr.contains("--criteria")
  })
}

test "a missing or empty model gets no verdict" with scenarios {
  with_samples(() => {
    expect run_command("x {options}")
      == CommandResult { exit_code: 2, stderr: "release-check: \"x\": no such file or folder\n" }

    write_file("x", `{"name": "x", "resolution": 2, "atoms": [], "bonds": []}`)
    expect run_command("x {options}") == CommandResult {
      exit_code: 2,
      stderr: "release-check: x: a model needs at least one atom\n",
    }
  })
}

const pdb_options = "--residues residues.json {options}"

test "the damaged helix gets the same report from its PDB file" with scenarios {
  with_samples(() => {
    expected = run_command("damaged.json {options}")
    expect expected.exit_code == 4 and run_command("damaged.pdb {pdb_options}") == expected
  })
}

test model_name {
  "1abc.pdb"         => "1abc"
  "/in/stray.v2.pdb" => "stray.v2"
  "../in.d/model"    => "model"
  "in/.hidden"       => ".hidden"
}

test "a PDB file or a template that's faulty gets no verdict" with scenarios {
  (name, from, to, message) = each(
    (
      "damaged.pdb",
      "ATOM      2  CA",
      "ATOM      2  N ",
      "line 6: an earlier atom has this residue and name, and can be there with it",
    ),
    ("damaged.pdb", " CB  ALA", " HB  ALA", "the templates have no atom ALA/HB"),
    ("damaged.pdb", "RESOLUTION.", "", "REMARK 2 gives no resolution, and none was supplied"),
    ("residues.json", "VAL", "TRP", "two templates are named TRP"),
    (
      "residues.json",
      `"OD2", "type"`,
      `"OD1", "type"`,
      "the template for ASP has two atoms named OD1",
    ),
    ("residues.json", `["CB", "SG"]`, `["SG", "SG"]`, "the template for CYS bonds SG to itself"),
    (
      "residues.json",
      `"HOH",`,
      `"HOH", "head": "N",`,
      "the template for HOH names N, which isn't one of its atoms",
    ),
    (
      "residues.json",
      `"tail"`,
      `"tale"`,
      `"[0]": line 3: the name at column 33 isn't allowed here`,
    ),
  )
  with_samples(() => {
    change_file(name, from, to)
    expect run_command("damaged.pdb {pdb_options}")
      == CommandResult { exit_code: 2, stderr: "release-check: {name}: {message}\n" }
  })
}

test "a resolution has to be valid, and is only for a PDB file" with scenarios {
  arguments = each(
    "damaged.json {options} --resolution 1.8",
    "damaged.pdb {pdb_options} --resolution={each("0", "-1", "1.8001", "fine", "")}",
  )
  with_samples(() => {
    outcome = run_command(arguments)
    expect outcome.exit_code == 2 and outcome.stdout == "" and outcome.stderr.contains("resolution")
  })
}

const pdb_cases = embed "../test/pdb/"

// These have templates of their own, in place of the sample's.
fn with_pdb_cases(scene: fn()) {
  with_samples(() => {
    for (name, contents) in pdb_cases { write_file(name, contents) }
    scene()
  })
}

test "a PDB file's folder, ANISOU and CONECT change nothing" with scenarios {
  with_pdb_cases(() => {
    anisou = "ANISOU    1  N   ALA A   1     2406   1892   1614    198    519   -328       N"
    change_file("damaged.pdb", "ATOM      2", "{anisou}\nATOM      2")
    change_file("damaged.pdb", "END\n", "CONECT    1   50\nEND\n")
    write_file("in/damaged.pdb", read_file("damaged.pdb") else panic("it's a sample"))
    expect run_command("in/damaged.pdb {pdb_options}") == run_command("damaged.json {options}")
  })
}

test "an atom that has strayed from its residue is still bonded" with scenarios {
  stdout = """
    stray.v2: revise
    - there's a severe finding among the bonds
    - the score for bonds is over 30.00
    - the percentile for bonds is under 10
    - there's a severe finding among the angles
    - the score for angles is over 30.00
    - the percentile for angles is under 10

             checked  found   score  place  percentile
    bonds         13      1   76.93      6           0
    angles        16      2  125.00      6           0
    clashes       14      0    0.00      1         100
    Ranked against 5 earlier models within 0.250 Å of 1.800 Å resolution.

    Spot 1: A/ALA1001
      severe bond A/ALA1001/CA A/ALA1001/CB: 91.402 Å, 2723.666 σ from 1.521 Å
      severe angle A/ALA1001/C A/ALA1001/CA A/ALA1001/CB: 132.122°, 14.414 σ from 110.500°
      angle A/ALA1001/N A/ALA1001/CA A/ALA1001/CB: 101.080°, 6.213 σ from 110.400°

    """
  with_pdb_cases(() => {
    expect run_command("stray.v2.pdb --resolution 1.8 {pdb_options}")
      == CommandResult { exit_code: 4, stdout }
  })
}

test "a gap is reported, and changes no verdict" with scenarios {
  stdout = """
    p3: release

             checked  found  score
    bonds         32      0   0.00
    angles        40      0   0.00
    clashes       35      0   0.00
    Not ranked: 4 earlier models within 0.250 Å of 1.800 Å resolution, and it takes 5.
    Left out: 1 earlier model with this model's name.
    Gap in the chain: A/ALA2 to A/ALA5.

    """
  with_pdb_cases(() => {
    expect run_command("p3.pdb {pdb_options}") == CommandResult { exit_code: 0, stdout }
  })
}

test "a jump in numbering is bonded up to 2.500 Å, and the next number at any distance"
    with scenarios {
  stdout = """
    edges: revise
    - there's a severe finding among the bonds
    - the score for bonds is over 30.00
    - the score for clashes is over 40.00

             checked  found    score
    bonds          2      2  1000.00
    angles         0      0     0.00
    clashes        6      1   166.67
    Not ranked: 0 earlier models within 0.250 Å of 2.000 Å resolution, and it takes 5.
    Gap in the chain: B/ALA1 to B/ALA5.

    Spot 1: C/ALA1, C/ALA2
      severe bond C/ALA1/C C/ALA2/N: 9.000 Å, 547.928 σ from 1.329 Å

    Spot 2: A/ALA1, A/ALA5
      severe bond A/ALA1/C A/ALA5/N: 2.500 Å, 83.642 σ from 1.329 Å

    Spot 3: B/ALA1, B/ALA5
      clash B/ALA1/C B/ALA5/N: 2.501 Å apart, overlapping by 0.699 Å

    """
  with_pdb_cases(() => {
    write_file("peers.json", "[]")
    expect run_command("edges.pdb --resolution 2 {pdb_options}")
      == CommandResult { exit_code: 4, stdout }
  })
}

test "alternates of different residues are each bonded into the chain" with scenarios {
  stdout = """
    alternates: release with explanations

             checked  found  score
    bonds         20      1  50.00
    angles        28      0   0.00
    clashes       20      0   0.00
    Not ranked: 0 earlier models within 0.250 Å of 2.000 Å resolution, and it takes 5.

    Spot 1: A/ALA3
      bond A/ALA3/CA A/ALA3/CB:B: 1.674 Å, 4.636 σ from 1.521 Å

    """
  with_pdb_cases(() => {
    write_file("peers.json", "[]")
    bond_limits = `"bonds": {"flag_at": 4, "severe_at": 10, "max_score": `
    change_file("criteria.json", bond_limits + "30", bond_limits + "100")
    expect run_command("alternates.pdb {pdb_options}") == CommandResult { exit_code: 3, stdout }
  })
}

// Checks a case of test/pdb/ with no peers, and the tables for disulfides and metal sites.
fn expect_linked(name: Str, expected: CommandResult) {
  with_pdb_cases(() => {
    write_file("peers.json", "[]")
    write_file("tables.json", read_file("link_tables.json") else panic("it's a case"))
    expect run_command("{name} {pdb_options}") == expected
  })
}

test "a disulfide and a metal site are bonded by SSBOND and LINK" with scenarios {
  stdout = """
    links: release

             checked  found  score
    bonds          7      0   0.00
    angles         6      0   0.00
    clashes       11      0   0.00
    Not ranked: 0 earlier models within 0.250 Å of 2.000 Å resolution, and it takes 5.

    """
  expect_linked("links.pdb", CommandResult { exit_code: 0, stdout })
}

test "a half-broken disulfide is released" with scenarios {
  stdout = """
    open: release

             checked  found  score
    bonds          4      0   0.00
    angles         2      0   0.00
    clashes        5      0   0.00
    Not ranked: 0 earlier models within 0.250 Å of 2.000 Å resolution, and it takes 5.

    """
  expect_linked("open.pdb", CommandResult { exit_code: 0, stdout })
}

test "SSBOND bonds the pairs up to 2.500 Å, or all if there are none, and LINK bonds all"
    with scenarios {
  stdout = """
    sulfurs: revise
    - there's a severe finding among the bonds
    - the score for bonds is over 30.00
    - there's a severe finding among the clashes
    - the score for clashes is over 40.00

             checked  found   score
    bonds          5      4  800.00
    angles         0      0    0.00
    clashes        9      1  111.12
    Not ranked: 0 earlier models within 0.250 Å of 2.000 Å resolution, and it takes 5.

    Spot 1: C/CYS3, D/CYS40
      severe bond C/CYS3/SG D/CYS40/SG:B: 5.000 Å, 148.500 σ from 2.030 Å
      severe bond C/CYS3/SG D/CYS40/SG:A: 2.501 Å, 23.550 σ from 2.030 Å

    Spot 2: A/CYS3, B/CYS40
      severe bond A/CYS3/SG B/CYS40/SG:A: 2.500 Å, 23.500 σ from 2.030 Å
      severe clash A/CYS3/SG B/CYS40/SG:B: 2.501 Å apart, overlapping by 1.099 Å

    Spot 3: E/CYS3, F/CYS40
      severe bond E/CYS3/SG F/CYS40/SG:B: 6.000 Å, 198.500 σ from 2.030 Å

    """
  expect_linked("sulfurs.pdb", CommandResult { exit_code: 4, stdout })
}

test "LINKR is a link, unless it marks a gap" with scenarios {
  stdout = """
    linkr: revise
    - there's a severe finding among the bonds
    - the score for bonds is over 30.00

             checked  found   score
    bonds          2      1  500.00
    angles         1      0    0.00
    clashes        4      0    0.00
    Not ranked: 0 earlier models within 0.250 Å of 2.000 Å resolution, and it takes 5.

    Spot 1: A/MG101, A/HOH201
      severe bond A/MG101/MG A/HOH201/O: 5.000 Å, 58.000 σ from 2.100 Å

    """
  expect_linked("linkr.pdb", CommandResult { exit_code: 4, stdout })
}

test "a link whose symmetry codes are out of their columns gets no verdict" with scenarios {
  message = "line 2: a symmetry code, in columns 60-65 or 67-72, isn't blank or four to six digits"
  stderr = "release-check: codes.pdb: {message}\n"
  expect_linked("codes.pdb", CommandResult { exit_code: 2, stderr })
}

test "unknown residues, and a file that's cut short, get no verdict" with scenarios {
  (name, message) = each(
    ("unknown.pdb", "the templates have no residue SO4, no atom ALA/OXT"),
    ("cut.pdb", "line 6: an atom's line ends before column 54"),
  )
  with_pdb_cases(() => {
    expect run_command("{name} {pdb_options}")
      == CommandResult { exit_code: 2, stderr: "release-check: {name}: {message}\n" }
  })
}

test "a coordinate that overflows its columns gets no verdict" with scenarios {
  coordinates =
    each("   0.000   0.000-1000.319", "   0.000-1000.319   0.000", "-1000.319   0.000   0.000")
  message = "a coordinate overflows its eight columns, or isn't a number from -100000 to 100000"
  with_pdb_cases(() => {
    change_file("far.pdb", "   0.000   0.000-1000.319", coordinates)
    expect run_command("far.pdb {pdb_options}")
      == CommandResult { exit_code: 2, stderr: "release-check: far.pdb: line 3: {message}\n" }
  })
}

test "a TER keeps two molecules apart, wherever its serial number starts" with scenarios {
  stdout = """
    large: release

             checked  found  score
    bonds          1      0   0.00
    angles         0      0   0.00
    clashes        4      0   0.00
    Not ranked: 3 earlier models within 0.250 Å of 2.000 Å resolution, and it takes 5.

    """
  with_pdb_cases(() => {
    expect run_command("large.pdb {pdb_options}") == CommandResult { exit_code: 0, stdout }
  })
}

const joined_options = "{pdb_options} --explanations explanations.json"

test "a water that's appended with a byte order mark is still judged" with scenarios {
  stdout = """
    damaged: revise
    - there's a severe finding among the clashes

             checked  found  score  place  percentile
    bonds         49      1  20.41      5          20
    angles        67      1  14.93      4          40
    clashes       51      1  19.61      4          40
    Ranked against 5 earlier models within 0.250 Å of 1.800 Å resolution.

    Spot 1: A/ALA8, W/HOH1
      severe clash A/ALA8/CB W/HOH1/O: 2.100 Å apart, overlapping by 1.000 Å
      explained W/HOH1: Half occupied.

    Spot 2: A/ALA2
      angle A/ALA2/N A/ALA2/CA A/ALA2/CB: 119.403°, 6.002 σ from 110.400°
      bond A/ALA2/CA A/ALA2/CB: 1.671 Å, 4.545 σ from 1.521 Å
      explained A/ALA2: Strained by the ligand. The density is clear.

    """
  with_pdb_cases(() => {
    change_file("damaged.pdb", "HETATM", "\u{feff}HETATM")
    expect run_command("damaged.pdb {joined_options}") == CommandResult { exit_code: 4, stdout }
  })
}

test "a water that's indented, or joined to the line before, gets no verdict" with scenarios {
  (joint, line_number) = each(("\n ", 56), ("", 55))
  message = "line {line_number}: an atom's ATOM or HETATM isn't the first word of its line"
  with_pdb_cases(() => {
    change_file("damaged.pdb", "\nHETATM", "{joint}HETATM")
    expect run_command("damaged.pdb {joined_options}")
      == CommandResult { exit_code: 2, stderr: "release-check: damaged.pdb: {message}\n" }
  })
}

const explained_options = "{options} --explanations explanations.json"

const ligand = Explanation {
  residue: "A/ALA2",
  text: "Strained by the ligand. The density is clear.",
}

const half_occupied = Explanation { residue: "W/HOH1", text: "Half occupied." }

// Where the damaged helix's water goes, so that its clash is mild or there's none.
const near_water = "[8.912, 1.988, 5.13]"
const far_water = "[9.234, 1.198, 4.608]"

fn run_strained(water: Str, explanations: [Explanation]) -> CommandResult {
  change_file("damaged.json", `"damaged"`, `"strained"`)
  change_file("damaged.json", "[8.751, 2.383, 5.391]", water)
  write_file("explanations.json", json.encode(explanations))
  run_command("damaged.json {explained_options}")
}

test "a model whose one spot is explained is released" with scenarios {
  stdout = """
    strained: release

             checked  found  score  place  percentile
    bonds         49      1  20.41      5          20
    angles        67      1  14.93      4          40
    clashes       51      0   0.00      1         100
    Ranked against 5 earlier models within 0.250 Å of 1.800 Å resolution.

    Spot 1: A/ALA2
      angle A/ALA2/N A/ALA2/CA A/ALA2/CB: 119.403°, 6.002 σ from 110.400°
      bond A/ALA2/CA A/ALA2/CB: 1.671 Å, 4.545 σ from 1.521 Å
      explained A/ALA2: Strained by the ligand. The density is clear.

    """
  with_samples(() => {
    expect run_strained(far_water, [ligand]) == CommandResult { exit_code: 0, stdout }
  })
}

test "two explanations of one spot don't answer another" with scenarios {
  stdout = """
    strained: release with explanations

             checked  found  score  place  percentile
    bonds         49      1  20.41      5          20
    angles        67      1  14.93      4          40
    clashes       51      1  19.61      4          40
    Ranked against 5 earlier models within 0.250 Å of 1.800 Å resolution.

    Spot 1: A/ALA2
      angle A/ALA2/N A/ALA2/CA A/ALA2/CB: 119.403°, 6.002 σ from 110.400°
      bond A/ALA2/CA A/ALA2/CB: 1.671 Å, 4.545 σ from 1.521 Å
      explained A/ALA2: Strained by the ligand. The density is clear.
      explained A/ALA2: Refined again with tighter restraints.

    Spot 2: A/ALA8, W/HOH1
      clash A/ALA8/CB W/HOH1/O: 2.600 Å apart, overlapping by 0.500 Å

    """
  again = Explanation { residue: "A/ALA2", text: "Refined again with tighter restraints." }
  with_samples(() => {
    expect run_strained(near_water, [ligand, again]) == CommandResult { exit_code: 3, stdout }
  })
}

test "a spot's explanations are in the list's order, and can't add lines" with scenarios {
  stdout = """
    strained: release

             checked  found  score  place  percentile
    bonds         49      1  20.41      5          20
    angles        67      1  14.93      4          40
    clashes       51      1  19.61      4          40
    Ranked against 5 earlier models within 0.250 Å of 1.800 Å resolution.

    Spot 1: A/ALA2
      angle A/ALA2/N A/ALA2/CA A/ALA2/CB: 119.403°, 6.002 σ from 110.400°
      bond A/ALA2/CA A/ALA2/CB: 1.671 Å, 4.545 σ from 1.521 Å
      explained A/ALA2: Strained by the ligand. The density is clear.

    Spot 2: A/ALA8, W/HOH1
      clash A/ALA8/CB W/HOH1/O: 2.600 Å apart, overlapping by 0.500 Å
      explained W/HOH1: Half occupied.
      explained A/ALA8: Seen at 1.5 σ.�Spot 3: none

    """
  forged = Explanation { residue: "A/ALA8", text: "Seen at 1.5 σ.\nSpot 3: none" }
  with_samples(() => {
    expect run_strained(near_water, [half_occupied, ligand, forged])
      == CommandResult { exit_code: 0, stdout }
  })
}

test "an explained model is still revised for its score or its rank" with scenarios {
  (kind, limits, objection) = each(
    ("bonds", `"max_score": 20.4, "min_percentile": 10`, "the score for bonds is over 20.40"),
    ("angles", `"max_score": 30, "min_percentile": 41`, "the percentile for angles is under 41"),
  )
  stdout = """
    strained: revise
    - {objection}

             checked  found  score  place  percentile
    bonds         49      1  20.41      5          20
    angles        67      1  14.93      4          40
    clashes       51      0   0.00      1         100
    Ranked against 5 earlier models within 0.250 Å of 1.800 Å resolution.

    Spot 1: A/ALA2
      angle A/ALA2/N A/ALA2/CA A/ALA2/CB: 119.403°, 6.002 σ from 110.400°
      bond A/ALA2/CA A/ALA2/CB: 1.671 Å, 4.545 σ from 1.521 Å
      explained A/ALA2: Strained by the ligand. The density is clear.

    """
  row = "\"{kind}\": " + `{"flag_at": 4, "severe_at": 10, `
  with_samples(() => {
    change_file("criteria.json", row + `"max_score": 30, "min_percentile": 10`, row + limits)
    expect run_strained(far_water, [ligand]) == CommandResult { exit_code: 4, stdout }
  })
}

test "a severe finding is never released, though every spot is explained" with scenarios {
  with_samples(() => {
    stdout = run_command("damaged.json {options}").stdout
        .replace("\nSpot 2", "  explained W/HOH1: Half occupied.\n\nSpot 2")
      + "  explained A/ALA2: {ligand.text}\n"
    expect run_command("damaged.json {explained_options}") == CommandResult { exit_code: 4, stdout }
  })
}

test "a PDB file's unused explanations follow its gaps, and change no verdict" with scenarios {
  stdout = """
    p3: release

             checked  found  score
    bonds         43      1  23.26
    angles        57      1  17.55
    clashes       46      1  21.74
    Not ranked: 4 earlier models within 0.250 Å of 1.800 Å resolution, and it takes 5.
    Left out: 1 earlier model with this model's name.
    Gap in the chain: A/ALA4 to A/ALA6.
    Unused explanation: A/ALA9.
    Unused explanation: A/ALA5.

    Spot 1: A/ALA2
      angle A/ALA2/N A/ALA2/CA A/ALA2/CB: 119.403°, 6.002 σ from 110.400°
      bond A/ALA2/CA A/ALA2/CB: 1.671 Å, 4.545 σ from 1.521 Å
      explained A/ALA2: Strained by the ligand. The density is clear.

    Spot 2: A/ALA8, W/HOH1
      clash A/ALA8/CB W/HOH1/O: 2.600 Å apart, overlapping by 0.500 Å
      explained W/HOH1: Half occupied.

    """
  explanations = [
    Explanation { residue: "A/ALA9", text: "Since rebuilt." },
    ligand,
    Explanation { residue: "A/ALA5", text: "No density." },
    half_occupied,
  ]
  with_samples(() => {
    change_file("damaged.pdb", "8.751   2.383   5.391", "8.912   1.988   5.130")
    whole = read_file("damaged.pdb") else panic("it's a sample")
    write_file("p3.pdb", whole.lines().filter(line => not line.contains("ALA A   5")).join("\n"))
    write_file("explanations.json", json.encode(explanations))
    expect run_command("p3.pdb --residues residues.json {explained_options}")
      == CommandResult { exit_code: 0, stdout }
  })
}

test "a residue that's nearly right answers nothing" with scenarios {
  stdout = """
    strained: release with explanations

             checked  found  score  place  percentile
    bonds         49      1  20.41      5          20
    angles        67      1  14.93      4          40
    clashes       51      0   0.00      1         100
    Ranked against 5 earlier models within 0.250 Å of 1.800 Å resolution.
    Unused explanation: A/ALA20.
    Unused explanation: a/ala2.
    Unused explanation: A/ALA2/CB.

    Spot 1: A/ALA2
      angle A/ALA2/N A/ALA2/CA A/ALA2/CB: 119.403°, 6.002 σ from 110.400°
      bond A/ALA2/CA A/ALA2/CB: 1.671 Å, 4.545 σ from 1.521 Å

    """
  explanations = [
    Explanation { residue: "A/ALA20", text: "Wrong number." },
    Explanation { residue: "a/ala2", text: "Wrong case." },
    Explanation { residue: "A/ALA2/CB", text: "An atom." },
  ]
  with_samples(() => {
    expect run_strained(far_water, explanations) == CommandResult { exit_code: 3, stdout }
  })
}

test "an empty list of explanations changes nothing" with scenarios {
  model = each("helix.json", "damaged.json", "damaged.pdb --residues residues.json")
  with_samples(() => {
    change_file("criteria.json", `"severe_at": 0.9`, `"severe_at": 1.2`)
    write_file("explanations.json", "[]")
    expect run_command("{model} {explained_options}") == run_command("{model} {options}")
  })
}

// Checks the damaged helix with a list of one explanation, which has these fields.
fn expect_bad_explanation(fields: Str, message: Str) {
  with_samples(() => {
    write_file("explanations.json", `[{` + fields + `}]`)
    expect run_command("damaged.json {explained_options}")
      == CommandResult { exit_code: 2, stderr: "release-check: explanations.json: {message}\n" }
  })
}

test "a blank residue or text gets no verdict" with scenarios {
  blank = json.quote(each("", "  ", "\t\n", "\u{A0}"))
  (fields, culprit) = each(
    (`"residue": "A/ALA2", "text": ` + blank, "text"),
    (`"text": "Clear.", "residue": ` + blank, "residue"),
  )
  expect_bad_explanation(fields, "\"[0].{culprit}\": can't be blank")
}

test "an explanation with a missing or unknown field gets no verdict" with scenarios {
  (fields, message) = each(
    (`"residue": "A/ALA2"`, `"[0].text": is needed`),
    (`"text": "Clear."`, `"[0].residue": is needed`),
    (
      `"residue": "A/ALA2", "text": "Clear.", "by": "me"`,
      `"[0]": line 1: the name at column 42 isn't allowed here`,
    ),
  )
  expect_bad_explanation(fields, message)
}

// The rest are about a magnesium ion at the origin, which is bonded to a water at each position.
fn site_json(waters: [[F64; 3]]) -> Text {
  ion = `{"serial": 1, "residue": {"chain": "A", "number": 301, "name": "MG"}, `
    + `"name": "MG", "type": "MG", "position": [0, 0, 0]}`
  var atoms: List<Text> = [ion], bonds = List<(Int, Int)>()
  for index, position in waters {
    residue = json.object().put("chain", "W").put("number", index + 1).put("name", "HOH").finish()
    atoms.push(
      "\{\"serial\": {index + 2}, \"residue\": {residue}, "
        + "\"name\": \"O\", \"type\": \"OW\", \"position\": {json.encode(position)}}"
    )
    bonds.push((1, index + 2))
  }

  `{"name": "site", "resolution": 1.8, `
    + "\"atoms\": [{atoms.join(", ")}], \"bonds\": {json.encode(bonds)}}"
}

const site_tables = `{"atom_types": [{"name": "MG", "radius": 1.73}, `
  + `{"name": "OW", "radius": 1.4, "is_donor": true, "is_acceptor": true}], `
  + `"lengths": [{"types": ["MG", "OW"], "ideal": 2.07, "sigma": 0.05}], "angles": [ROWS]}`

const site_criteria = `{"limits": {`
  + `"bonds": {"flag_at": 4, "severe_at": 10, "max_score": 1000, "min_percentile": 0}, `
  + `"angles": {"flag_at": 4, "severe_at": 10, "max_score": 1000, "min_percentile": 0}, `
  + `"clashes": {"flag_at": 0.4, "severe_at": 0.9, "max_score": 1000, "min_percentile": 0}}, `
  + `"contacts": {"bonded_within": 3, "hydrogen_bond_allowance": 0.6}, `
  + `"comparison": {"resolution_window": 0.25, "min_peers": 2}}`

// Each of `rows` is the fields of a row for OW-MG-OW, apart from its types.
fn expect_site(waters: [[F64; 3]], rows: [Str], peers: [Peer], expected: CommandResult) {
  angles = rows.map(fields => `{"types": ["OW", "MG", "OW"], ` + fields + "}")
  scenarios.run(main, autostart: false, () => {
    write_file("site.json", site_json(waters))
    write_file("tables.json", site_tables.replace("ROWS", angles.join(", ")))
    write_file("peers.json", json.encode(peers))
    write_file("criteria.json", site_criteria)
    expect run_command("site.json {options}") == expected
  })
}

const square = `"ideal": 90, "sigma": 5`
const square_or_straight = square + `, "also": [{"ideal": 180, "sigma": 6}]`

const octahedron: List<[F64; 3]> = [
  [2.07, 0.0, 0.0],
  [-2.07, 0.0, 0.0],
  [0.0, 2.07, 0.0],
  [0.0, -2.07, 0.0],
  [0.0, 0.0, 2.07],
  [0.0, 0.0, -2.07],
]

test "a namesake is noted up to the edge of the window" with scenarios {
  report = """
    site: release

             checked  found  score
    bonds          3      0   0.00
    angles         3      0   0.00
    clashes        4      0   0.00
    Not ranked: 1 earlier model within 0.250 Å of 1.800 Å resolution, and it takes 2.

    """
  (namesake, note) = each(
    (peer("site", 2.05, 0), "Left out: 1 earlier model with this model's name.\n"),
    (peer("site", 2.051, 0), ""),
  )
  waters = [[2.07, 0.0, 0.0], [0.0, 2.07, 0.0], [0.0, 0.0, 2.07]]
  expect_site(
    waters,
    [each(square, square + `, "also": []`)],
    [peer("p1", 1.7, 0), namesake],
    CommandResult { exit_code: 0, stdout: report + note },
  )
}

test "a perfect octahedral site is released" with scenarios {
  stdout = """
    site: release

             checked  found  score
    bonds          6      0   0.00
    angles        15      0   0.00
    clashes        7      0   0.00
    Not ranked: 0 earlier models within 0.250 Å of 1.800 Å resolution, and it takes 2.

    """
  expect_site(octahedron, [square_or_straight], [], CommandResult { exit_code: 0, stdout })
}

test "each angle of a bent site is judged against its nearest ideal" with scenarios {
  stdout = """
    site: release with explanations

             checked  found   score  place  percentile
    bonds          6      0    0.00      1         100
    angles        15      3  200.00      2          50
    clashes        7      0    0.00      1         100
    Ranked against 2 earlier models within 0.250 Å of 1.800 Å resolution.
    Left out: 1 earlier model with this model's name.

    Spot 1: A/MG301, W/HOH1, W/HOH2, W/HOH3, W/HOH4
      angle W/HOH1/O A/MG301/MG W/HOH3/O: 64.995°, 5.001 σ from 90.000°
      angle W/HOH1/O A/MG301/MG W/HOH4/O: 115.005°, 5.001 σ from 90.000°
      angle W/HOH1/O A/MG301/MG W/HOH2/O: 154.995°, 4.167 σ from 180.000°

    """
  var waters = copy octahedron
  waters[0] = [1.876, 0.875, 0.0]
  worse = Peer {
    name: "p2",
    resolution: 1.9,
    scores: PerKind { bonds: 0, angles: 250, clashes: 0 },
  }

  peers = [peer("p1", 1.7, 0), peer("site", 1.8, 0), worse]
  expect_site(waters, [square_or_straight], peers, CommandResult { exit_code: 3, stdout })
}

// A site of two waters, whose one angle is a finding with this measurement.
fn expect_angle(second_water: [F64; 3], rows: [Str], measurement: Str) {
  stdout = """
    site: release with explanations

             checked  found    score
    bonds          2      0     0.00
    angles         1      1  1000.00
    clashes        3      0     0.00
    Not ranked: 0 earlier models within 0.250 Å of 1.800 Å resolution, and it takes 2.

    Spot 1: A/MG301, W/HOH1, W/HOH2
      angle W/HOH1/O A/MG301/MG W/HOH2/O: {measurement}

    """
  expect_site([octahedron[0], second_water], rows, [], CommandResult { exit_code: 3, stdout })
}

test "an ideal that's more degrees away can be fewer sigmas away" with scenarios {
  row = square + `, "also": [{"ideal": 180, "sigma": 10}]`
  expect_angle([-1.331, 1.586, 0.0], [row], "130.004°, 4.999 σ from 180.000°")
}

test "a tie goes to the smaller ideal, though the first row starts with the larger" with scenarios {
  rows = [
    `"ideal": 180, "sigma": 5, "also": [{"ideal": 90, "sigma": 5}]`,
    `"ideal": 90, "sigma": 5, "also": [{"ideal": 180, "sigma": 5}]`,
  ]
  expect_angle([-1.464, 1.464, 0.0], rows, "135.000°, 9.000 σ from 90.000°")
}

test "a row that lacks another's further ideal disagrees with it" with scenarios {
  stderr = "release-check: the tables have rows for OW-MG-OW that disagree\n"
  expect_site(octahedron, [square_or_straight, square], [], CommandResult { exit_code: 2, stderr })
}

test "a row that gives an ideal twice is refused, even if the model has no angles" with scenarios {
  repeated = each(`90, "sigma": 8`, `90.000, "sigma": 5`, `180, "sigma": 6`, `180, "sigma": 7`)
  row = square + `, "also": [{"ideal": 180, "sigma": 6}, {"ideal": ` + repeated + "}]"
  earlier_rows = each(0, 1)
  stderr = "release-check: tables.json: \"angles[{earlier_rows}]\": gives the same ideal twice\n"
  expect_site(octahedron[..each(1, 6)], [square, row][1 - earlier_rows..], [], CommandResult {
    exit_code: 2,
    stderr,
  })
}
