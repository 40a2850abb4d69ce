// These tests run the real main on a simulated machine that has the files in sample/. They're about
// models in JSON. The main_*.tests files cover the other subjects, with the helpers that are here.
import server/scenarios { CommandResult, read_file, run_command, write_file }

const samples = embed "../sample/"
const json_cases = embed "../test/json/"
pub const options = "--tables tables.json --peers peers.json --criteria criteria.json"

// The damaged helix has one finding of each kind.
pub const damaged_scores = """
           checked  found  score  place  percentile
  bonds         49      1  20.41      5          20
  angles        67      1  14.93      4          40
  clashes       51      1  19.61      4          40
  Ranked against 5 earlier models within 0.250 Å of 1.800 Å resolution.
  """

pub fn with_command(scene: fn()) { scenarios.run(main, autostart: false, scene) }

pub fn with_samples(scene: fn()) {
  with_command(() => {
    for (name, contents) in samples { write_file(name, contents) }
    scene()
  })
}

pub fn change_file(name: Str, from: Str, to: Str) {
  text = read_file(name) else panic("it's a sample")
  expect text.contains(from)
  write_file(name, text.replace(from, to))
}

// The models in test/json/ are so small that any finding would put a score over the sample's limit.
fn with_json_cases(scene: fn()) {
  with_samples(() => {
    for (name, contents) in json_cases { write_file(name, contents) }
    write_file("peers.json", "[]")
    for limit in [30, 40] {
      change_file("criteria.json", "\"max_score\": {limit}", `"max_score": 1000`)
    }

    scene()
  })
}

// How the command ends when it gives no verdict.
pub fn refusal(message: Str) -> CommandResult {
  CommandResult { exit_code: 2, stderr: "release-check: {message}\n" }
}

// A mistake on the command line is worded by std/cli, so only its subject is checked.
pub fn expect_usage_error(arguments: Str, subject: Str) {
  with_samples(() => {
    outcome = run_command(arguments)
    expect outcome.exit_code == 2 and outcome.stdout == "" and outcome.stderr.contains(subject)
  })
}

test "a sound helix is released" with scenarios {
  with_samples(() => {
    outcome = run_command("helix.json {options}")
    expect outcome.exit_code == 0 and outcome.stdout.starts_with("helix: release\n")
  })
}

test "a damaged helix has to be revised" with scenarios {
  stdout = """
    damaged: revise
    - there's a severe finding among the clashes

    {damaged_scores}

    Spot 1: A/ALA8, W/HOH1
      severe clash A/ALA8/CB W/HOH1/O: 2.100 Å apart, overlapping by 1.000 Å

    Spot 2: A/ALA2
      angle A/ALA2/N A/ALA2/CA A/ALA2/CB: 119.403°, 6.002 σ from 110.400°
      bond A/ALA2/CA A/ALA2/CB: 1.671 Å, 4.545 σ from 1.521 Å

    """
  with_samples(() => {
    expect run_command("damaged.json {options}") == CommandResult { exit_code: 4, stdout }
  })
}

test "milder criteria release it with explanations" with scenarios {
  with_samples(() => {
    change_file("criteria.json", `"severe_at": 0.9`, `"severe_at": 1.2`)
    outcome = run_command("damaged.json {options}")
    expect outcome.exit_code == 3
      and outcome.stdout.starts_with("damaged: release with explanations\n")
  })
}

test "an alternate clashes with an atom that only its rival is bonded to" with scenarios {
  stdout = """
    rivals: revise
    - there's a severe finding among the clashes

             checked  found   score
    bonds          3      0    0.00
    angles         1      0    0.00
    clashes        4      1  250.00
    Not ranked: 0 earlier models within 0.250 Å of 1.800 Å resolution, and it takes 5.

    Spot 1: H/LIG100, H/LIG100A
      severe clash H/LIG100/C2:B H/LIG100A/C3: 1.500 Å apart, overlapping by 1.900 Å

    """
  with_json_cases(() => {
    write_file("tables.json", read_file("carbon_tables.json") else panic("it's a case"))
    expect run_command("rivals.json {options}") == CommandResult { exit_code: 4, stdout }
  })
}

test "only a donor and an acceptor get the allowance, and clash at the threshold" with scenarios {
  stdout = """
    contacts: release with explanations

             checked  found   score
    bonds          0      0    0.00
    angles         0      0    0.00
    clashes        6      2  333.34
    Not ranked: 0 earlier models within 0.250 Å of 1.800 Å resolution, and it takes 5.

    Spot 1: C/ALA1, C/SO4(301)
      clash C/ALA1/O C/SO4(301)/O1: 2.300 Å apart, overlapping by 0.500 Å

    Spot 2: B/ALA1, B/SO4(301)
      clash B/ALA1/N B/SO4(301)/O1: 1.950 Å apart, overlapping by 0.400 Å

    """
  with_json_cases(() => {
    expect run_command("contacts.json {options}") == CommandResult { exit_code: 3, stdout }
  })
}

test "spots whose weights round alike are in the order of their first findings" with scenarios {
  stdout = """
    ties: release with explanations

             checked  found    score
    bonds          2      2  1000.00
    angles         0      0     0.00
    clashes        6      1   166.67
    Not ranked: 0 earlier models within 0.250 Å of 1.800 Å resolution, and it takes 5.

    Spot 1: A/ALA1
      bond A/ALA1/C A/ALA1/O: 1.314 Å, 4.150 σ from 1.231 Å

    Spot 2: B/ALA1
      bond B/ALA1/CA B/ALA1/CB: 1.658 Å, 4.151 σ from 1.521 Å

    Spot 3: W/HOH1, W/HOH2
      clash W/HOH1/O W/HOH2/O: 1.785 Å apart, overlapping by 0.415 Å

    """
  with_json_cases(() => {
    expect run_command("ties.json {options}") == CommandResult { exit_code: 3, stdout }
  })
}

test "a bond that the tables don't cover gets no verdict" with scenarios {
  with_json_cases(() => {
    expect run_command("uncovered.json {options}") == refusal("the tables have no row for CH3E-O")
  })
}

test "inputs that don't fit together get no verdict" with scenarios {
  (name, from, to, message) = each(
    ("helix.json", "[1, 2]", "[1, 99]", "a bond names atom 99, which isn't in the model"),
    ("helix.json", `"serial": 2,`, `"serial": 1,`, "two atoms have the serial number 1"),
    ("tables.json", `["C", "O"]`, `["C", "S"]`, "the tables have no row for C-O"),
    ("tables.json", `["C", "NH1"]`, `["O", "C"]`, "the tables have rows for O-C that disagree"),
    ("helix.json", "[1, 2]", "[2, 2]", "atom 2 is bonded to itself"),
    ("peers.json", "p2", "p1", "two peers are named p1"),
  )
  with_samples(() => {
    change_file(name, from, to)
    expect run_command("helix.json {options}") == refusal(message)
  })
}

test "a value that's out of range or misspelled gets no verdict" with scenarios {
  (name, from, to, message) = each(
    (
      "criteria.json",
      "0.9",
      "0.3",
      `criteria.json: "limits.clashes": severe_at can't be below flag_at`,
    ),
    (
      "helix.json",
      "[0.0, 0.0, 0.0]",
      "[0, 0, 1e6]",
      `helix.json: "atoms[0].position": must have coordinates from -100000 to 100000`,
    ),
    ("peers.json", "1.25", "-1", `peers.json: "[0].scores.clashes": must be at least 0`),
    (
      "tables.json",
      "is_donor",
      "donor",
      `tables.json: "atom_types[0]": line 3: the name at column 37 isn't allowed here. `
        + "Did you mean is_donor?",
    ),
    (
      "tables.json",
      `"sigma": 0.019`,
      `"sigma": 0.019, "also": []`,
      `tables.json: "lengths[0]": line 11: the name at column 64 isn't allowed here`,
    ),
  )
  with_samples(() => {
    change_file(name, from, to)
    expect run_command("helix.json {options}") == refusal(message)
  })
}

test "a bond between alternate conformations gets no verdict" with scenarios {
  with_samples(() => {
    change_file("helix.json", `"serial": 1,`, `"serial": 1, "alternate": "A",`)
    change_file("helix.json", `"serial": 2,`, `"serial": 2, "alternate": "B",`)
    expect run_command("helix.json {options}")
      == refusal("atoms 1 and 2 are bonded, but are in different alternate conformations")
  })
}

// PDB files write a space for no alternate, and mmCIF files a dot or a question mark.
test "a placeholder for no alternate can't hide a clash" with scenarios {
  placeholder = each(" ", ".", "?")
  with_samples(() => {
    change_file("damaged.json", `"position"`, "\"alternate\": \"{placeholder}\", \"position\"")
    change_file(
      "damaged.json",
      "\"OW\", \"alternate\": \"{placeholder}\"",
      `"OW", "alternate": "A"`,
    )
    expect run_command("damaged.json {options}") == refusal(
      `damaged.json: "atoms[0].alternate": `
        + "must be letters or digits, or empty if the atom has no alternate"
    )
  })
}

test "a command line without criteria gets no verdict" with scenarios {
  expect_usage_error("helix.json --tables tables.json --peers peers.json", "--criteria")
}

test "a missing or empty model gets no verdict" with scenarios {
  with_samples(() => {
    expect run_command("x {options}") == refusal(`"x": no such file or folder`)

    write_file("x", `{"name": "x", "resolution": 2, "atoms": [], "bonds": []}`)
    expect run_command("x {options}") == refusal("x: a model needs at least one atom")
  })
}

test model_name {
  "1abc.pdb"         => "1abc"
  "/in/stray.v2.pdb" => "stray.v2"
  "../in.d/model"    => "model"
  "in/.hidden"       => ".hidden"
}
