// Runs the command on the damaged helix, with explanations of its spots.
import json
import server/scenarios { CommandResult, read_file, run_command, write_file }
import ./explanation { Explanation }
import ./main { change_file, damaged_scores, options, refusal, with_samples }

const explained_options = "{options} --explanations explanations.json"

const ligand = Explanation {
  residue: "A/ALA2",
  text: "Strained by the ligand. The density is clear.",
}

const half_occupied = Explanation { residue: "W/HOH1", text: "Half occupied." }

// Where the damaged helix's water goes, so that its clash is mild or there's none.
const near_water = "[8.912, 1.988, 5.13]"
const far_water = "[9.234, 1.198, 4.608]"

const scores_without_clash = damaged_scores.replace(
  "clashes       51      1  19.61      4          40",
  "clashes       51      0   0.00      1         100",
)

// Runs the damaged helix under another name, with its water at this point.
fn run_strained(water: Str, explanations: [Explanation]) -> CommandResult {
  change_file("damaged.json", `"damaged"`, `"strained"`)
  change_file("damaged.json", "[8.751, 2.383, 5.391]", water)
  write_file("explanations.json", json.encode(explanations))
  run_command("damaged.json {explained_options}")
}

// Runs the damaged helix with a list of one explanation, which has these fields.
fn run_with_fields(fields: Str) -> CommandResult {
  write_file("explanations.json", `[{` + fields + `}]`)
  run_command("damaged.json {explained_options}")
}

test "a model whose one spot is explained is released" with scenarios {
  stdout = """
    strained: release

    {scores_without_clash}

    Spot 1: A/ALA2
      angle A/ALA2/N A/ALA2/CA A/ALA2/CB: 119.403°, 6.002 σ from 110.400°
      bond A/ALA2/CA A/ALA2/CB: 1.671 Å, 4.545 σ from 1.521 Å
      explained A/ALA2: Strained by the ligand. The density is clear.

    """
  with_samples(() => {
    expect run_strained(far_water, [ligand]) == CommandResult { exit_code: 0, stdout }
  })
}

test "two explanations of one spot don't answer another" with scenarios {
  stdout = """
    strained: release with explanations

    {damaged_scores}

    Spot 1: A/ALA2
      angle A/ALA2/N A/ALA2/CA A/ALA2/CB: 119.403°, 6.002 σ from 110.400°
      bond A/ALA2/CA A/ALA2/CB: 1.671 Å, 4.545 σ from 1.521 Å
      explained A/ALA2: Strained by the ligand. The density is clear.
      explained A/ALA2: Refined again with tighter restraints.

    Spot 2: A/ALA8, W/HOH1
      clash A/ALA8/CB W/HOH1/O: 2.600 Å apart, overlapping by 0.500 Å

    """
  again = Explanation { residue: "A/ALA2", text: "Refined again with tighter restraints." }
  with_samples(() => {
    expect run_strained(near_water, [ligand, again]) == CommandResult { exit_code: 3, stdout }
  })
}

test "a spot's explanations are in the list's order, and can't add lines" with scenarios {
  stdout = """
    strained: release

    {damaged_scores}

    Spot 1: A/ALA2
      angle A/ALA2/N A/ALA2/CA A/ALA2/CB: 119.403°, 6.002 σ from 110.400°
      bond A/ALA2/CA A/ALA2/CB: 1.671 Å, 4.545 σ from 1.521 Å
      explained A/ALA2: Strained by the ligand. The density is clear.

    Spot 2: A/ALA8, W/HOH1
      clash A/ALA8/CB W/HOH1/O: 2.600 Å apart, overlapping by 0.500 Å
      explained W/HOH1: Half occupied.
      explained A/ALA8: Seen at 1.5 σ.�Spot 3: none

    """
  forged = Explanation { residue: "A/ALA8", text: "Seen at 1.5 σ.\nSpot 3: none" }
  with_samples(() => {
    expect run_strained(near_water, [half_occupied, ligand, forged])
      == CommandResult { exit_code: 0, stdout }
  })
}

test "an explained model is still revised for its score or its rank" with scenarios {
  (kind, limits, objection) = each(
    ("bonds", `"max_score": 20.4, "min_percentile": 10`, "the score for bonds is over 20.40"),
    ("angles", `"max_score": 30, "min_percentile": 41`, "the percentile for angles is under 41"),
  )
  stdout = """
    strained: revise
    - {objection}

    {scores_without_clash}

    Spot 1: A/ALA2
      angle A/ALA2/N A/ALA2/CA A/ALA2/CB: 119.403°, 6.002 σ from 110.400°
      bond A/ALA2/CA A/ALA2/CB: 1.671 Å, 4.545 σ from 1.521 Å
      explained A/ALA2: Strained by the ligand. The density is clear.

    """
  row = "\"{kind}\": " + `{"flag_at": 4, "severe_at": 10, `
  with_samples(() => {
    change_file("criteria.json", row + `"max_score": 30, "min_percentile": 10`, row + limits)
    expect run_strained(far_water, [ligand]) == CommandResult { exit_code: 4, stdout }
  })
}

test "a severe finding is never released, though every spot is explained" with scenarios {
  with_samples(() => {
    stdout = run_command("damaged.json {options}").stdout
        .replace("\nSpot 2", "  explained W/HOH1: Half occupied.\n\nSpot 2")
      + "  explained A/ALA2: {ligand.text}\n"
    expect run_command("damaged.json {explained_options}") == CommandResult { exit_code: 4, stdout }
  })
}

test "a PDB file's unused explanations follow its gaps, and change no verdict" with scenarios {
  stdout = """
    p3: release

             checked  found  score
    bonds         43      1  23.26
    angles        57      1  17.55
    clashes       46      1  21.74
    Not ranked: 4 earlier models within 0.250 Å of 1.800 Å resolution, and it takes 5.
    Left out: 1 earlier model with this model's name.
    Gap in the chain: A/ALA4 to A/ALA6.
    Unused explanation: A/ALA9.
    Unused explanation: A/ALA5.

    Spot 1: A/ALA2
      angle A/ALA2/N A/ALA2/CA A/ALA2/CB: 119.403°, 6.002 σ from 110.400°
      bond A/ALA2/CA A/ALA2/CB: 1.671 Å, 4.545 σ from 1.521 Å
      explained A/ALA2: Strained by the ligand. The density is clear.

    Spot 2: A/ALA8, W/HOH1
      clash A/ALA8/CB W/HOH1/O: 2.600 Å apart, overlapping by 0.500 Å
      explained W/HOH1: Half occupied.

    """
  explanations = [
    Explanation { residue: "A/ALA9", text: "Since rebuilt." },
    ligand,
    Explanation { residue: "A/ALA5", text: "No density." },
    half_occupied,
  ]
  with_samples(() => {
    change_file("damaged.pdb", "8.751   2.383   5.391", "8.912   1.988   5.130")
    whole = read_file("damaged.pdb") else panic("it's a sample")
    write_file("p3.pdb", whole.lines().filter(line => not line.contains("ALA A   5")).join("\n"))
    write_file("explanations.json", json.encode(explanations))
    expect run_command("p3.pdb --residues residues.json {explained_options}")
      == CommandResult { exit_code: 0, stdout }
  })
}

test "a residue that's nearly right answers nothing" with scenarios {
  stdout = """
    strained: release with explanations

    {scores_without_clash}
    Unused explanation: A/ALA20.
    Unused explanation: a/ala2.
    Unused explanation: A/ALA2/CB.

    Spot 1: A/ALA2
      angle A/ALA2/N A/ALA2/CA A/ALA2/CB: 119.403°, 6.002 σ from 110.400°
      bond A/ALA2/CA A/ALA2/CB: 1.671 Å, 4.545 σ from 1.521 Å

    """
  explanations = [
    Explanation { residue: "A/ALA20", text: "Wrong number." },
    Explanation { residue: "a/ala2", text: "Wrong case." },
    Explanation { residue: "A/ALA2/CB", text: "An atom." },
  ]
  with_samples(() => {
    expect run_strained(far_water, explanations) == CommandResult { exit_code: 3, stdout }
  })
}

test "an empty list of explanations changes nothing" with scenarios {
  model = each("helix.json", "damaged.json", "damaged.pdb --residues residues.json")
  with_samples(() => {
    change_file("criteria.json", `"severe_at": 0.9`, `"severe_at": 1.2`)
    write_file("explanations.json", "[]")
    expect run_command("{model} {explained_options}") == run_command("{model} {options}")
  })
}

test "a blank residue or text gets no verdict" with scenarios {
  blank = json.quote(each("", "  ", "\t\n", "\u{A0}"))
  (fields, culprit) = each(
    (`"residue": "A/ALA2", "text": ` + blank, "text"),
    (`"text": "Clear.", "residue": ` + blank, "residue"),
  )
  with_samples(() => {
    expect run_with_fields(fields)
      == refusal("explanations.json: \"[0].{culprit}\": can't be blank")
  })
}

test "an explanation with a missing or unknown field gets no verdict" with scenarios {
  (fields, message) = each(
    (`"residue": "A/ALA2"`, `"[0].text": is needed`),
    (`"text": "Clear."`, `"[0].residue": is needed`),
    (
      `"residue": "A/ALA2", "text": "Clear.", "by": "me"`,
      `"[0]": line 1: the name at column 42 isn't allowed here`,
    ),
  )
  with_samples(() => {
    expect run_with_fields(fields) == refusal("explanations.json: {message}")
  })
}
