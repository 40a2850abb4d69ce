import ./explanation { Explanation }
import ./fixtures {
  carbon, explanation_of, model_of, on_x_axis, peer, residue, simple_tables, usual_criteria,
}
import ./model { Residue }
import ./ranking { Peer }

fn text_for(model: Model, peers: [Peer] = [], explanations: [Explanation] = []) -> Text {
  render(
    release_check.check(model, simple_tables(), peers, usual_criteria(), explanations),
    model,
    usual_criteria(),
  )
}

test "a report with too few peers has no ranks, and says why" {
  expect text_for(model_of([carbon(1)]), [peer("a", 2, 0)]) == """
    model: release

             checked  found  score
    bonds          0      0   0.00
    angles         0      0   0.00
    clashes        1      0   0.00
    Not ranked: 1 earlier model within 0.250 Å of 2.000 Å resolution, and it takes 3.

    """
}

test "it takes one peer to rank a model, even if the minimum is 0" {
  var criteria = usual_criteria()
  criteria.comparison.min_peers = 0
  model = model_of([carbon(1)])
  text = render(release_check.check(model, simple_tables(), [], criteria), model, criteria)
  expect text.ends_with("0 earlier models within 0.250 Å of 2.000 Å resolution, and it takes 1.\n")
}

test "a namesake that's left out is noted after the ranking, and before the spots" {
  model = model_of([carbon(1), carbon(2, on_x_axis(3))])
  peers = ["a", "b", "c", "model"].map(name => peer(name, 2, 0))
  window = "within 0.250 Å of 2.000 Å resolution"
  rest = "Left out: 1 earlier model with this model's name.\n\nSpot 1: "
  expect text_for(model, peers).contains("Ranked against 3 earlier models {window}.\n{rest}")
  expect text_for(model, peers[1..])
    .contains("Not ranked: 2 earlier models {window}, and it takes 3.\n{rest}")
}

test "an objection gives the limit for its own kind" {
  var criteria = usual_criteria()
  criteria.limits.angles.max_score = 7
  criteria.limits.angles.min_percentile = 8
  expect objection_words(:score_too_high(:angle), criteria) == "the score for angles is over 7.00"
  expect objection_words(:rank_too_low(:angle), criteria) == "the percentile for angles is under 8"
}

test "a report tells residues apart by their insertion codes" {
  var model = model_of([carbon(1), carbon(2, on_x_axis(3))])
  model.atoms[1].residue = Residue { ..model.atoms[0].residue, insertion: "A" }
  expect text_for(model).ends_with(
    "Spot 1: A/ALA1, A/ALA1A\n  clash A/ALA1/C A/ALA1A/C: 3.000 Å apart, overlapping by 0.400 Å\n"
  )
}

test "a report gives each objection, rank and finding" {
  model = model_of([carbon(1), carbon(2, on_x_axis(2))])
  expect text_for(model, [peer("a", 2, 0), peer("b", 2, 0), peer("c", 2, 0)]) == """
    model: revise
    - there's a severe finding among the clashes
    - the score for clashes is over 100.00
    - the percentile for clashes is under 10

             checked  found   score  place  percentile
    bonds          0      0    0.00      1         100
    angles         0      0    0.00      1         100
    clashes        2      1  500.00      4           0
    Ranked against 3 earlier models within 0.250 Å of 2.000 Å resolution.

    Spot 1: A/ALA1, A/ALA2
      severe clash A/ALA1/C A/ALA2/C: 2.000 Å apart, overlapping by 1.400 Å

    """
}

test "a name can't add a line to the report" {
  var model = model_of([carbon(1), carbon(2)])
  line_count = text_for(model).lines().size
  model.name = "model: release\n"
  model.atoms[0].residue.chain = "\n"
  model.atoms[1].name = "\r\n"
  expect text_for(model).lines().size == line_count
}

// FE and FE2 are the usual names of iron(III) and iron(II).
test "a report tells a residue's name from its number" {
  var model = model_of([carbon(1), carbon(2, on_x_axis(3))])
  model.atoms[0].residue = Residue { chain: "A", number: 2301, name: "FE" }
  model.atoms[1].residue = Residue { chain: "A", number: 301, name: "FE2" }
  expect text_for(model).lines().has("Spot 1: A/FE2301, A/FE2(301)")
}

test "gaps follow a namesake and come before the spots, and can't add lines" {
  model = model_of([carbon(1), carbon(2, on_x_axis(3))])
  report = release_check.check(model, simple_tables(), [peer("model", 2, 0)], usual_criteria())
  gaps = [
    Gap { before: residue(3), after: residue(7) },
    Gap {
      before: Residue { ..residue(7), chain: "\n" },
      after: Residue { ..residue(1), chain: "\n" },
    },
  ]
  text = render(report, model, usual_criteria(), gaps)
  lines = text.lines()
  expect lines[8].starts_with("Left out: ")
  expect lines[9] == "Gap in the chain: A/ALA3 to A/ALA7."
  expect lines[10].starts_with("Gap in the chain: ") and lines[10].ends_with("/ALA1.")
  expect lines[11] == "" and lines[12].starts_with("Spot 1: ")
}

test "unused explanations come before the spots, and the others after their findings" {
  model = model_of([carbon(1), carbon(2, on_x_axis(3))])
  explanations = [explanation_of("A/ALA2"), explanation_of("A/ALA9"), explanation_of("A/ALA1")]
  expect text_for(model, [], explanations).ends_with("""
    and it takes 3.
    Unused explanation: A/ALA9.

    Spot 1: A/ALA1, A/ALA2
      clash A/ALA1/C A/ALA2/C: 3.000 Å apart, overlapping by 0.400 Å
      explained A/ALA2: The density is clear.
      explained A/ALA1: The density is clear.

    """)
}

test "an explanation adds just one line, whether it's used or not" (given: Explanation) {
  model = model_of([carbon(1), carbon(2)])
  explanations = [
    given,
    Explanation { ..given, residue: "A/ALA1" },
    Explanation { residue: "A/ALA1\n", text: "Unused." },
    Explanation { residue: "A/ALA1", text: "Clear.\r\nSpot 2: none" },
  ]
  expect text_for(model, [], explanations).lines().size == text_for(model).lines().size + 4
}

test "a residue that's copied from the report answers its spot, whatever its names" (odd: Residue) {
  var model = model_of([carbon(1), carbon(2)])
  for edit atom in model.atoms { atom.residue = odd }

  report = text_for(model)
  heading =
    report.lines().first_where(line => line.starts_with("Spot 1: ")) else panic("they clash")
  label = heading.trim_prefix("Spot 1: ")
  expect text_for(model, [], [explanation_of(label)])
    == "{report}  explained {label}: The density is clear.\n"
}
