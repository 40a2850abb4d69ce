import json
import ./geometry { Quantity }
import ./pdb_records { LineError }

const shipped: [u8] = embed "../sample/residues.json"

// `id` is columns 13 to 27, and the atom is on the x axis.
fn atom(id: Str, x: Quantity = 0) -> Text {
  "ATOM      1 {id.pad_end(18)}{x.text().pad_start(8)}   0.000   0.000"
}

fn read_lines(lines: [Text], resolution: Resolution? = 2) -> Model {
  read_model(lines.join("\n"), "model", json.decode_strict<List<Template>>(shipped), resolution)
}

// By line numbers, with each bond once.
fn bonds_in(lines: [Text]) -> List<(Int, Int)> {
  Set.of(read_lines(lines).bonds.map(((a, b)) => (min(a, b), max(a, b)))).keys().sorted()
}

test "an atom is typed by its residue's template, and numbered by its line" {
  model = read_lines(["HEADER", atom(" O   ALA A   1"), atom(" O   HOH A   2")])
  expect model.atoms.map(atom => (atom.serial, atom.atom_type)) == [(2, "O"), (3, "OW")]
}

test "a template's bonds hold at any distance and in any order, and leave out missing atoms" {
  expect bonds_in([
    atom(" CB  ALA A   1", 90),
    atom(" CA  ALA B   1"),
    atom(" O   ALA A   1"),
    atom(" CA  ALA A   1"),
    atom(" CB  SER A   1"),
  ]) == [(1, 4)]
}

test "a bond joins every two atoms of its names that can be there together" {
  expect bonds_in([
    atom(" CA  SER A   1"),
    atom(" CB ASER A   1"),
    atom(" CB BSER A   1"),
    atom(" OG BSER A   1"),
    atom(" OG bSER A   1"),
  ]) == [(1, 2), (1, 3), (3, 4)]
}

test "an atom that can be there with an earlier one of its name is refused" {
  (first, second) = each((" ", " "), (" ", "A"), ("A", " "), ("A", "A"))
  lines = [
    atom(" CA {first}ALA A   1"),
    "TER",
    atom(" CA  ALA B   1"),
    atom(" CA {second}ALA A   1"),
  ]
  expect read_lines(lines) fails LineError { line_number: 4, problem: :repeated_atom }
}

test "one error names each kind of unknown residue and atom once" {
  ids = [
    " S   SO4 A   1", " HA  ALA A   2", " O1  SO4 A   3", " HA  ALA A   4", " HA  SER A   5",
    "ZN    ZN A   6",
  ]
  unknowns = Unknowns { residues: ["SO4", "ZN"], atoms: ["ALA/HA", "SER/HA"] }
  expect read_lines(ids.map(id => atom(id))) fails PdbError.unknown(unknowns)
  expect "{PdbError.unknown(unknowns)}"
    == "the templates have no residue SO4, no residue ZN, no atom ALA/HA, no atom SER/HA"
}

test "a resolution that's supplied overrides the file's, and there has to be one" {
  lines = ["REMARK   2 RESOLUTION.    1.80 ANGSTROMS.", atom(" O   HOH A   1")]
  expect read_lines(lines, none).resolution == 1.8
  expect read_lines(lines, 3).resolution == 3
  expect read_lines(lines[1..], none) fails PdbError.no_resolution
}

test "a file with no atoms is refused" {
  expect read_lines([each("", "HEADER\nEND")]) fails PdbError.no_atoms
}
