import json
import ./pdb_fixtures { atom_line, link_line, with_codes }
import ./pdb_records { LineError }

const shipped: [u8] = embed "../sample/residues.json"

fn read_lines(lines: [Text], resolution: Resolution? = 2) -> Reading {
  read_model(lines.join("\n"), "model", json.decode_strict<List<Template>>(shipped), resolution)
}

// By line numbers, with each bond once.
fn bonds_in(lines: [Text]) -> List<(Int, Int)> {
  Set.of(read_lines(lines).model.bonds.map(((a, b)) => (min(a, b), max(a, b)))).keys().sorted()
}

fn gaps_in(lines: [Text]) -> List<Text> {
  read_lines(lines).gaps.map(gap => "{gap.before.label()} {gap.after.label()}")
}

test "an atom is typed by its residue's template, and numbered by its line" {
  model = read_lines(["HEADER", atom_line(" O   ALA A   1"), atom_line(" O   HOH A   2")]).model
  expect model.atoms.map(atom => (atom.serial, atom.atom_type)) == [(2, "O"), (3, "OW")]
}

test "a template's bonds hold at any distance and in any order, and leave out missing atoms" {
  expect bonds_in([
    atom_line(" CB  ALA A   1", 90),
    atom_line(" CA  ALA B   1"),
    atom_line(" O   ALA A   1"),
    atom_line(" CA  ALA A   1"),
    atom_line(" CB  SER A   1"),
  ]) == [(1, 4)]
}

test "a bond joins every two atoms of its names that can be there together" {
  expect bonds_in([
    atom_line(" CA  SER A   1"),
    atom_line(" CB ASER A   1"),
    atom_line(" CB BSER A   1"),
    atom_line(" OG BSER A   1"),
    atom_line(" OG bSER A   1"),
  ]) == [(1, 2), (1, 3), (3, 4)]
}

test "an atom that can be there with an earlier one of its name is refused" {
  (first, second) = each((" ", " "), (" ", "A"), ("A", " "), ("A", "A"))
  lines = [
    atom_line(" CA {first}ALA A   1"),
    "TER",
    atom_line(" CA  ALA B   1"),
    atom_line(" CA {second}ALA A   1"),
  ]
  expect read_lines(lines) fails LineError { line_number: 4, problem: :repeated_atom }
}

test "one error names each kind of unknown residue and atom once" {
  ids = [
    " S   SO4 A   1", " HA  ALA A   2", " O1  SO4 A   3", " HA  ALA A   4", " HA  SER A   5",
    "ZN    ZN A   6",
  ]
  unknowns = Unknowns { residues: ["SO4", "ZN"], atoms: ["ALA/HA", "SER/HA"] }
  expect read_lines(ids.map(id => atom_line(id))) fails PdbError.unknown(unknowns)
  expect "{PdbError.unknown(unknowns)}"
    == "the templates have no residue SO4, no residue ZN, no atom ALA/HA, no atom SER/HA"
}

test "a resolution that's supplied overrides the file's, and there has to be one" {
  lines = ["REMARK   2 RESOLUTION.    1.80 ANGSTROMS.", atom_line(" O   HOH A   1")]
  expect read_lines(lines, none).model.resolution == 1.8
  expect read_lines(lines, 3).model.resolution == 3
  expect read_lines(lines[1..], none) fails PdbError.no_resolution
}

test "a file with no atoms is refused" {
  expect read_lines([each("", "HEADER\nEND")]) fails PdbError.no_atoms
}

test "a tail is bonded to the next head at any distance, if the number is the same or one more" {
  lines = [atom_line(" C   ALA A   1"), atom_line(" N   GLY A   " + each("1A", "2", "2B"), 90)]
  expect bonds_in(lines) == [(1, 2)] and gaps_in(lines).is_empty()
}

test "across a jump in numbering, a bond of over 2.500 Å is a gap" {
  number = each("1", "4")
  near = [atom_line(" C   ALA A   2"), atom_line(" N   GLY A   {number}", 2.5)]
  expect bonds_in(near) == [(1, 2)] and gaps_in(near).is_empty()

  far = [near[0], atom_line(" N   GLY A   {number}", 2.501)]
  expect bonds_in(far).is_empty() and gaps_in(far) == ["A/ALA2 A/GLY{number}"]
}

test "one short bond across a jump brings the two residues' others, and no other residue's" {
  lines = [
    atom_line(" C   ALA A   1"),
    atom_line(" N  AGLY A   5", 9),
    atom_line(" N  BGLY A   5", 1.3),
    atom_line(" N  CSER A   5", 9),
  ]
  expect bonds_in(lines) == [(1, 2), (1, 3)] and gaps_in(lines) == ["A/ALA1 A/SER5"]
}

test "a jump with no bond to measure is a gap, unless a template has no tail or no head" {
  expect gaps_in([atom_line(" CA  ALA A   1"), atom_line(" N   ALA A   5")]) == ["A/ALA1 A/ALA5"]
  expect gaps_in([atom_line(" C  AALA A   1"), atom_line(" N  BALA A   5")]) == ["A/ALA1 A/ALA5"]
  expect gaps_in([
    atom_line(" C   ALA A   1"),
    atom_line(" O   HOH A   5"),
    atom_line(" N   ALA A   9"),
  ]).is_empty()
}

test "TER ends every chain, but only between two slots' first lines" {
  (first, tail, head) =
    (atom_line(" O   HOH A   1"), atom_line(" C   ALA A   1"), atom_line(" N   ALA A   2"))
  ter = each("TER", "TER       2      ALA B   9", " TER")
  expect bonds_in([tail, ter, head]).is_empty()
  expect bonds_in([first, ter, tail, head]).is_empty()
  expect bonds_in([first, head, ter, tail]) == [(2, 4)]
  expect gaps_in([tail, ter, atom_line(" N   ALA A   5", 9)]).is_empty()
}

test "slots go by their first lines, and gaps by those of the residues before them" {
  lines = [
    atom_line(" CA  ALA A   7"),
    atom_line(" C   ALA B   1"),
    atom_line(" N   ALA B   3", 9),
    atom_line(" N   ALA A   2", 9),
    atom_line(" N   ALA A   8", 20),
    atom_line(" C   ALA A   7"),
  ]
  expect bonds_in(lines) == [(1, 6)]
  expect gaps_in(lines) == ["A/ALA7 A/ALA2", "B/ALA1 B/ALA3", "A/ALA2 A/ALA8"]
}

test "SSBOND joins the sulfurs of two residues, in each conformation" {
  expect bonds_in([
    atom_line(" SG ACYS A-100"),
    atom_line(" SG BCYS A-100"),
    "TER",
    atom_line(" SG BCYS B1040A"),
    atom_line(" SG  CYS B1040"),
    "SSBOND   1 CYS A -100    CYS B 1040A",
  ]) == [(2, 4)]
}

test "a blank alternate in a LINK means any" {
  atoms = [atom_line(" O  AHOH A   1"), atom_line(" O  BHOH A   1"), atom_line(" O   HOH A   2")]
  (alternate, from, to) = each((" ", 0, 2), ("A", 0, 1), ("B", 1, 2))
  (split, whole) = (" O  {alternate}HOH A   1", " O   HOH A   2")
  expect bonds_in(atoms + [each(link_line(split, whole), link_line(whole, split))])
    == [(1, 3), (2, 3)][from..to]
}

test "a link is skipped if its symmetry codes differ, where blank means 1555" {
  (first, second) = (" O   HOH A   1", " O   HOH A   2")
  same = each("", "  1555", "         1555", "  2555   2555", "1555     1555")
  expect bonds_in([atom_line(first), atom_line(second), with_codes(link_line(first, second), same)])
    == [(1, 2)]

  different = each("  2555", "         2555", "  1555   1556", "101555   1555")
  skipped =
    [link_line(first, second), link_line("", ""), "SSBOND"].map(line => with_codes(line, different))
  expect bonds_in([atom_line(first), atom_line(second)] + skipped).is_empty()
}

test "a link that joins no two atoms is refused" {
  atoms = [atom_line(" SG  CYS A   1"), atom_line(" O  AHOH A   2"), atom_line(" O  BHOH A   2")]
  line = each(
    link_line(" SG  CYS A   1", " O   HOH A   3"),
    link_line(" SG  MET A   1", " O   HOH A   2"),
    link_line(" SG ACYS A   1", " O   HOH A   2"),
    link_line(" O  AHOH A   2", " O  BHOH A   2"),
    link_line(" O   HOH A   2", " O   HOH A   2"),
    "SSBOND   1 CYS A    1    CYS A    1",
    "SSBOND   1 CYS A    1    HOH A    2",
  )
  expect read_lines(atoms + [line]) fails LineError { line_number: 4, problem: :empty_link }
  expect read_lines(atoms + [each("LINK", "SSBOND")]) fails LineError {
    line_number: 4,
    problem: :bad_number,
  }
}

test "a malformed symmetry code is refused, even if the other is the same" {
  (first, second) = (" O   HOH A   1", " O   HOH A   2")
  bad = each("555", "1_555", "+1555", "1 555", "\t1555").pad_start(6)
  line = with_codes(link_line(first, second), each(bad, "  1555 {bad}", "{bad} {bad}"))
  expect read_lines([atom_line(first), atom_line(second), line]) fails LineError {
    line_number: 3,
    problem: :bad_symmetry,
  }
}

test "only a LINKR marks a gap, and only if both its atom names are blank" {
  (named, blank) = (" O   HOH A   1", "     HOH A   2")
  marker = with_codes(link_line(blank, blank), each("", "gap")).replace("LINK ", "LINKR")
  expect bonds_in([atom_line(named), marker]).is_empty()

  half_named = each(link_line(named, blank), link_line(blank, named)).replace("LINK ", "LINKR")
  expect read_lines([atom_line(named), each(half_named, link_line(blank, blank))]) fails LineError {
    line_number: 2,
    problem: :empty_link,
  }
}
