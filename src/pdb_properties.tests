// Reads random PDB files, and compares them with the slow version and with changed copies.
import random
import ./generated_pdb {
  line_of, lines_of, pick, random_disulfides, random_ending, random_entries, random_sulfur,
}
import ./geometry { FineLength, Point }
import ./model { Atom }
import ./pdb { Reading }
import ./pdb_records { LineError }
import ./plain_pdb { Entry, all_templates, atoms_of, is_faulty, plain_reading }

type Outcome = accepted(Reading) | refused(LineError)

fn outcome_of(lines: [Text]) -> Outcome {
  reading = pdb.read_model(lines.join("\n"), "model", all_templates(), 2) catch LineError(error) {
    return :refused(error)
  }

  :accepted(reading)
}

// Returns the rules that the file called on.
fn expect_agreement(entries: [Entry]) -> List<Text> {
  atoms = atoms_of(entries)
  match outcome_of(lines_of(entries)) {
    :refused(error) => {
      expect is_faulty(atoms, entries[error.line_number - 1])
      [error.problem.name]
    }
    :accepted(reading) => {
      plain = plain_reading(entries)
      expect not entries.any(entry => is_faulty(atoms, entry))
      expect reading.model.atoms == atoms
      expect Set.of(reading.model.bonds.map(((a, b)) => (min(a, b), max(a, b)))) == plain.bonds
      expect reading.gaps == plain.gaps
      plain.rules_used.keys()
    }
  }
}

// The copy of the model that a symmetry code names, if it's well formed.
fn copy_named(field: Str) -> Text? {
  code = field.trim()
  if code == "" { return "1555" }
  if code.parse_digits(10) is not none and [4, 5, 6].has(code.size) { code } else { none }
}

test "a PDB file's atoms, bonds and gaps agree with the plain version" (seed: u64) {
  _ = expect_agreement(each(random_entries(seed), random_disulfides(seed)))
}

test "the two agree on files that call on every rule" {
  var seen = Set<Text>()
  for seed in 0..200 {
    seen.extend(expect_agreement(random_entries(u64(seed))))
    seen.extend(expect_agreement(random_disulfides(u64(seed))))
  }

  expect seen.keys().sorted() == [
    "broken", "chain", "empty_link", "gap", "half_broken", "jump", "link", "repeated_atom",
    "ssbond", "template",
  ]
}

// Coordinates have a say in the bonds at a jump in numbering, and in an SSBOND.
test "turning and shifting a file keeps its bonds and gaps" (seed: u64, thousandths: u16) {
  entries = each(random_entries(seed), random_disulfides(seed))
  shift = FineLength.units(1_000_000 * Int(thousandths))
  moved = entries.map(entry => {
    :atom(atom) = entry else return entry
    Entry.atom(Atom { ..atom, position: Point { ..atom.position, x: shift - atom.position.x } })
  })

  match (outcome_of(lines_of(entries)), outcome_of(lines_of(moved))) {
    (:accepted(before), :accepted(after)) => {
      expect after.model.bonds == before.model.bonds and after.gaps == before.gaps
    }
    (before, after) => expect after == before
  }
}

test "byte order marks at the starts of lines change nothing" (seed: u64, marks: u64) {
  var rng = random.new(marks)
  lines = lines_of(random_entries(seed))
  marked = lines.map(line => pick(edit rng, ["", "\u{feff}"]) + line)
  expect outcome_of(marked) == outcome_of(lines)
}

test "a file is refused if more than a byte order mark precedes an atom, outside a remark" (
  seed: u64,
  junk: Text,
) {
  var rng = random.new(seed)
  entries = random_entries(seed)
  (atoms, other) = (atoms_of(entries), line_of(entries[rng.below(entries.size)]))
  atom = atoms[rng.below(atoms.size)]
  start = each(" ", "\t", "\r", "\u{feff}\u{feff}", " REMARK", "TER", "END", other)
  var lines = lines_of(entries)
  lines[atom.serial - 1] = start
    + each("", junk.replace("\n", ""))
    + line_of(:atom(atom)).replace("HETATM", each("HETATM", "ATOM  ", "ATOM10"))

  expect outcome_of(lines) is :refused(error) and error.line_number == atom.serial
}

test "LINKR reads as LINK, and one with no atom names as nothing" (seed: u64) {
  lines = lines_of(random_entries(seed))
  marker = "LINKR            CYS A   3                     CYS A   9" + each("", "    gap")
  refined = lines.map(line => line.replace("LINK ", "LINKR")) + [marker]
  expect outcome_of(refined) == outcome_of(lines)
}

test "a link is bonded or refused, unless its codes name two copies of the model" (seed: u64) {
  set_time_limit(120s)
  var rng = random.new(seed)
  sulfurs = [random_sulfur(edit rng, 1, "A", ""), random_sulfur(edit rng, 2, "B", "")]
  link = line_of(:link(sulfurs[0], sulfurs[1]))
  ssbond = line_of(:ssbond(sulfurs[0].residue, sulfurs[1].residue))
  start = each(link, link.replace("LINK ", "LINKR"), ssbond).pad_end(57)
  for _ in 0..100 {
    line = (start + random_ending(edit rng)).pad_end(72)
    outcome = outcome_of(sulfurs.map(atom => line_of(:atom(atom))) + [line])
    if copy_named(line[59..65]) is some(first) and copy_named(line[66..72]) is some(second) {
      expect outcome is :accepted(reading) and reading.model.bonds.has((1, 2)) == (first == second)
    } else {
      expect outcome is :refused(LineError { line_number: 3, .. })
    }
  }
}
