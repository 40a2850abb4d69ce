// A slow version of the rules for a PDB file's bonds and gaps, by the words in README.md. It calls
// none of the library's code, and works on random entries that are then written out as a file.
import random { Rng }
import ./geometry { FineLength, Point, Quantity }
import ./model { Alternate, Atom, Model, Residue }
import ./pdb { Reading }
import ./pdb_bonds { Gap }
import ./pdb_fixtures { atom_line, link_line, with_codes }
import ./pdb_records { LineError }
import ./templates { Template, TemplateAtom }

// An atom's serial number is that of its line. Of a link's atoms, only the names count.
type Entry = atom(Atom) | ter | link(Atom, Atom) | ssbond(Residue, Residue) | skipped(Atom, Atom)

fn template(name: Str, bonds: List<(Text, Text)>, head: Text?, tail: Text?) -> Template {
  atoms = ["N", "C", "SG"].map(atom => TemplateAtom { name: atom, atom_type: "{name}-{atom}" })
  Template { name, atoms, bonds, head, tail }
}

fn all_templates() -> List<Template> {
  [
    template("CYS", [("N", "C"), ("SG", "C"), ("C", "N")], "N", "C"),
    template("ONE", [("N", "SG")], "C", "C"),
    template("CAP", [], none, "SG"),
    template("END", [("C", "SG")], "N", none),
  ]
}

fn template_of(residue: Residue) -> Template {
  all_templates().first_where(template => template.name == residue.name) else panic("it has one")
}

fn pick(edit rng: Rng, choices: [Str]) -> Text { choices[rng.below(choices.size)] }

// The atoms are on the x axis, so that they're often exactly 2.500 Å or 2.501 Å apart.
fn random_atom(edit rng: Rng, serial: Int) -> Atom {
  residue = Residue {
    chain: pick(edit rng, ["A", "A", ""]),
    number: rng.below(4) - 1,
    insertion: pick(edit rng, ["", "", "", "A"]),
    name: pick(edit rng, ["CYS", "CYS", "CYS", "CYS", "ONE", "ONE", "CAP", "END"]),
  }

  name = pick(edit rng, ["N", "N", "C", "C", "SG"])
  x = FineLength.units(1_000_000 * [0, 2500, 2501, 9000][rng.below(4)])
  alternate = pick(edit rng, ["", "A", "A", "B", "B"])
  Atom {
    serial,
    residue,
    name,
    atom_type: "{residue.name}-{name}",
    alternate,
    position: Point { x, y: 0, z: 0 },
  }
}

// Most files are sound, and a few have a repeated atom or a link that joins nothing.
fn random_entries(seed: u64) -> List<Entry> {
  var rng = random.new(seed), entries: List<Entry> = [:atom(random_atom(edit rng, 1))]
  for _ in 0..rng.below(50) {
    atoms = atoms_of(entries)
    var (a, b) = (atoms[rng.below(atoms.size)], atoms[rng.below(atoms.size)])
    if rng.below(2) == 0 { a.alternate = "" }
    if rng.below(2) == 0 { b.alternate = "" }

    entry: Entry = match rng.below(24) {
      0 => :ter
      1 => :skipped(a, b)
      2 | 3 => :link(a, b)
      4..=7 => :ssbond(a.residue, b.residue)
      else => :atom(random_atom(edit rng, entries.size + 1))
    }

    if not is_faulty(atoms, entry) or rng.below(60) == 0 { entries.push(entry) }
  }

  entries
}

fn cysteine(chain: Str) -> Residue { Residue { chain, number: 1, name: "CYS" } }

fn random_sulfur(edit rng: Rng, serial: Int, chain: Str, alternate: Alternate) -> Atom {
  Atom {
    ..random_atom(edit rng, serial),
    residue: cysteine(chain),
    name: "SG",
    atom_type: "CYS-SG",
    alternate,
  }
}

// Three sulfurs, most of which have alternates, and two bonds between them. The files above seldom
// have a disulfide that's half broken.
fn random_disulfides(seed: u64) -> List<Entry> {
  var rng = random.new(seed), entries = List<Entry>()
  for chain in ["A", "B", "C"] {
    for alternate in pick(edit rng, ["", "A,B", "B,A", "A,B,C"]).split(',') {
      entries.push(:atom(random_sulfur(edit rng, entries.size + 1, chain, alternate)))
    }
  }

  atoms = atoms_of(entries)
  (first, last) = (Atom { ..atoms[0], alternate: "" }, atoms[atoms.size - 1])
  entries.push(:ssbond(cysteine("B"), first.residue))
  entries.push(
    if rng.below(2) == 0 { :ssbond(first.residue, last.residue) } else { :link(first, last) }
  )
  entries
}

fn id_of(atom: Atom) -> Text {
  Residue { chain, number, insertion, name } = atom.residue
  " {atom.name.pad_end(3)}{atom.alternate.pad_end(1)}{name} {chain.pad_end(1)}"
    + "{number}".pad_start(4)
    + insertion.pad_end(1)
}

fn ssbond_columns(residue: Residue) -> Text {
  Residue { chain, number, insertion, name } = residue
  "{name} {chain.pad_end(1)} " + "{number}".pad_start(4) + insertion.pad_end(1)
}

fn line_of(entry: Entry) -> Text {
  match entry {
    :atom(atom) =>
      atom_line(id_of(atom), Quantity.units(atom.position.x.units / 1_000_000), "HETATM")
    :ter => "TER"
    :link(a, b) => link_line(id_of(a), id_of(b))
    :ssbond(a, b) => "SSBOND   1 {ssbond_columns(a)}   {ssbond_columns(b)}"
    :skipped(a, b) => with_codes(line_of(:link(a, b)), "  2555")
  }
}

fn lines_of(entries: [Entry]) -> List<Text> { entries.map(line_of) }

type Outcome = accepted(Reading) | refused(LineError)

fn outcome_of(lines: [Text]) -> Outcome {
  reading = pdb.read_model(lines.join("\n"), "model", all_templates(), 2) catch LineError(error) {
    return :refused(error)
  }

  :accepted(reading)
}

fn atoms_of(entries: [Entry]) -> List<Atom> {
  entries.filter_map(entry => if entry is :atom(atom) { atom } else { none })
}

fn are_together(a: Atom, b: Atom) -> Bool {
  a.serial != b.serial and (a.alternate == b.alternate or a.alternate == "" or b.alternate == "")
}

fn is_named_by(named: Atom, atom: Atom) -> Bool {
  named.residue == atom.residue
    and named.name == atom.name
    and ["", atom.alternate[..]].has(named.alternate)
}

fn links(entry: Entry, a: Atom, b: Atom) -> Bool {
  are_together(a, b) and match entry {
    :link(first, second) => is_named_by(first, a) and is_named_by(second, b)
    :ssbond(first, second) => (a.residue, a.name, b.residue, b.name) == (first, "SG", second, "SG")
    :atom(_) | :ter | :skipped(_, _) => false
  }
}

fn is_long(a: Atom, b: Atom) -> Bool { (F64(a.position.x) - F64(b.position.x)).abs() > 2.5005 }

fn is_faulty(atoms: [Atom], entry: Entry) -> Bool {
  match entry {
    :atom(atom) => atoms.any(other => {
      other.serial < atom.serial
        and other.residue == atom.residue
        and other.name == atom.name
        and are_together(other, atom)
    })
    :link(_, _) | :ssbond(_, _) => not atoms.any(a => atoms.any(b => links(entry, a, b)))
    :ter | :skipped(_, _) => false
  }
}

// The first line of the residue's slot.
fn first_line(atoms: [Atom], residue: Residue) -> Int {
  first = atoms.first_where(atom => Residue { ..atom.residue, name: residue.name } == residue)
  first?.serial else panic("the residue has an atom")
}

fn is_next(entries: [Entry], atoms: [Atom], before: Residue, after: Residue) -> Bool {
  (from, to) = (first_line(atoms, before), first_line(atoms, after))
  before.chain == after.chain
    and from < to
    and not entries[from..to].has(:ter)
    and not atoms.any(
      atom => atom.residue.chain == before.chain and from < first_line(atoms, atom.residue) < to
    )
}

// The bonds are by line numbers, with the lower first.
data Plain { bonds: Set<(Int, Int)> = Set(), gaps: List<Gap> = [], rules_used: Set<Text> = Set() }

fn Plain.bond(edit self, a: Atom, b: Atom, rule: Str) {
  @bonds.add((min(a.serial, b.serial), max(a.serial, b.serial)))
  @rules_used.add(rule)
}

fn Plain.chain(edit self, atoms: [Atom], before: Residue, after: Residue) {
  tail = template_of(before).tail else return
  head = template_of(after).head else return
  var pairs = List<(Atom, Atom)>()
  for a in atoms.filter(atom => atom.residue == before and atom.name == tail) {
    for b in atoms.filter(atom => atom.residue == after and atom.name == head) {
      if are_together(a, b) { pairs.push((a, b)) }
    }
  }

  is_jump = not (0 <= after.number - before.number <= 1)
  if is_jump and pairs.all(((a, b)) => is_long(a, b)) {
    @gaps.push(Gap { before, after })
    @rules_used.add("gap")
    return
  }

  for (a, b) in pairs {
    @bond(a, b, if is_jump { "jump" } else { "chain" })
  }
}

fn Plain.link(edit self, atoms: [Atom], entry: Entry) {
  pairs = atoms.flat_map(a => atoms.filter(b => links(entry, a, b)).map(b => (a, b)))
  for (a, b) in pairs {
    if entry is :link(_, _) {
      @bond(a, b, "link")
    } else if not is_long(a, b) {
      @bond(a, b, "ssbond")
    } else if pairs.all(((c, d)) => is_long(c, d)) {
      @bond(a, b, "broken")
    } else {
      @rules_used.add("half_broken")
    }
  }
}

fn plain_reading(entries: [Entry]) -> Plain {
  var plain = Plain {}, residues = List<Residue>()
  atoms = atoms_of(entries)
  for a in atoms {
    residues.push_unique(a.residue)
    for b in atoms {
      if a.residue == b.residue
          and template_of(a.residue).bonds.has((a.name, b.name))
          and are_together(a, b) {
        plain.bond(a, b, "template")
      }
    }
  }

  for entry in entries { plain.link(atoms, entry) }

  for before in residues {
    for after in residues {
      if is_next(entries, atoms, before, after) { plain.chain(atoms, before, after) }
    }
  }

  plain
}

// Returns the rules that the file called on.
fn expect_agreement(entries: [Entry]) -> List<Text> {
  atoms = atoms_of(entries)
  match outcome_of(lines_of(entries)) {
    :refused(error) => {
      expect is_faulty(atoms, entries[error.line_number - 1])
      [error.problem.name]
    }
    :accepted(reading) => {
      plain = plain_reading(entries)
      expect not entries.any(entry => is_faulty(atoms, entry))
      expect reading.model.atoms == atoms
      expect Set.of(reading.model.bonds.map(((a, b)) => (min(a, b), max(a, b)))) == plain.bonds
      expect reading.gaps == plain.gaps
      plain.rules_used.keys()
    }
  }
}

test "a PDB file's atoms, bonds and gaps agree with the plain version" (seed: u64) {
  _ = expect_agreement(each(random_entries(seed), random_disulfides(seed)))
}

test "the two agree on files that call on every rule" {
  var seen = Set<Text>()
  for seed in 0..200 {
    seen.extend(expect_agreement(random_entries(u64(seed))))
    seen.extend(expect_agreement(random_disulfides(u64(seed))))
  }

  expect seen.keys().sorted() == [
    "broken", "chain", "empty_link", "gap", "half_broken", "jump", "link", "repeated_atom",
    "ssbond", "template",
  ]
}

// Coordinates have a say in the bonds at a jump in numbering, and in an SSBOND.
test "turning and shifting a file keeps its bonds and gaps" (seed: u64, thousandths: u16) {
  entries = each(random_entries(seed), random_disulfides(seed))
  shift = FineLength.units(1_000_000 * Int(thousandths))
  moved = entries.map(entry => {
    :atom(atom) = entry else return entry
    Entry.atom(Atom { ..atom, position: Point { ..atom.position, x: shift - atom.position.x } })
  })

  match (outcome_of(lines_of(entries)), outcome_of(lines_of(moved))) {
    (:accepted(before), :accepted(after)) => {
      expect after.model.bonds == before.model.bonds and after.gaps == before.gaps
    }
    (before, after) => expect after == before
  }
}

test "byte order marks at the starts of lines change nothing" (seed: u64, marks: u64) {
  var rng = random.new(marks)
  lines = lines_of(random_entries(seed))
  marked = lines.map(line => pick(edit rng, ["", "\u{feff}"]) + line)
  expect outcome_of(marked) == outcome_of(lines)
}

test "a file is refused if more than a byte order mark precedes an atom, outside a remark" (
  seed: u64,
  junk: Text,
) {
  var rng = random.new(seed)
  entries = random_entries(seed)
  (atoms, other) = (atoms_of(entries), line_of(entries[rng.below(entries.size)]))
  atom = atoms[rng.below(atoms.size)]
  start = each(" ", "\t", "\r", "\u{feff}\u{feff}", " REMARK", "TER", "END", other)
  var lines = lines_of(entries)
  lines[atom.serial - 1] = start
    + each("", junk.replace("\n", ""))
    + line_of(:atom(atom)).replace("HETATM", each("HETATM", "ATOM  ", "ATOM10"))

  expect outcome_of(lines) is :refused(error) and error.line_number == atom.serial
}

test "LINKR reads as LINK, and one with no atom names as nothing" (seed: u64) {
  lines = lines_of(random_entries(seed))
  marker = "LINKR            CYS A   3                     CYS A   9" + each("", "    gap")
  refined = lines.map(line => line.replace("LINK ", "LINKR")) + [marker]
  expect outcome_of(refined) == outcome_of(lines)
}

// What may follow a link's column 57: two codes or other words, each after up to four spaces.
fn random_ending(edit rng: Rng) -> Text {
  words = ["", "1555", "1555", "1555", "2555", "12565", "101555", "555", "2.10", "1_555", "-555"]
  List.filled_by(2, _ => " ".repeat(rng.below(5)) + pick(edit rng, words)).join("")
    + pick(edit rng, ["", " 2.10", "  2.10", "MG-O"])
}

// The copy of the model that a symmetry code names, if it's well formed.
fn copy_named(field: Str) -> Text? {
  code = field.trim()
  if code == "" { return "1555" }
  if code.parse_digits(10) is not none and [4, 5, 6].has(code.size) { code } else { none }
}

test "a link is bonded or refused, unless its codes name two copies of the model" (seed: u64) {
  set_time_limit(120s)
  var rng = random.new(seed)
  sulfurs = [random_sulfur(edit rng, 1, "A", ""), random_sulfur(edit rng, 2, "B", "")]
  link = line_of(:link(sulfurs[0], sulfurs[1]))
  ssbond = line_of(:ssbond(sulfurs[0].residue, sulfurs[1].residue))
  start = each(link, link.replace("LINK ", "LINKR"), ssbond).pad_end(57)
  for _ in 0..100 {
    line = (start + random_ending(edit rng)).pad_end(72)
    outcome = outcome_of(sulfurs.map(atom => line_of(:atom(atom))) + [line])
    if copy_named(line[59..65]) is some(first) and copy_named(line[66..72]) is some(second) {
      expect outcome is :accepted(reading) and reading.model.bonds.has((1, 2)) == (first == second)
    } else {
      expect outcome is :refused(LineError { line_number: 3, .. })
    }
  }
}
