// Random entries for a PDB file, and the lines that they're written as.
import random { Rng }
import ./geometry { FineLength, Point, Quantity }
import ./model { Alternate, Atom, Residue }
import ./pdb_fixtures { atom_line, link_line, with_codes }
import ./plain_pdb { Entry, atoms_of, is_faulty }

pub fn pick(edit rng: Rng, choices: [Str]) -> Text { choices[rng.below(choices.size)] }

// The atoms are on the x axis, so that they're often exactly 2.500 Å or 2.501 Å apart.
fn random_atom(edit rng: Rng, serial: Int) -> Atom {
  residue = Residue {
    chain: pick(edit rng, ["A", "A", ""]),
    number: rng.below(4) - 1,
    insertion: pick(edit rng, ["", "", "", "A"]),
    name: pick(edit rng, ["CYS", "CYS", "CYS", "CYS", "ONE", "ONE", "CAP", "END"]),
  }

  name = pick(edit rng, ["N", "N", "C", "C", "SG"])
  x = FineLength.units(1_000_000 * [0, 2500, 2501, 9000][rng.below(4)])
  alternate = pick(edit rng, ["", "A", "A", "B", "B"])
  Atom {
    serial,
    residue,
    name,
    atom_type: "{residue.name}-{name}",
    alternate,
    position: Point { x, y: 0, z: 0 },
  }
}

// Most files are sound, and a few have a repeated atom or a link that joins nothing.
pub fn random_entries(seed: u64) -> List<Entry> {
  var rng = random.new(seed), entries: List<Entry> = [:atom(random_atom(edit rng, 1))]
  for _ in 0..rng.below(50) {
    atoms = atoms_of(entries)
    var (a, b) = (atoms[rng.below(atoms.size)], atoms[rng.below(atoms.size)])
    if rng.below(2) == 0 { a.alternate = "" }
    if rng.below(2) == 0 { b.alternate = "" }

    entry: Entry = match rng.below(24) {
      0 => :ter
      1 => :skipped(a, b)
      2 | 3 => :link(a, b)
      4..=7 => :ssbond(a.residue, b.residue)
      else => :atom(random_atom(edit rng, entries.size + 1))
    }

    if not is_faulty(atoms, entry) or rng.below(60) == 0 { entries.push(entry) }
  }

  entries
}

fn cysteine(chain: Str) -> Residue { Residue { chain, number: 1, name: "CYS" } }

pub fn random_sulfur(edit rng: Rng, serial: Int, chain: Str, alternate: Alternate) -> Atom {
  Atom {
    ..random_atom(edit rng, serial),
    residue: cysteine(chain),
    name: "SG",
    atom_type: "CYS-SG",
    alternate,
  }
}

// Three sulfurs, most of which have alternates, and two bonds between them. The files above seldom
// have a disulfide that's half broken.
pub fn random_disulfides(seed: u64) -> List<Entry> {
  var rng = random.new(seed), entries = List<Entry>()
  for chain in ["A", "B", "C"] {
    for alternate in pick(edit rng, ["", "A,B", "B,A", "A,B,C"]).split(',') {
      entries.push(:atom(random_sulfur(edit rng, entries.size + 1, chain, alternate)))
    }
  }

  atoms = atoms_of(entries)
  (first, last) = (Atom { ..atoms[0], alternate: "" }, atoms[atoms.size - 1])
  entries.push(:ssbond(cysteine("B"), first.residue))
  entries.push(
    if rng.below(2) == 0 { :ssbond(first.residue, last.residue) } else { :link(first, last) }
  )
  entries
}

// What may follow a link's column 57: two codes or other words, each after up to four spaces.
pub fn random_ending(edit rng: Rng) -> Text {
  words = ["", "1555", "1555", "1555", "2555", "12565", "101555", "555", "2.10", "1_555", "-555"]
  List.filled_by(2, _ => " ".repeat(rng.below(5)) + pick(edit rng, words)).join("")
    + pick(edit rng, ["", " 2.10", "  2.10", "MG-O"])
}

fn id_of(atom: Atom) -> Text {
  Residue { chain, number, insertion, name } = atom.residue
  " {atom.name.pad_end(3)}{atom.alternate.pad_end(1)}{name} {chain.pad_end(1)}"
    + "{number}".pad_start(4)
    + insertion.pad_end(1)
}

fn ssbond_columns(residue: Residue) -> Text {
  Residue { chain, number, insertion, name } = residue
  "{name} {chain.pad_end(1)} " + "{number}".pad_start(4) + insertion.pad_end(1)
}

pub fn line_of(entry: Entry) -> Text {
  match entry {
    :atom(atom) =>
      atom_line(id_of(atom), Quantity.units(atom.position.x.units / 1_000_000), "HETATM")
    :ter => "TER"
    :link(a, b) => link_line(id_of(a), id_of(b))
    :ssbond(a, b) => "SSBOND   1 {ssbond_columns(a)}   {ssbond_columns(b)}"
    :skipped(a, b) => with_codes(line_of(:link(a, b)), "  2555")
  }
}

pub fn lines_of(entries: [Entry]) -> List<Text> { entries.map(line_of) }
