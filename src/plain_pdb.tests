// A slow version of the rules for a PDB file's bonds and gaps, by the words in README.md. It calls
// none of the library's code, and works on a list of entries, one for each line of the file.
import ./model { Atom, Residue }
import ./pdb_bonds { Gap }
import ./templates { Template, TemplateAtom }

// An atom's serial number is that of its line. Of a link's atoms, only the names count.
pub type Entry =
  | atom(Atom)
  | ter
  | link(Atom, Atom)
  | ssbond(Residue, Residue)
  | skipped(Atom, Atom)

fn template(name: Str, bonds: List<(Text, Text)>, head: Text?, tail: Text?) -> Template {
  atoms = ["N", "C", "SG"].map(atom => TemplateAtom { name: atom, atom_type: "{name}-{atom}" })
  Template { name, atoms, bonds, head, tail }
}

pub fn all_templates() -> List<Template> {
  [
    template("CYS", [("N", "C"), ("SG", "C"), ("C", "N")], "N", "C"),
    template("ONE", [("N", "SG")], "C", "C"),
    template("CAP", [], none, "SG"),
    template("END", [("C", "SG")], "N", none),
  ]
}

fn template_of(residue: Residue) -> Template {
  all_templates().first_where(template => template.name == residue.name) else panic("it has one")
}

pub fn atoms_of(entries: [Entry]) -> List<Atom> {
  entries.filter_map(entry => if entry is :atom(atom) { atom } else { none })
}

fn are_together(a: Atom, b: Atom) -> Bool {
  a.serial != b.serial and (a.alternate == b.alternate or a.alternate == "" or b.alternate == "")
}

fn is_named_by(named: Atom, atom: Atom) -> Bool {
  named.residue == atom.residue
    and named.name == atom.name
    and ["", atom.alternate[..]].has(named.alternate)
}

fn links(entry: Entry, a: Atom, b: Atom) -> Bool {
  are_together(a, b) and match entry {
    :link(first, second) => is_named_by(first, a) and is_named_by(second, b)
    :ssbond(first, second) => (a.residue, a.name, b.residue, b.name) == (first, "SG", second, "SG")
    :atom(_) | :ter | :skipped(_, _) => false
  }
}

fn is_long(a: Atom, b: Atom) -> Bool { (F64(a.position.x) - F64(b.position.x)).abs() > 2.5005 }

pub fn is_faulty(atoms: [Atom], entry: Entry) -> Bool {
  match entry {
    :atom(atom) => atoms.any(other => {
      other.serial < atom.serial
        and other.residue == atom.residue
        and other.name == atom.name
        and are_together(other, atom)
    })
    :link(_, _) | :ssbond(_, _) => not atoms.any(a => atoms.any(b => links(entry, a, b)))
    :ter | :skipped(_, _) => false
  }
}

// The first line of the residue's slot.
fn first_line(atoms: [Atom], residue: Residue) -> Int {
  first = atoms.first_where(atom => Residue { ..atom.residue, name: residue.name } == residue)
  first?.serial else panic("the residue has an atom")
}

fn is_next(entries: [Entry], atoms: [Atom], before: Residue, after: Residue) -> Bool {
  (from, to) = (first_line(atoms, before), first_line(atoms, after))
  before.chain == after.chain
    and from < to
    and not entries[from..to].has(:ter)
    and not atoms.any(
      atom => atom.residue.chain == before.chain and from < first_line(atoms, atom.residue) < to
    )
}

// The bonds are by line numbers, with the lower first.
pub data Plain {
  bonds: Set<(Int, Int)> = Set(),
  gaps: List<Gap> = [],
  rules_used: Set<Text> = Set(),
}

fn Plain.bond(edit self, a: Atom, b: Atom, rule: Str) {
  @bonds.add((min(a.serial, b.serial), max(a.serial, b.serial)))
  @rules_used.add(rule)
}

fn Plain.chain(edit self, atoms: [Atom], before: Residue, after: Residue) {
  tail = template_of(before).tail else return
  head = template_of(after).head else return
  var pairs = List<(Atom, Atom)>()
  for a in atoms.filter(atom => atom.residue == before and atom.name == tail) {
    for b in atoms.filter(atom => atom.residue == after and atom.name == head) {
      if are_together(a, b) { pairs.push((a, b)) }
    }
  }

  is_jump = not (0 <= after.number - before.number <= 1)
  if is_jump and pairs.all(((a, b)) => is_long(a, b)) {
    @gaps.push(Gap { before, after })
    @rules_used.add("gap")
    return
  }

  for (a, b) in pairs {
    @bond(a, b, if is_jump { "jump" } else { "chain" })
  }
}

fn Plain.link(edit self, atoms: [Atom], entry: Entry) {
  pairs = atoms.flat_map(a => atoms.filter(b => links(entry, a, b)).map(b => (a, b)))
  for (a, b) in pairs {
    if entry is :link(_, _) {
      @bond(a, b, "link")
    } else if not is_long(a, b) {
      @bond(a, b, "ssbond")
    } else if pairs.all(((c, d)) => is_long(c, d)) {
      @bond(a, b, "broken")
    } else {
      @rules_used.add("half_broken")
    }
  }
}

pub fn plain_reading(entries: [Entry]) -> Plain {
  var plain = Plain {}, residues = List<Residue>()
  atoms = atoms_of(entries)
  for a in atoms {
    residues.push_unique(a.residue)
    for b in atoms {
      if a.residue == b.residue
          and template_of(a.residue).bonds.has((a.name, b.name))
          and are_together(a, b) {
        plain.bond(a, b, "template")
      }
    }
  }

  for entry in entries { plain.link(atoms, entry) }

  for before in residues {
    for after in residues {
      if is_next(entries, atoms, before, after) { plain.chain(atoms, before, after) }
    }
  }

  plain
}
