// Makes a model from a PDB file and the templates of its residues.
import ./bonding
import ./model { Atom, Model, Resolution }
import ./pdb_bonds { Gap }
import ./pdb_records { AtomRecord, Records }
import ./pdb_rules
import ./templates { Catalog, Template }

// The gaps are in the file's order. They're for the report, and have no say in the verdict.
pub data Reading { model: Model, gaps: List<Gap> }

// Each kind is named once, in the file's order. An atom is named after its residue, as in ALA/OXT.
pub data Unknowns { residues: List<Text>, atoms: List<Text> }

pub type PdbError = no_atoms | no_resolution | unknown(Unknowns)

pub PdbError is Shown {
  fn text(self) -> Text {
    match self {
      :no_atoms => "a model needs at least one atom"
      :no_resolution => "REMARK 2 gives no resolution, and none was supplied"
      :unknown(unknowns) => {
        lacking = unknowns.residues.map(name => "residue {name}")
          + unknowns.atoms.map(name => "atom {name}")
        "the templates have no {lacking.join(", no ")}"
      }
    }
  }
}

// `contents` may be text or bytes. A `resolution` overrides the file's. Each atom's serial number
// is the number of its line.
pub fn read_model(
  contents: [u8],
  name: Str,
  templates: [Template],
  resolution: Resolution? = none,
) -> Reading {
  // Each ATOM or HETATM line is exactly one atom, and no other line is.
  claim if succeeds {
    every at, line in pdb_records.lines_of(contents) {
      result.model.atoms.count(atom => atom.serial == at + 1) == Int(pdb_records.is_atom_line(line))
    }
  }

  claim if succeeds {
    every atom in result.model.atoms { 1 <= atom.serial <= pdb_records.lines_of(contents).size }
  }

  // Two atoms are bonded exactly when a rule says so.
  claim if succeeds {
    Records.of(contents) returns records
      and Catalog.of(templates) returns catalog
      and has_the_bonds(result.model, records, catalog)
  }

  claim if succeeds {
    Records.of(contents) returns records
      and Catalog.of(templates) returns catalog
      and every gap: Gap {
        result.gaps.has(gap) == pdb_rules.is_gap(records.atoms, catalog, gap.before, gap.after)
      }
  }

  // However its atoms are placed, an SSBOND or a link that isn't skipped has a bond to check.
  claim if succeeds {
    Records.of(contents) returns records and every link in records.links {
      any i in 0..records.atoms.size, j in 0..records.atoms.size {
        pdb_rules.link_names(records.atoms, link, i, j)
          and result.model.bonds.has((records.atoms[i].line_number, records.atoms[j].line_number))
      }
    }
  }

  // `check` can't refuse the model for a serial number or a bond that the depositor never wrote.
  claim if succeeds {
    bonding.makes_sense(result.model.identities(), result.model.bonds)
  }

  // No guess can hide a clash between two chains. Only the file's own SSBOND or LINK can bond them.
  claim if succeeds and Records.of(contents) returns records and records.links.is_empty() {
    every a in result.model.atoms, b in result.model.atoms {
      if result.model.bonds.has((a.serial, b.serial)) { a.residue.chain == b.residue.chain }
    }
  }

  catalog = Catalog.of(templates)
  records = Records.of(contents)
  if records.atoms.is_empty() { fail PdbError.no_atoms }
  chosen = resolution else records.resolution else fail PdbError.no_resolution
  atoms = typed_atoms(records.atoms, catalog)
  connections = pdb_bonds.connect(records, catalog)
  bonds = connections.bonds.map(((i, j)) => (atoms[i].serial, atoms[j].serial))
  prove every pair in connections.bonds { pdb_rules.are_together(records.atoms, pair.0, pair.1) }
  prove every i in 0..atoms.size, j in 0..atoms.size {
    bonds.has((atoms[i].serial, atoms[j].serial)) == connections.bonds.has((i, j))
  }

  Reading { model: Model { name, resolution: chosen, atoms, bonds }, gaps: connections.gaps }
}

// The model's atoms are the records', and `check` will take just those as bonded that a rule joins.
spec fn has_the_bonds(model: Model, records: Records, catalog: Catalog) -> Bool {
  model.atoms.size == records.atoms.size
    and every i, atom in model.atoms { is_made_from(atom, records.atoms[i]) }
    and every i in 0..model.atoms.size, j in 0..model.atoms.size {
      bonding.is_listed(model.bonds, model.atoms[i].identity(), model.atoms[j].identity())
        == (pdb_rules.gives_bond(records, catalog, i, j)
          or pdb_rules.gives_bond(records, catalog, j, i))
    }
}

spec fn is_made_from(atom: Atom, record: AtomRecord) -> Bool {
  atom.serial == record.line_number
    and atom.residue == record.id.residue
    and atom.name == record.id.name
    and atom.alternate == record.alternate
    and atom.position == record.position
}

fn typed_atoms(records: [AtomRecord], catalog: Catalog) -> List<Atom> {
  records.map(record => Atom {
    serial: record.line_number,
    residue: record.id.residue,
    name: record.id.name,
    atom_type: catalog.atom_type(record.id.residue.name, record.id.name)
      else fail PdbError.unknown(unknowns_in(records, catalog)),
    alternate: record.alternate,
    position: record.position,
  })
}

fn unknowns_in(records: [AtomRecord], catalog: Catalog) -> Unknowns {
  var residues = Set<Text>(), atoms = Set<Text>()
  for record in records {
    (residue, atom) = (record.id.residue.name[..], record.id.name[..])
    if catalog.template(residue) is none {
      residues.add(residue)
    } else if catalog.atom_type(residue, atom) is none {
      atoms.add("{residue}/{atom}")
    }
  }

  Unknowns { residues: residues.keys(), atoms: atoms.keys() }
}
