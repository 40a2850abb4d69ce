// Works out which atoms of a PDB file are bonded. An atom is known by its index in the records.
import ./model { Residue }
import ./pdb_records { AtomName, AtomRecord, LineError, Records }
import ./templates { Catalog }

pub type Pair = (Size, Size)

// Each name's atoms, which are its alternates.
type AtomIndex = Map<AtomName, List<Size>>

// A bond that's given in two ways is listed twice, which a model allows.
pub fn find_bonds(records: Records, catalog: Catalog) -> List<Pair> {
  index = index_atoms(records.atoms)
  residues = Set.of(records.atoms.map(atom => atom.id.residue)).keys()
  template_bonds(records.atoms, index, residues, catalog)
}

fn can_coexist(a: AtomRecord, b: AtomRecord) -> Bool {
  a.alternate == "" or b.alternate == "" or a.alternate == b.alternate
}

fn index_atoms(atoms: [AtomRecord]) -> AtomIndex {
  var index = AtomIndex()
  for at, atom in atoms {
    edit namesakes = index.get_or_insert(atom.id, [])
    if namesakes.any(earlier => can_coexist(atoms[earlier], atom)) {
      fail LineError { line_number: atom.line_number, problem: :repeated_atom }
    }

    namesakes.push(at)
  }

  index
}

// Every two atoms of these names that can be there together.
fn pairs_named(
  atoms: [AtomRecord],
  index: AtomIndex,
  first: AtomName,
  second: AtomName,
) -> List<Pair> {
  firsts = index.get(first) else return []
  seconds = index.get(second) else return []
  var pairs = List<Pair>()
  for i in firsts {
    for j in seconds {
      if i != j and can_coexist(atoms[i], atoms[j]) { pairs.push((i, j)) }
    }
  }

  pairs
}

fn template_bonds(
  atoms: [AtomRecord],
  index: AtomIndex,
  residues: [Residue],
  catalog: Catalog,
) -> List<Pair> {
  var bonds = List<Pair>()
  for residue in residues {
    template = catalog.template(residue.name) else continue
    for (first, second) in template.bonds {
      bonds.append(
        pairs_named(
          atoms,
          index,
          AtomName { residue, name: first },
          AtomName { residue, name: second },
        )
      )
    }
  }

  bonds
}
