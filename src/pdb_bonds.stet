// Works out which atoms of a PDB file are bonded. An atom is known by its index in the records.
import ./geometry { Distance }
import ./model { Residue }
import ./pdb_records { AtomName, AtomRecord, LineError, Link, LinkEnd, Records }
import ./templates { Catalog }

pub type Pair = (Size, Size)

// Two residues that follow each other in a chain, and aren't bonded since the numbering jumps.
pub data Gap { before: Residue, after: Residue }

// A bond that's given in two ways is listed twice, which a model allows.
pub data Connections { bonds: List<Pair>, gaps: List<Gap> }

const longest_bond_across_a_jump: Distance = 2.5

// A position in a chain. Alternates may put residues of several names at one.
data Position { chain: Text, number: Int, insertion: Text }

// Each name's atoms, which are its alternates.
type AtomIndex = Map<AtomName, List<Size>>

pub fn connect(records: Records, catalog: Catalog) -> Connections {
  index = index_atoms(records.atoms)
  residues = Set.of(records.atoms.map(atom => atom.id.residue)).keys()
  var connections = connect_chains(records.atoms, index, residues, catalog)
  connections.bonds.append(template_bonds(records.atoms, index, residues, catalog))
  connections.bonds.append(link_bonds(records.atoms, index, records.links))
  connections
}

fn can_coexist(a: AtomRecord, b: AtomRecord) -> Bool {
  a.alternate == "" or b.alternate == "" or a.alternate == b.alternate
}

fn index_atoms(atoms: [AtomRecord]) -> AtomIndex {
  var index = AtomIndex()
  for at, atom in atoms {
    edit namesakes = index.get_or_insert(atom.id, [])
    if namesakes.any(earlier => can_coexist(atoms[earlier], atom)) {
      fail LineError { line_number: atom.line_number, problem: :repeated_atom }
    }

    namesakes.push(at)
  }

  index
}

// Every two atoms of these names that can be there together.
fn pairs_named(
  atoms: [AtomRecord],
  index: AtomIndex,
  first: AtomName,
  second: AtomName,
) -> List<Pair> {
  firsts = index.get(first) else return []
  seconds = index.get(second) else return []
  var pairs = List<Pair>()
  for i in firsts {
    for j in seconds {
      if i != j and can_coexist(atoms[i], atoms[j]) { pairs.push((i, j)) }
    }
  }

  pairs
}

fn template_bonds(
  atoms: [AtomRecord],
  index: AtomIndex,
  residues: [Residue],
  catalog: Catalog,
) -> List<Pair> {
  var bonds = List<Pair>()
  for residue in residues {
    template = catalog.template(residue.name) else continue
    for (first, second) in template.bonds {
      bonds.append(
        pairs_named(
          atoms,
          index,
          AtomName { residue, name: first },
          AtomName { residue, name: second },
        )
      )
    }
  }

  bonds
}

fn link_bonds(atoms: [AtomRecord], index: AtomIndex, links: [Link]) -> List<Pair> {
  var bonds = List<Pair>()
  for link in links {
    pairs = pairs_named(atoms, index, link.first.id, link.second.id)
      .filter(((i, j)) => allows(link.first, atoms[i]) and allows(link.second, atoms[j]))
    if pairs.is_empty() {
      fail LineError { line_number: link.line_number, problem: :empty_link }
    }

    bonds.append(pairs)
  }

  bonds
}

fn allows(end: LinkEnd, atom: AtomRecord) -> Bool {
  end.alternate == "" or end.alternate == atom.alternate
}

fn connect_chains(
  atoms: [AtomRecord],
  index: AtomIndex,
  residues: [Residue],
  catalog: Catalog,
) -> Connections {
  var bonds = List<Pair>(), gaps = List<Gap>()
  for (before, after) in neighbors(atoms, residues) {
    tail = catalog.template(before.name)?.tail else continue
    head = catalog.template(after.name)?.head else continue
    pairs = pairs_named(
      atoms,
      index,
      AtomName { residue: before, name: tail },
      AtomName { residue: after, name: head },
    )
    is_jump = after.number != before.number and after.number != before.number + 1
    if is_jump and not pairs.any(((i, j)) => is_short(atoms[i], atoms[j])) {
      gaps.push(Gap { before, after })
    } else {
      bonds.append(pairs)
    }
  }

  Connections { bonds, gaps }
}

fn is_short(a: AtomRecord, b: AtomRecord) -> Bool {
  geometry.distance(a.position, b.position) <= longest_bond_across_a_jump
}

fn position_of(residue: Residue) -> Position {
  Position { chain: residue.chain, number: residue.number, insertion: residue.insertion }
}

// Pairs each residue with each at its chain's next position, in the order of `residues`.
fn neighbors(atoms: [AtomRecord], residues: [Residue]) -> List<(Residue, Residue)> {
  next = next_positions(atoms)
  residues_at = residues.group_by(position_of)
  var pairs = List<(Residue, Residue)>()
  for before in residues {
    position = next.get(position_of(before)) else continue
    for after in residues_at[position] { pairs.push((before, after)) }
  }

  pairs
}

// A position has no next one if it's the last of its chain, or if TER comes between.
fn next_positions(atoms: [AtomRecord]) -> Map<Position, Position> {
  var seen = Set<Position>(), next = Map<Position, Position>()
  var chain_ends = Map<Text, Size>()  // the first atom of each chain's latest position
  for at, atom in atoms {
    position = position_of(atom.id.residue)
    if not seen.add(position) { continue }
    if chain_ends.get(position.chain) is some(end) and atoms[end].ter_count == atom.ter_count {
      next[position_of(atoms[end].id.residue)] = position
    }

    chain_ends[position.chain] = at
  }

  next
}
