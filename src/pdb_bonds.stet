// Works out which atoms of a PDB file are bonded. An atom is known by its index in the records.
import ./geometry { Distance }
import ./model { IndexPair, Residue, can_coexist }
import ./pdb_records { AtomName, AtomRecord, LineError, Link, LinkEnd, Records }
import ./pdb_rules {
  are_neighbors, are_together, chain_gives, gives_bond, is_gap, is_next, link_gives, starts_slot,
  template_gives,
}
import ./templates { Catalog, Template }

// Two residues that follow each other in a chain, and aren't bonded since the numbering jumps.
pub data Gap { before: Residue, after: Residue }

// A bond that's given in two ways is listed twice, which a model allows.
pub data Connections { bonds: List<IndexPair>, gaps: List<Gap> }

// Where a file leaves a bond in doubt, its atoms are taken as bonded up to this distance.
const longest_likely_bond: Distance = 2.5

// Where a residue is in its chain. Alternates may put residues of several names in one slot.
data Slot { chain: Text, number: Int, insertion: Text }

// Each name's atoms, which are its alternates.
type AtomIndex = Map<AtomName, List<Size>>

// Every residue has to have a template.
pub fn connect(records: Records, catalog: Catalog) -> Connections {
  claim if succeeds {
    every i: Size, j: Size {
      result.bonds.has((i, j)) == gives_bond(records, catalog, i, j)
    }
  }

  claim if succeeds {
    every gap: Gap {
      result.gaps.has(gap) == is_gap(records.atoms, catalog, gap.before, gap.after)
    }
  }

  claim if succeeds {
    every link in records.links { pdb_rules.gives_a_bond(records.atoms, link) }
  }

  index = index_atoms(records.atoms)
  residues = Set.of(records.atoms.map(atom => atom.id.residue)).keys()
  var connections = connect_chains(records.atoms, index, residues, catalog)
  connections.bonds.append(template_bonds(records.atoms, index, residues, catalog))
  connections.bonds.append(link_bonds(records.atoms, index, records.links))
  connections
}

fn template_of(residue: Residue, catalog: Catalog) -> read Template {
  catalog.template(residue.name) else panic("a residue with no template has been refused")
}

spec fn is_index_of(index: AtomIndex, atoms: [AtomRecord]) -> Bool {
  every id: AtomName, i: Size {
    (index.get(id) is some(named_atoms) and named_atoms.has(i))
      == (i < atoms.size and atoms[i].id == id)
  }
}

spec fn are_the_residues(residues: [Residue], atoms: [AtomRecord]) -> Bool {
  every residue: Residue {
    residues.has(residue) == any atom in atoms { atom.id.residue == residue }
  }
}

fn index_atoms(atoms: [AtomRecord]) -> AtomIndex {
  claim if succeeds { is_index_of(result, atoms) }

  var index = AtomIndex()
  for at, atom in atoms {
    invariant is_index_of(index, atoms[..at])

    edit named_atoms = index.get_or_insert(atom.id, [])
    if named_atoms.any(earlier => can_coexist(atoms[earlier].alternate, atom.alternate)) {
      fail LineError { line_number: atom.line_number, problem: :repeated_atom }
    }

    named_atoms.push(at)
  }

  index
}

// Every two atoms of these names that can be there together.
fn pairs_named(
  atoms: [AtomRecord],
  index: AtomIndex,
  first: AtomName,
  second: AtomName,
) -> List<IndexPair> {
  proved require is_index_of(index, atoms)
  claim every i: Size, j: Size {
    result.has((i, j))
      == (are_together(atoms, i, j) and atoms[i].id == first and atoms[j].id == second)
  }

  firsts = index.get(first) else return []
  seconds = index.get(second) else return []
  var pairs = List<IndexPair>()
  for at, i in firsts {
    for to, j in seconds {
      invariant every a: Size, b: Size {
        is_done = (firsts[..at].has(a) and seconds.has(b)) or (a == i and seconds[..to].has(b))
        pairs.has((a, b)) == (is_done and are_together(atoms, a, b))
      }

      if i != j and can_coexist(atoms[i].alternate, atoms[j].alternate) { pairs.push((i, j)) }
    }
  }

  pairs
}

fn template_bonds(
  atoms: [AtomRecord],
  index: AtomIndex,
  residues: [Residue],
  catalog: Catalog,
) -> List<IndexPair> {
  proved require is_index_of(index, atoms), are_the_residues(residues, atoms)
  claim every i: Size, j: Size { result.has((i, j)) == template_gives(atoms, catalog, i, j) }

  var bonds = List<IndexPair>()
  for at, residue in residues {
    invariant every i: Size, j: Size {
      bonds.has((i, j))
        == (template_gives(atoms, catalog, i, j) and residues[..at].has(atoms[i].id.residue))
    }

    template = template_of(residue, catalog)
    for to, (first, second) in template.bonds {
      invariant every i: Size, j: Size {
        bonds.has((i, j))
          == (template_gives(atoms, catalog, i, j)
            and (residues[..at].has(atoms[i].id.residue)
              or (atoms[i].id.residue == residue
                and template.bonds[..to].has((atoms[i].id.name, atoms[j].id.name)))))
      }

      bonds.append(
        pairs_named(
          atoms,
          index,
          AtomName { residue, name: first },
          AtomName { residue, name: second },
        )
      )
    }
  }

  bonds
}

fn link_bonds(atoms: [AtomRecord], index: AtomIndex, links: [Link]) -> List<IndexPair> {
  proved require is_index_of(index, atoms)
  claim if succeeds {
    every i: Size, j: Size {
      result.has((i, j)) == any link in links { link_gives(atoms, link, i, j) }
    }
  }

  claim if succeeds {
    every link in links { pdb_rules.gives_a_bond(atoms, link) }
  }

  var bonds = List<IndexPair>()
  for link in links { bonds.append(bonds_of_link(atoms, index, link)) }

  bonds
}

fn bonds_of_link(atoms: [AtomRecord], index: AtomIndex, link: Link) -> List<IndexPair> {
  proved require is_index_of(index, atoms)
  claim if succeeds {
    every i: Size, j: Size { result.has((i, j)) == link_gives(atoms, link, i, j) }
  }

  claim if succeeds { pdb_rules.gives_a_bond(atoms, link) }

  pairs = pairs_named(atoms, index, link.first.id, link.second.id)
    .filter(((i, j)) => allows(link.first, atoms[i]) and allows(link.second, atoms[j]))
  if pairs.is_empty() {
    fail LineError { line_number: link.line_number, problem: :empty_link }
  }

  // An SSBOND can't name an alternate, so it doesn't mean one that has swung open.
  if link.is_ssbond and not are_all_long(atoms, pairs) {
    return pairs.filter(pair => not is_long(atoms, pair))
  }

  pairs
}

fn allows(end: LinkEnd, atom: AtomRecord) -> Bool {
  end.alternate == "" or end.alternate == atom.alternate
}

fn connect_chains(
  atoms: [AtomRecord],
  index: AtomIndex,
  residues: [Residue],
  catalog: Catalog,
) -> Connections {
  proved require is_index_of(index, atoms), are_the_residues(residues, atoms)
  claim every i: Size, j: Size {
    result.bonds.has((i, j)) == chain_gives(atoms, catalog, i, j)
  }

  claim every gap: Gap {
    result.gaps.has(gap) == is_gap(atoms, catalog, gap.before, gap.after)
  }

  var bonds = List<IndexPair>(), gaps = List<Gap>()
  steps = neighbors(atoms, residues)
  for at, (before, after) in steps {
    invariant every i: Size, j: Size {
      bonds.has((i, j))
        == (chain_gives(atoms, catalog, i, j)
          and steps[..at].has((atoms[i].id.residue, atoms[j].id.residue)))
    }

    invariant every gap: Gap {
      gaps.has(gap)
        == (is_gap(atoms, catalog, gap.before, gap.after)
          and steps[..at].has((gap.before, gap.after)))
    }

    tail = template_of(before, catalog).tail else continue
    head = template_of(after, catalog).head else continue
    pairs = pairs_named(
      atoms,
      index,
      AtomName { residue: before, name: tail },
      AtomName { residue: after, name: head },
    )
    is_jump = after.number != before.number and after.number != before.number + 1
    is_broken = is_jump and are_all_long(atoms, pairs)

    // The pairs are all of the two residues' bonds, so measuring them decides the rule.
    prove every i: Size, j: Size {
      pairs.has((i, j))
        == (pdb_rules.are_tail_and_head(atoms, catalog, i, j)
          and atoms[i].id.residue == before
          and atoms[j].id.residue == after)
    }

    prove is_broken == pdb_rules.is_long_jump(atoms, catalog, before, after)
    if is_broken { gaps.push(Gap { before, after }) } else { bonds.append(pairs) }
  }

  Connections { bonds, gaps }
}

fn are_all_long(atoms: [AtomRecord], pairs: [IndexPair]) -> Bool {
  claim result == every i in 0..atoms.size, j in 0..atoms.size {
    if pairs.has((i, j)) {
      geometry.distance(atoms[i].position, atoms[j].position).units > 2500
    }
  }

  pairs.all(pair => is_long(atoms, pair))
}

fn is_long(atoms: [AtomRecord], pair: IndexPair) -> Bool {
  geometry.distance(atoms[pair.0].position, atoms[pair.1].position) > longest_likely_bond
}

fn slot_of(residue: Residue) -> Slot {
  Slot { chain: residue.chain, number: residue.number, insertion: residue.insertion }
}

// Pairs each residue with each at its chain's next slot, in the order of `residues`.
fn neighbors(atoms: [AtomRecord], residues: [Residue]) -> List<(Residue, Residue)> {
  proved require are_the_residues(residues, atoms)
  claim every before: Residue, after: Residue {
    result.has((before, after)) == are_neighbors(atoms, before, after)
  }

  next = next_slots(atoms)
  residues_at = residues.group_by(slot_of)
  var pairs = List<(Residue, Residue)>()
  for at, before in residues {
    invariant every a: Residue, b: Residue {
      pairs.has((a, b))
        == (residues[..at].has(a) and residues.has(b) and next.get(slot_of(a)) == slot_of(b))
    }

    slot = next.get(slot_of(before)) else continue
    pairs.append(residues_at[slot].map(after => (before, after)))
  }

  pairs
}

// Whether `next` is right for the slots that start in the first `count` atoms.
spec fn links_slots(next: Map<Slot, Slot>, atoms: [AtomRecord], count: Int) -> Bool {
  every i in 0..atoms.size, j in 0..min(count, atoms.size) {
    if is_next(atoms, i, j) {
      next.get(slot_of(atoms[i].id.residue)) == slot_of(atoms[j].id.residue)
    }
  }
    and every from, to in next {
      any i in 0..atoms.size, j in 0..min(count, atoms.size) {
        is_next(atoms, i, j)
          and slot_of(atoms[i].id.residue) == from
          and slot_of(atoms[j].id.residue) == to
      }
    }
}

// A slot has no next one if it's the last of its chain, or if TER comes between.
fn next_slots(atoms: [AtomRecord]) -> Map<Slot, Slot> {
  claim links_slots(result, atoms, atoms.size)

  var seen = Set<Slot>(), next = Map<Slot, Slot>()
  var chain_ends = Map<Text, Size>()  // the first atom of each chain's latest slot
  for at, atom in atoms {
    invariant links_slots(next, atoms, at)
    invariant every slot: Slot {
      seen.has(slot) == any k in 0..at { slot_of(atoms[k].id.residue) == slot }
    }

    invariant every chain, end in chain_ends {
      end < at and starts_slot(atoms, end) and atoms[end].id.residue.chain == chain
    }

    invariant every k in 0..at {
      if starts_slot(atoms, k) {
        chain_ends.get(atoms[k].id.residue.chain) is some(end) and k <= end
      }
    }

    slot = slot_of(atom.id.residue)
    if not seen.add(slot) { continue }
    if chain_ends.get(slot.chain) is some(end) and atoms[end].ter_count == atom.ter_count {
      next[slot_of(atoms[end].id.residue)] = slot
    }

    chain_ends[slot.chain] = at
  }

  next
}
