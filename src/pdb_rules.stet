// Which atoms of a PDB file are bonded, in terms of its records and the templates. Claims compare
// the bonds with these definitions, which are never run, and mustn't call the code that they judge.
import ./geometry
import ./model { Residue }
import ./pdb_records { AtomRecord, Link, LinkEnd, Records }
import ./templates { Catalog }

// Whether a rule bonds these two atoms, when they're taken in this order.
pub spec fn gives_bond(records: Records, catalog: Catalog, i: Int, j: Int) -> Bool {
  template_gives(records.atoms, catalog, i, j)
    or chain_gives(records.atoms, catalog, i, j)
    or any link in records.links { link_gives(records.atoms, link, i, j) }
}

// Whether these are two atoms that can be there together.
pub spec fn are_together(atoms: [AtomRecord], i: Int, j: Int) -> Bool {
  0 <= i < atoms.size
    and 0 <= j < atoms.size
    and i != j
    and not (atoms[i].alternate.size > 0
      and atoms[j].alternate.size > 0
      and atoms[i].alternate != atoms[j].alternate)
}

pub spec fn template_gives(atoms: [AtomRecord], catalog: Catalog, i: Int, j: Int) -> Bool {
  are_together(atoms, i, j)
    and atoms[i].id.residue == atoms[j].id.residue
    and catalog.template(atoms[i].id.residue.name) is some(template)
    and template.bonds.has((atoms[i].id.name, atoms[j].id.name))
}

// An SSBOND leaves out a pair that measures over 2.500 Å, unless all of its pairs do.
pub spec fn link_gives(atoms: [AtomRecord], link: Link, i: Int, j: Int) -> Bool {
  link_names(atoms, link, i, j)
    and (not link.is_ssbond or not is_long(atoms[i], atoms[j]) or is_all_broken(atoms, link))
}

pub spec fn gives_a_bond(atoms: [AtomRecord], link: Link) -> Bool {
  any i in 0..atoms.size, j in 0..atoms.size { link_gives(atoms, link, i, j) }
}

pub spec fn is_all_broken(atoms: [AtomRecord], link: Link) -> Bool {
  opaque
  every i: Size, j: Size {
    if link_names(atoms, link, i, j) { is_long(atoms[i], atoms[j]) }
  }
}

pub spec fn is_long(a: AtomRecord, b: AtomRecord) -> Bool {
  geometry.distance(a.position, b.position).units > 2500
}

pub spec fn link_names(atoms: [AtomRecord], link: Link, i: Int, j: Int) -> Bool {
  are_together(atoms, i, j)
    and is_named_by(link.first, atoms[i])
    and is_named_by(link.second, atoms[j])
}

pub spec fn is_named_by(end: LinkEnd, atom: AtomRecord) -> Bool {
  atom.id == end.id and (end.alternate.size == 0 or atom.alternate == end.alternate)
}

pub spec fn chain_gives(atoms: [AtomRecord], catalog: Catalog, i: Int, j: Int) -> Bool {
  are_tail_and_head(atoms, catalog, i, j)
    and are_neighbors(atoms, atoms[i].id.residue, atoms[j].id.residue)
    and not is_long_jump(atoms, catalog, atoms[i].id.residue, atoms[j].id.residue)
}

pub spec fn is_gap(atoms: [AtomRecord], catalog: Catalog, before: Residue, after: Residue) -> Bool {
  are_neighbors(atoms, before, after)
    and catalog.template(before.name)?.tail is not none
    and catalog.template(after.name)?.head is not none
    and is_long_jump(atoms, catalog, before, after)
}

pub spec fn are_tail_and_head(atoms: [AtomRecord], catalog: Catalog, i: Int, j: Int) -> Bool {
  are_together(atoms, i, j)
    and catalog.template(atoms[i].id.residue.name)?.tail == atoms[i].id.name
    and catalog.template(atoms[j].id.residue.name)?.head == atoms[j].id.name
}

// The numbering jumps, and none of the two residues' bonds would measure 2.500 Å or less.
pub spec fn is_long_jump(
  atoms: [AtomRecord],
  catalog: Catalog,
  before: Residue,
  after: Residue,
) -> Bool {
  not (0 <= after.number - before.number <= 1) and every i: Size, j: Size {
    if are_tail_and_head(atoms, catalog, i, j)
        and atoms[i].id.residue == before
        and atoms[j].id.residue == after {
      is_long(atoms[i], atoms[j])
    }
  }
}

// Both residues are in the file, and `after` is at the next slot of the chain.
pub spec fn are_neighbors(atoms: [AtomRecord], before: Residue, after: Residue) -> Bool {
  any atom in atoms { atom.id.residue == before }
    and any atom in atoms { atom.id.residue == after }
    and any i in 0..atoms.size, j in 0..atoms.size {
      share_slot(atoms[i].id.residue, before)
        and share_slot(atoms[j].id.residue, after)
        and is_next(atoms, i, j)
    }
}

// Each atom is the first of its slot. They're of one chain, with no other slot of that
// chain and no TER between them.
pub spec fn is_next(atoms: [AtomRecord], i: Int, j: Int) -> Bool {
  i < j
    and starts_slot(atoms, i)
    and starts_slot(atoms, j)
    and atoms[i].id.residue.chain == atoms[j].id.residue.chain
    and atoms[i].ter_count == atoms[j].ter_count
    and every k in i + 1..j {
      not (starts_slot(atoms, k) and atoms[k].id.residue.chain == atoms[i].id.residue.chain)
    }
}

pub spec fn starts_slot(atoms: [AtomRecord], i: Int) -> Bool {
  0 <= i < atoms.size
    and every k in 0..i { not share_slot(atoms[k].id.residue, atoms[i].id.residue) }
}

pub spec fn share_slot(a: Residue, b: Residue) -> Bool {
  a.chain == b.chain and a.number == b.number and a.insertion == b.insertion
}
