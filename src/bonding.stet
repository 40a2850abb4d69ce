// Which atoms are bonded to which. From here on, an atom is known by its index in the model.
import ./model { Identity, SerialPair, are_rivals, is_present }

// Each case holds serial numbers.
pub type BondingError =
  | repeated_serial(Int)
  | unknown_serial(Int)
  | bond_to_itself(Int)
  | bond_across_alternates(Int, Int)

pub BondingError is Shown {
  fn text(self) -> Text {
    match self {
      :repeated_serial(serial) => "two atoms have the serial number {serial}"
      :unknown_serial(serial) => "a bond names atom {serial}, which isn't in the model"
      :bond_to_itself(serial) => "atom {serial} is bonded to itself"
      :bond_across_alternates(first, second) =>
        "atoms {first} and {second} are bonded, but are in different alternate conformations"
    }
  }
}

// `partners[i]` has the atoms that are bonded to atom i, each once, in ascending order.
pub type Bonding { pub readonly partners: List<List<Size>> }
  claim every list in @partners {
    every atom in list { atom < @partners.size }
  }
  claim every list in @partners { list.strictly_sorted((a, b) => a < b) }

// Whether the model lists a bond between these two atoms.
pub spec fn is_listed(bonds: [SerialPair], first: Identity, second: Identity) -> Bool {
  bonds.has((first.serial, second.serial)) or bonds.has((second.serial, first.serial))
}

// Each atom's partners are the atoms that the model lists it as bonded to.
pub spec fn Bonding.follows(self, atoms: [Identity], bonds: [SerialPair]) -> Bool {
  @partners.size == atoms.size and every i in 0..atoms.size, j in 0..atoms.size {
    @partners[i].has(j) == is_listed(bonds, atoms[i], atoms[j])
  }
}

// No serial number is repeated, and each bond joins two atoms that can be there together.
pub spec fn makes_sense(atoms: [Identity], bonds: [SerialPair]) -> Bool {
  has_distinct_serials(atoms) and every bond in bonds { joins_two_atoms(atoms, bond) }
}

pub spec fn has_distinct_serials(atoms: [Identity]) -> Bool {
  every i in 0..atoms.size, j in 0..i { atoms[i].serial != atoms[j].serial }
}

pub spec fn joins_two_atoms(atoms: [Identity], bond: SerialPair) -> Bool {
  bond.0 != bond.1 and any a in atoms, b in atoms {
    a.serial == bond.0 and b.serial == bond.1 and not are_rivals(a, b)
  }
}

// A bond that's listed twice, as it often is from each end, is one bond.
pub fn Bonding.of(atoms: [Identity], bonds: [SerialPair]) -> Bonding {
  claim succeeds == makes_sense(atoms, bonds)
  claim if succeeds { atoms.size < 1 << 32 }
  claim if succeeds { result.follows(atoms, bonds) }

  indexes = index_by_serial(atoms)
  var partners = List.filled(atoms.size, List<Size>())
  for at, bond in bonds {
    invariant every i in 0..atoms.size {
      every j in 0..atoms.size {
        partners[i].has(j) == is_listed(bonds[..at], atoms[i], atoms[j])
      }
    }

    first = indexes.get(bond.0) else fail BondingError.unknown_serial(bond.0)
    second = indexes.get(bond.1) else fail BondingError.unknown_serial(bond.1)
    if first == second { fail BondingError.bond_to_itself(bond.0) }
    if not atoms[first].coexists_with(atoms[second]) {
      fail BondingError.bond_across_alternates(bond.0, bond.1)
    }

    partners[first].push(second)
    partners[second].push(first)
  }

  Bonding { partners: partners.map(ascending) }
}

fn index_by_serial(atoms: [Identity]) -> Map<Int, Size> {
  claim succeeds == has_distinct_serials(atoms)
  claim if succeeds { atoms.size < 1 << 32 }  // A Map holds no more.
  claim if succeeds {
    every i, atom in atoms { result.get(atom.serial) == i }
  }

  claim if succeeds {
    every serial, i in result { i < atoms.size and atoms[i].serial == serial }
  }

  var indexes = Map<Int, Size>()
  for index, atom in atoms {
    invariant indexes.size == index
    invariant every i in 0..index { indexes.get(atoms[i].serial) == i }
    invariant every serial, i in indexes { i < index and atoms[i].serial == serial }

    if indexes.has(atom.serial) { fail BondingError.repeated_serial(atom.serial) }
    indexes[atom.serial] = index
  }

  indexes
}

// Sorts, and drops repeats.
fn ascending(indexes: [Size]) -> List<Size> {
  claim every index: Size { result.has(index) == indexes.has(index) }
  claim result.strictly_sorted((a, b) => a < b)

  var sorted = indexes.sorted()
  sorted.dedup()
  sorted
}

// Whether a chain of 1 to `steps` bonds leads from one atom to the other, with all of its atoms
// there at the same time.
pub spec fn Bonding.has_chain(self, atoms: [Identity], from: Int, to: Int, steps: Int) -> Bool {
  any conformation: Text { @has_chain_in(atoms, conformation, from, to, steps) }
}

pub spec fn Bonding.has_chain_in(
  self,
  atoms: [Identity],
  conformation: Str,
  from: Int,
  to: Int,
  steps: Int,
) -> Bool {
  if steps <= 0 or min(from, to) < 0 or max(from, to) >= min(@partners.size, atoms.size) {
    return false
  }

  is_present(atoms[from], conformation)
    and is_present(atoms[to], conformation)
    and any next in @partners[from] {
      next == to or @has_chain_in(atoms, conformation, next, to, steps - 1)
    }
}

pub fn Bonding.are_within(self, atoms: [Identity], from: Size, to: Size, steps: Size) -> Bool {
  proved require max(from, to) < atoms.size, atoms.size == @partners.size
  claim never panics except ["deep recursion"]
  claim result == @has_chain(atoms, from, to, steps)

  @reaches(atoms, from, to, steps, atoms[to].alternate)
}

// `taken` is the alternate of any atom on the chain so far, counting `to`, or "" if none has one.
fn Bonding.reaches(self, atoms: [Identity], from: Size, to: Size, steps: Size, taken: Str) -> Bool {
  proved require max(from, to) < atoms.size,
    atoms.size == @partners.size,
    is_present(atoms[to], taken)
  claim never panics except ["deep recursion"]
  claim result == any other: Text {
    (taken == "" or other == taken) and @has_chain_in(atoms, other, from, to, steps)
  }

  if steps == 0 { return false }
  own = atoms[from].alternate[..]
  conformation = if taken == "" { own } else { taken }
  if own != "" and own != conformation { return false }
  if @partners[from].has(to) {
    // One bond is a chain, and this is the conformation that has it.
    prove @has_chain_in(atoms, conformation, from, to, steps)
    return true
  }

  for next in @partners[from] {
    if @reaches(atoms, next, to, steps - 1, conformation) { return true }
  }

  false
}
