// A model's chemistry, matched with the tables. It holds no coordinates.
import ./bonding { Bonding, is_listed }
import ./model { Identity, SerialPair, are_rivals }
import ./tables { AtomType, Dictionary, Ideal, Ideals, Tables, angle_in, length_in, type_in }

pub data Bond { first: Size, second: Size, ideal: Ideal }
pub data Angle { first: Size, vertex: Size, last: Size, ideals: Ideals }

// `atom_types[i]` is the row for atom i.
pub type Topology {
  pub readonly atoms: List<Identity>,
  pub readonly atom_types: List<AtomType>,
  pub readonly bonding: Bonding,
  pub readonly bonds: List<Bond>,
  pub readonly angles: List<Angle>,
}
  claim @atom_types.size == @atoms.size and @bonding.partners.size == @atoms.size
  claim @atoms.size < 1 << 32
  claim every bond in @bonds { max(bond.first, bond.second) < @atoms.size }
  claim every angle in @angles {
    max(angle.first, max(angle.vertex, angle.last)) < @atoms.size
  }

// What a model's bonds and angles are, each with its lower end first.
pub spec fn is_bond(atoms: [Identity], bonds: [SerialPair], i: Int, j: Int) -> Bool {
  0 <= i < j < atoms.size and is_listed(bonds, atoms[i], atoms[j])
}

pub spec fn is_angle(atoms: [Identity], bonds: [SerialPair], i: Int, vertex: Int, j: Int) -> Bool {
  0 <= i < j < atoms.size
    and 0 <= vertex < atoms.size
    and is_listed(bonds, atoms[vertex], atoms[i])
    and is_listed(bonds, atoms[vertex], atoms[j])
    and not are_rivals(atoms[i], atoms[j])
}

// The rows of the tables for these atoms.
pub spec fn ideal_length(atoms: [Identity], tables: Tables, i: Int, j: Int) -> Ideal? {
  length_in(tables.lengths, (try atoms.get(i)).atom_type, (try atoms.get(j)).atom_type)
}

pub spec fn ideal_angles(
  atoms: [Identity],
  tables: Tables,
  i: Int,
  vertex: Int,
  j: Int,
) -> [Ideal]? {
  (a, b, c) = (try atoms.get(i), try atoms.get(vertex), try atoms.get(j))
  angle_in(tables.angles, a.atom_type, b.atom_type, c.atom_type)
}

// The model and the tables each make sense, and there's a row for every atom, bond and angle.
pub spec fn fit_together(atoms: [Identity], bonds: [SerialPair], tables: Tables) -> Bool {
  tables.are_consistent()
    and bonding.makes_sense(atoms, bonds)
    and every atom in atoms { type_in(tables.atom_types, atom.atom_type) is not none }
    and covers_bonds(atoms, bonds, tables)
    and covers_angles(atoms, bonds, tables)
}

pub spec fn covers_bonds(atoms: [Identity], bonds: [SerialPair], tables: Tables) -> Bool {
  every i: Size, j: Size {
    if is_bond(atoms, bonds, i, j) { ideal_length(atoms, tables, i, j) is not none }
  }
}

pub spec fn covers_angles(atoms: [Identity], bonds: [SerialPair], tables: Tables) -> Bool {
  every i: Size, vertex: Size, j: Size {
    if is_angle(atoms, bonds, i, vertex, j) {
      ideal_angles(atoms, tables, i, vertex, j) is not none
    }
  }
}

// How many times a list has the bond or the angle between these atoms.
pub spec fn count_bond(list: [Bond], i: Int, j: Int) -> Int {
  list.count(bond => bond.first == i and bond.second == j)
}

pub spec fn count_angle(list: [Angle], i: Int, vertex: Int, j: Int) -> Int {
  list.count(angle => angle.first == i and angle.vertex == vertex and angle.last == j)
}

pub spec fn bonds_match_rows(list: [Bond], atoms: [Identity], tables: Tables) -> Bool {
  every bond in list {
    ideal_length(atoms, tables, bond.first, bond.second) == bond.ideal
  }
}

pub spec fn angles_match_rows(list: [Angle], atoms: [Identity], tables: Tables) -> Bool {
  every angle in list {
    ideal_angles(atoms, tables, angle.first, angle.vertex, angle.last) == angle.ideals.value
  }
}

// Each bond and angle is there exactly once, and each part has its own row of the tables.
pub spec fn Topology.describes(
  self,
  atoms: [Identity],
  bonds: [SerialPair],
  tables: Tables,
) -> Bool {
  @atoms == atoms
    and @bonding.follows(atoms, bonds)
    and every i, atom in atoms { type_in(tables.atom_types, atom.atom_type) == @atom_types[i] }
    and every i: Size, j: Size { count_bond(@bonds, i, j) == Int(is_bond(atoms, bonds, i, j)) }
    and every i: Size, vertex: Size, j: Size {
      count_angle(@angles, i, vertex, j) == Int(is_angle(atoms, bonds, i, vertex, j))
    }
    and bonds_match_rows(@bonds, atoms, tables)
    and angles_match_rows(@angles, atoms, tables)
}

// Fails if the tables lack a row that the model needs, since that part would go unchecked.
pub fn Topology.of(atoms: [Identity], bonds: [SerialPair], tables: Tables) -> Topology {
  claim succeeds == fit_together(atoms, bonds, tables)
  claim if succeeds { result.describes(atoms, bonds, tables) }
  claim if succeeds { result.bonding == Bonding.of(atoms, bonds) }

  dictionary = Dictionary.of(tables)
  bonding = Bonding.of(atoms, bonds)
  Topology {
    atoms: copy atoms,
    atom_types: atoms.map(atom => dictionary.atom_type(atom.atom_type)),
    bonds: list_bonds(atoms, bonding, dictionary, bonds, tables),
    angles: list_angles(atoms, bonding, dictionary, bonds, tables),
    bonding,
  }
}

// Here and below, `listed` and `tables` are only for the claims.
fn list_bonds(
  atoms: [Identity],
  bonding: Bonding,
  dictionary: Dictionary,
  listed: [SerialPair],
  tables: Tables,
) -> List<Bond> {
  proved require bonding.follows(atoms, listed), dictionary.is_index_of(tables)
  claim succeeds == covers_bonds(atoms, listed, tables)
  claim if succeeds { bonds_match_rows(result, atoms, tables) }
  claim if succeeds {
    every i: Size, j: Size {
      count_bond(result, i, j) == Int(is_bond(atoms, listed, i, j))
    }
  }

  var bonds = List<Bond>()
  for first, partners in bonding.partners {
    invariant bonds_match_rows(bonds, atoms, tables)
    invariant every i: Size, j: Size {
      count_bond(bonds, i, j) == Int(i < first and is_bond(atoms, listed, i, j))
    }

    for at, second in partners {
      invariant bonds_match_rows(bonds, atoms, tables)
      invariant every i: Size, j: Size {
        is_done = i < first or (i == first and partners[..at].has(j))
        count_bond(bonds, i, j) == Int(is_done and is_bond(atoms, listed, i, j))
      }

      if second <= first { continue }
      ideal = dictionary.length(atoms[first].atom_type, atoms[second].atom_type)
      bonds.push(Bond { first, second, ideal })
    }
  }

  bonds
}

// Every two bonds that meet at an atom make an angle, if both are there at the same time.
fn list_angles(
  atoms: [Identity],
  bonding: Bonding,
  dictionary: Dictionary,
  listed: [SerialPair],
  tables: Tables,
) -> List<Angle> {
  proved require bonding.follows(atoms, listed), dictionary.is_index_of(tables)
  claim succeeds == covers_angles(atoms, listed, tables)
  claim if succeeds { angles_match_rows(result, atoms, tables) }
  claim if succeeds {
    every i: Size, v: Size, j: Size {
      count_angle(result, i, v, j) == Int(is_angle(atoms, listed, i, v, j))
    }
  }

  var angles = List<Angle>()
  for vertex, partners in bonding.partners {
    invariant angles_match_rows(angles, atoms, tables)
    invariant every i: Size, v: Size, j: Size {
      count_angle(angles, i, v, j) == Int(v < vertex and is_angle(atoms, listed, i, v, j))
    }

    for at, first in partners {
      invariant angles_match_rows(angles, atoms, tables)
      invariant every i: Size, v: Size, j: Size {
        is_done = v < vertex or (v == vertex and partners[..at].has(i))
        count_angle(angles, i, v, j) == Int(is_done and is_angle(atoms, listed, i, v, j))
      }

      for to in at + 1..partners.size {
        invariant angles_match_rows(angles, atoms, tables)
        invariant every i: Size, v: Size, j: Size {
          is_done_here = partners[..at].has(i) or (i == first and partners[..to].has(j))
          is_done = v < vertex or (v == vertex and is_done_here)
          count_angle(angles, i, v, j) == Int(is_done and is_angle(atoms, listed, i, v, j))
        }

        last = partners[to]
        if not atoms[first].coexists_with(atoms[last]) { continue }
        ideals =
          dictionary.angle(atoms[first].atom_type, atoms[vertex].atom_type, atoms[last].atom_type)
        angles.push(Angle { first, vertex, last, ideals })
      }
    }
  }

  angles
}
