// A model's chemistry, matched with the tables. It holds no coordinates.
import ./bonding { Bonding }
import ./model { Identity, SerialPair }
import ./tables { AtomType, Dictionary, Ideal, Tables }

pub data Bond { first: Size, second: Size, ideal: Ideal }
pub data Angle { first: Size, vertex: Size, last: Size, ideal: Ideal }

// `atom_types[i]` is the row for atom i.
pub type Topology {
  pub readonly atoms: List<Identity>,
  pub readonly atom_types: List<AtomType>,
  pub readonly bonding: Bonding,
  pub readonly bonds: List<Bond>,
  pub readonly angles: List<Angle>,
}
  claim @atom_types.size == @atoms.size and @bonding.partners.size == @atoms.size
  claim every bond in @bonds { max(bond.first, bond.second) < @atoms.size }
  claim every angle in @angles {
    max(angle.first, max(angle.vertex, angle.last)) < @atoms.size
  }

// Fails if the tables lack a row that the model needs, since that part would go unchecked.
pub fn Topology.of(atoms: [Identity], bonds: [SerialPair], tables: Tables) -> Topology {
  claim if succeeds {
    result.atoms == atoms and result.atom_types.size == atoms.size
  }

  claim if succeeds { result.bonding == Bonding.of(atoms, bonds) }

  dictionary = Dictionary.of(tables)
  bonding = Bonding.of(atoms, bonds)
  Topology {
    atoms: copy atoms,
    atom_types: atoms.map(atom => dictionary.atom_type(atom.atom_type)),
    bonds: list_bonds(atoms, bonding, dictionary),
    angles: list_angles(atoms, bonding, dictionary),
    bonding,
  }
}

fn list_bonds(atoms: [Identity], bonding: Bonding, dictionary: Dictionary) -> List<Bond> {
  var bonds = List<Bond>()
  for first, partners in bonding.partners {
    for second in partners {
      if second < first { continue }
      ideal = dictionary.length(atoms[first].atom_type, atoms[second].atom_type)
      bonds.push(Bond { first, second, ideal })
    }
  }

  bonds
}

// Every two bonds that meet at an atom make an angle, if both are there at the same time.
fn list_angles(atoms: [Identity], bonding: Bonding, dictionary: Dictionary) -> List<Angle> {
  var angles = List<Angle>()
  for vertex, partners in bonding.partners {
    for at, first in partners {
      for last in partners[at + 1..] {
        if not atoms[first].coexists_with(atoms[last]) { continue }
        ideal =
          dictionary.angle(atoms[first].atom_type, atoms[vertex].atom_type, atoms[last].atom_type)
        angles.push(Angle { first, vertex, last, ideal })
      }
    }
  }

  angles
}
