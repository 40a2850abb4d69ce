// The reference tables: how large each type of atom is, and its ideal bond lengths and angles.
import json { Json }
import ./geometry { Degrees, Distance, Quantity }

pub type Radius = Distance where it > 0
pub type Sigma = Quantity where it > 0

pub data AtomType { name: Text, radius: Radius, is_donor: Bool = false, is_acceptor: Bool = false }

// A hydrogen bond brings a donor and an acceptor closer than their radii.
pub fn AtomType.can_hydrogen_bond(self, other: AtomType) -> Bool {
  (@is_donor and other.is_acceptor) or (@is_acceptor and other.is_donor)
}

// A row holds in both directions. An angle's vertex is its second type.
pub data LengthRow { types: (Text, Text), ideal: Distance, sigma: Sigma }
pub data AngleRow { types: (Text, Text, Text), ideal: Degrees, sigma: Sigma }

pub data Tables { atom_types: List<AtomType>, lengths: List<LengthRow>, angles: List<AngleRow> }

pub Tables is Json

pub data Ideal { value: Distance, sigma: Sigma }

// Each case holds the row's type names, joined by dashes.
pub type TableError = conflicting_rows(Text) | missing_row(Text)

pub TableError is Shown {
  fn text(self) -> Text {
    match self {
      :conflicting_rows(row) => "the tables have rows for {row} that disagree"
      :missing_row(row) => "the tables have no row for {row}"
    }
  }
}

// The tables, indexed by type names.
pub type Dictionary { atom_types: Map<Text, AtomType>, ideals: Map<List<Text>, Ideal> }

// A row may be repeated. Rows that disagree are refused, or their order would decide a verdict.
pub fn Dictionary.of(tables: Tables) -> Dictionary {
  var dictionary = Dictionary { atom_types: Map(), ideals: Map() }
  for row in tables.atom_types {
    if dictionary.atom_types.get_or_insert(row.name, row) != row {
      fail TableError.conflicting_rows(row.name)
    }
  }

  for row in tables.lengths {
    dictionary.add([row.types.0, row.types.1], Ideal { value: row.ideal, sigma: row.sigma })
  }

  for row in tables.angles {
    (first, vertex, last) = row.types
    dictionary.add([first, vertex, last], Ideal { value: row.ideal, sigma: row.sigma })
  }

  dictionary
}

fn Dictionary.add(edit self, types: List<Text>, ideal: Ideal) {
  for key in [types, types.reversed()] {
    if @ideals.get_or_insert(key, ideal) != ideal {
      fail TableError.conflicting_rows(types.join("-"))
    }
  }
}

pub fn Dictionary.atom_type(self, name: Str) -> AtomType {
  @atom_types.get(name) else fail TableError.missing_row(name)
}

// The ideal length for two types, or the ideal angle for three.
pub fn Dictionary.ideal(self, types: List<Text>) -> Ideal {
  @ideals.get(types) else fail TableError.missing_row(types.join("-"))
}
