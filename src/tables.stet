// The reference tables: how large each type of atom is, and its ideal bond lengths and angles.
import json { Json }
import ./geometry { Degrees, Distance, Quantity }

pub type Radius = Distance where it > 0
pub type Sigma = Quantity where it > 0

pub data AtomType { name: Text, radius: Radius, is_donor: Bool = false, is_acceptor: Bool = false }

// A hydrogen bond brings a donor and an acceptor closer than their radii.
pub fn AtomType.can_hydrogen_bond(self, other: AtomType) -> Bool {
  (@is_donor and other.is_acceptor) or (@is_acceptor and other.is_donor)
}

// A row holds in both directions. An angle's vertex is its second type.
pub data LengthRow { types: (Text, Text), ideal: Distance, sigma: Sigma }

pub data AngleRow {
  types: (Text, Text, Text),
  ideal: Degrees,
  sigma: Sigma,
  also: List<FurtherIdeal> = [],
} where are_distinct(ideal, also), "gives the same ideal twice"

// The same three types can have several angles, as the 90° and 180° of an octahedral metal site.
pub data FurtherIdeal { ideal: Degrees, sigma: Sigma }

fn are_distinct(ideal: Degrees, also: [FurtherIdeal]) -> Bool {
  others = Set.of(also.map(further => further.ideal))
  others.size == also.size and not others.has(ideal)
}

pub data Tables { atom_types: List<AtomType>, lengths: List<LengthRow>, angles: List<AngleRow> }

pub Tables is Json

pub data Ideal { value: Distance, sigma: Sigma }

// A row's ideals. All the angles of that row share one list.
pub type Ideals = Frozen<IdealList>
pub type IdealList = List<Ideal> where not it.is_empty()

// What the tables say. Claims compare the Dictionary with these, so they mustn't share its code.
pub spec fn type_in(rows: [AtomType], name: Str) -> AtomType? {
  rows.first_where(row => row.name == name)
}

pub spec fn length_in(rows: [LengthRow], a: Str, b: Str) -> Ideal? {
  row = try rows.first_where(row => row.is_for(a, b))
  Ideal { value: row.ideal, sigma: row.sigma }
}

pub spec fn angle_in(rows: [AngleRow], a: Str, vertex: Str, b: Str) -> [Ideal]? {
  (try rows.first_where(row => row.is_for(a, vertex, b))).ideals()
}

pub spec fn AngleRow.ideals(self) -> [Ideal] {
  [Ideal { value: @ideal, sigma: @sigma }]
    + @also.map(further => Ideal { value: further.ideal, sigma: further.sigma })
}

pub spec fn are_same_ideals(a: [Ideal], b: [Ideal]) -> Bool {
  every ideal: Ideal { a.has(ideal) == b.has(ideal) }
}

pub spec fn LengthRow.is_for(self, a: Str, b: Str) -> Bool {
  (@types.0 == a and @types.1 == b) or (@types.0 == b and @types.1 == a)
}

pub spec fn AngleRow.is_for(self, a: Str, vertex: Str, b: Str) -> Bool {
  @types.1 == vertex and ((@types.0 == a and @types.2 == b) or (@types.0 == b and @types.2 == a))
}

// Any two rows for the same types agree.
pub spec fn Tables.are_consistent(self) -> Bool {
  types_agree(@atom_types) and lengths_agree(@lengths) and angles_agree(@angles)
}

pub spec fn types_agree(rows: [AtomType]) -> Bool {
  every a in rows, b in rows { a.name != b.name or a == b }
}

pub spec fn lengths_agree(rows: [LengthRow]) -> Bool {
  every a in rows, b in rows {
    if a.is_for(b.types.0, b.types.1) { a.ideal == b.ideal and a.sigma == b.sigma }
  }
}

pub spec fn angles_agree(rows: [AngleRow]) -> Bool {
  every a in rows, b in rows {
    if a.is_for(b.types.0, b.types.1, b.types.2) { are_same_ideals(a.ideals(), b.ideals()) }
  }
}

// Each case holds the row's type names, joined by dashes.
pub type TableError = conflicting_rows(Text) | missing_row(Text)

pub TableError is Shown {
  fn text(self) -> Text {
    match self {
      :conflicting_rows(row) => "the tables have rows for {row} that disagree"
      :missing_row(row) => "the tables have no row for {row}"
    }
  }
}

// The tables, indexed by type names.
pub type Dictionary {
  atom_types: Map<Text, AtomType>,
  lengths: Map<(Text, Text), Ideal>,
  angles: Map<(Text, Text, Text), Ideals>,
}

// Each lookup gives what a search of the tables would.
pub spec fn Dictionary.is_index_of(self, tables: Tables) -> Bool {
  every name: Text { @atom_types.get(name) == type_in(tables.atom_types, name) }
    and every a: Text, b: Text { @lengths.get((a, b)) == length_in(tables.lengths, a, b) }
    and every a: Text, vertex: Text, b: Text {
      @angles.get((a, vertex, b))?.value == angle_in(tables.angles, a, vertex, b)
    }
}

// A row may be repeated. Rows that disagree are refused, or their order would decide a verdict.
pub fn Dictionary.of(tables: Tables) -> Dictionary {
  claim succeeds == tables.are_consistent()
  claim if succeeds { result.is_index_of(tables) }

  Dictionary {
    atom_types: index_types(tables.atom_types),
    lengths: index_lengths(tables.lengths),
    angles: index_angles(tables.angles),
  }
}

fn index_types(rows: [AtomType]) -> Map<Text, AtomType> {
  claim succeeds == types_agree(rows)
  claim if succeeds {
    every name: Text { result.get(name) == type_in(rows, name) }
  }

  var index = Map<Text, AtomType>()
  for at, row in rows {
    invariant every name: Text { index.get(name) == type_in(rows[..at], name) }

    if index.get_or_insert(row.name, row) != row { fail TableError.conflicting_rows(row.name) }
  }

  index
}

fn index_lengths(rows: [LengthRow]) -> Map<(Text, Text), Ideal> {
  claim succeeds == lengths_agree(rows)
  claim if succeeds {
    every a: Text, b: Text { result.get((a, b)) == length_in(rows, a, b) }
  }

  var index = Map<(Text, Text), Ideal>()
  for at, row in rows {
    invariant lengths_agree(rows[..at])
    invariant every a: Text, b: Text { index.get((a, b)) == length_in(rows[..at], a, b) }

    (first, last) = row.types
    ideal = Ideal { value: row.ideal, sigma: row.sigma }
    if index.get_or_insert((first, last), ideal) != ideal {
      fail TableError.conflicting_rows("{first}-{last}")
    }

    index[(last, first)] = ideal
  }

  index
}

fn index_angles(rows: [AngleRow]) -> Map<(Text, Text, Text), Ideals> {
  claim succeeds == angles_agree(rows)
  claim if succeeds {
    every a: Text, vertex: Text, b: Text {
      result.get((a, vertex, b))?.value == angle_in(rows, a, vertex, b)
    }
  }

  var index = Map<(Text, Text, Text), Ideals>()
  for at, row in rows {
    invariant angles_agree(rows[..at])
    invariant every a: Text, b: Text, c: Text {
      index.get((a, b, c))?.value == angle_in(rows[..at], a, b, c)
    }

    (first, vertex, last) = row.types
    ideals = list_ideals(row)
    kept = copy index.get_or_insert((first, vertex, last), ideals)
    if not have_same_members(kept.value, ideals.value) {
      fail TableError.conflicting_rows("{first}-{vertex}-{last}")
    }

    index[(last, vertex, first)] = kept
  }

  index
}

fn list_ideals(row: AngleRow) -> Ideals {
  claim result.value == row.ideals()

  var ideals: IdealList = [Ideal { value: row.ideal, sigma: row.sigma }]
  ideals.append(row.also.map(further => Ideal { value: further.ideal, sigma: further.sigma }))
  Frozen.of(ideals)
}

fn have_same_members(a: [Ideal], b: [Ideal]) -> Bool {
  claim result == are_same_ideals(a, b)

  Set.of(a) == Set.of(b)
}

pub fn Dictionary.atom_type(self, name: Str) -> AtomType {
  @atom_types.get(name) else fail TableError.missing_row(name)
}

pub fn Dictionary.length(self, first: Str, last: Str) -> Ideal {
  @lengths.get((first, last)) else fail TableError.missing_row("{first}-{last}")
}

pub fn Dictionary.angle(self, first: Str, vertex: Str, last: Str) -> Ideals {
  @angles.get((first, vertex, last)) else fail TableError.missing_row("{first}-{vertex}-{last}")
}
