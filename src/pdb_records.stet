// Reads the lines of a PDB file, by the columns of format 3.3. Lines and columns count from 1.
import ./geometry { Coordinate, FineLength, Point, Quantity }
import ./model { Alternate, Residue, Resolution }

type Column = Int where 1 <= it <= 80

// Where each of an atom's coordinates starts. They have eight columns each.
const x_column: Column = 31
const y_column: Column = 39
const z_column: Column = 47
const last_z_column: Column = 54

type CoordinateColumn = Column where it <= z_column

pub data AtomName { residue: Residue, name: Text }

// An ATOM or HETATM line.
pub data AtomRecord {
  line_number: Int,
  ter_count: Int,  // how many TER lines come before it
  id: AtomName,
  alternate: Alternate,
  position: Point,
}

// An `alternate` of "" means any.
pub data LinkEnd { id: AtomName, alternate: Alternate }

// An SSBOND, LINK or LINKR line that isn't skipped.
pub data Link { line_number: Int, is_ssbond: Bool, first: LinkEnd, second: LinkEnd }

pub data Records {
  atoms: List<AtomRecord> = [],
  links: List<Link> = [],
  resolution: Resolution? = none,
}

type LineKind = atom | ssbond | link | ter | model | remark | ignored

pub table Problem | message: Str {
  cut_short       | "an atom's line ends before column 54"
  bad_number      | "a residue number isn't a whole number"
  bad_coordinate  | "a coordinate overflows its eight columns, or isn't a number from -100000 to 100000"
  bad_alternate   | "an alternate must be a letter, a digit or blank"
  bad_symmetry    | "a symmetry code, in columns 60-65 or 67-72, isn't blank or four to six digits"
  not_utf8        | "a name isn't UTF-8"
  hidden_atom     | "an atom follows a CR, but lines must end in LF or CRLF"
  stray_atom      | "an atom's ATOM or HETATM isn't the first word of its line"
  second_model    | "there's a second MODEL, and only one can be judged"
  repeated_atom   | "an earlier atom has this residue and name, and can be there with it"
  empty_link      | "this bond joins no two atoms of the model"
}

pub data LineError { line_number: Int, problem: Problem }

pub LineError is Shown {
  fn text(self) -> Text { "line {@line_number}: {@problem.message}" }
}

// A byte order mark would hide a line's name. Files that were joined can have one on any line.
pub fn lines_of(contents: [u8]) -> List<[u8]> {
  contents.lines().map(line => line.strip_prefix("\u{feff}") else line)
}

// Each atom's line is one atom, in the file's order, and there are no others.
pub spec fn are_the_atoms_of(atoms: [AtomRecord], lines: [List<u8>]) -> Bool {
  atoms.strictly_sorted((a, b) => a.line_number < b.line_number)
    and every atom in atoms {
      1 <= atom.line_number <= lines.size and is_atom_line(lines[atom.line_number - 1])
    }
    and every at, line in lines {
      if is_atom_line(line) {
        any atom in atoms { atom.line_number == at + 1 }
      }
    }
}

// Outside a remark, whatever looks like an atom is the one atom of its line.
spec fn loses_no_atom(line: [u8]) -> Bool {
  line.starts_with("REMARK") or every from in 0..line.size {
    if is_atom_word_with_coordinates(line[from..]) { from == 0 and is_atom_line(line) }
  }
}

pub fn Records.of(contents: [u8]) -> Records {
  claim if succeeds { are_the_atoms_of(result.atoms, lines_of(contents)) }
  claim if succeeds {
    every line in lines_of(contents) { loses_no_atom(line) }
  }

  var reader = Reader {}
  for at, line in lines_of(contents) {
    line_number = at + 1
    reader.read_line(line, line_number) catch problem { fail LineError { line_number, problem } }
  }

  reader.records
}

// What the lines so far have given.
type Reader { records: Records = Records {}, ter_count: Int = 0, has_model: Bool = false }

fn Reader.read_line(edit self, line: [u8], line_number: Int) {
  kind = kind_of(line)
  refuse_lost_atoms(line, kind)
  match kind {
    :atom => @records.atoms.push(read_atom(line, line_number, @ter_count))
    :ssbond => if not joins_two_copies(line) { @records.links.push(read_ssbond(line, line_number)) }
    :link => if not joins_two_copies(line) { @records.links.push(read_link(line, line_number)) }
    :ter => @ter_count += 1
    :model => {
      if @has_model { fail Problem.second_model }
      @has_model = true
    }
    :remark => if @records.resolution is none { @records.resolution = resolution_in(line) }
    :ignored => {}
  }
}

fn kind_of(line: [u8]) -> LineKind {
  claim (result == :remark) == line.starts_with("REMARK")

  match name_of(line) {
    "ATOM" | "HETATM" => :atom
    "SSBOND" => :ssbond
    "LINK" => :link
    "LINKR" => if marks_a_gap(line) { :ignored } else { :link }
    "TER" => :ter
    "MODEL" => :model
    "REMARK" => :remark
    else => :ignored
  }
}

// A line's name is whatever is in its first six columns, so a short one may be indented. But a long
// serial number spills into those columns after ATOM or TER, so where one of those starts the line,
// only a letter after it makes another name.
fn name_of(line: [u8]) -> [u8] {
  if starts_with_word(line, "ATOM") { return "ATOM" }
  if starts_with_word(line, "TER") { return "TER" }
  columns(line, 1, 6)
}

fn starts_with_word(line: [u8], word: [u8]) -> Bool {
  rest = line.strip_prefix(word) else return false
  not (rest.size > 0 and rest[0].is_letter())
}

// Both ends are included, and columns past the end of the line are blank.
fn columns(line: [u8], first: Column, last: Column) -> [u8] {
  require first <= last

  line[min(first - 1, line.size)..min(last, line.size)].trim_chars(" ")
}

pub fn is_atom_line(line: [u8]) -> Bool {
  claim if line.starts_with("HETATM") { result }
  claim if line.starts_with("ATOM") and not (line.size > 4 and line[4].is_letter()) { result }

  kind_of(line) == :atom
}

// Whether this is ATOM or HETATM with three numbers where, counting from that word, an atom has its
// coordinates. Prose that has the word doesn't pass.
fn is_atom_word_with_coordinates(text: [u8]) -> Bool {
  text.size >= z_column
    and (text.starts_with("ATOM") or text.starts_with("HETATM"))
    and coordinate_at(text, x_column) is not none
    and coordinate_at(text, y_column) is not none
    and coordinate_at(text, z_column) is not none
}

fn refuse_lost_atoms(line: [u8], kind: LineKind) {
  proved require kind == kind_of(line)

  if has_atom_line_after_cr(line) { fail Problem.hidden_atom }
  if has_unread_coordinates(line, kind) { fail Problem.stray_atom }
}

// Whether the line has an atom's word and coordinates that wouldn't be read. A remark may quote
// them.
fn has_unread_coordinates(line: [u8], kind: LineKind) -> Bool {
  proved require kind == kind_of(line)
  claim result == not loses_no_atom(line)

  if kind == :remark { return false }
  first_unread = if kind == :atom { 1 } else { 0 }
  for from in first_unread..=line.size - z_column {
    if is_atom_word_with_coordinates(line[from..]) { return true }
  }

  false
}

// A file whose lines end in CR alone is one long line, and could be judged by its first atom.
fn has_atom_line_after_cr(line: [u8]) -> Bool {
  line.cut('\r').1 is some(rest) and rest.split('\r').any(part => is_atom_line(part))
}

fn read_atom(line: [u8], line_number: Int, ter_count: Int) -> AtomRecord {
  if line.size < last_z_column { fail Problem.cut_short }
  if has_overflowed(line) { fail Problem.bad_coordinate }
  AtomRecord {
    line_number,
    ter_count,
    id: read_atom_name(line, 13),
    alternate: read_alternate(line, 17),
    position: Point {
      x: read_coordinate(line, x_column),
      y: read_coordinate(line, y_column),
      z: read_coordinate(line, z_column),
    },
  }
}

// Whether the coordinates have been pushed past their last column. If z's point is in its place,
// what follows z is an occupancy, such as 100.00.
fn has_overflowed(line: [u8]) -> Bool {
  (z_point, after_z) = (last_z_column - 3, last_z_column + 1)
  z_runs_on =
    columns(line, after_z, after_z) is ['0'..='9' | '.'] and columns(line, z_point, z_point) != "."

  // A y in the millions can push z so far that only its padding follows z's columns.
  from_y = columns(line, y_column, y_column + 9)
  y_runs_on = from_y.size == 10 and from_y.all(byte => byte.is_digit())
  z_runs_on or y_runs_on
}

// A LINKR that names no atoms only says that its chain has a gap.
fn marks_a_gap(line: [u8]) -> Bool {
  columns(line, 13, 16).is_empty() and columns(line, 43, 46).is_empty()
}

fn read_symmetry_code(field: [u8]) -> [u8] {
  if field.is_empty() { return "1555" }
  if field.size < 4 or not field.all(byte => byte.is_digit()) { fail Problem.bad_symmetry }
  field
}

// Whether an SSBOND or a link is between two copies of the model in its crystal.
fn joins_two_copies(line: [u8]) -> Bool {
  read_symmetry_code(columns(line, 60, 65)) != read_symmetry_code(columns(line, 67, 72))
}

fn read_ssbond(line: [u8], line_number: Int) -> Link {
  Link { line_number, is_ssbond: true, first: read_sulfur(line, 12), second: read_sulfur(line, 26) }
}

fn read_link(line: [u8], line_number: Int) -> Link {
  Link {
    line_number,
    is_ssbond: false,
    first: LinkEnd { id: read_atom_name(line, 13), alternate: read_alternate(line, 17) },
    second: LinkEnd { id: read_atom_name(line, 43), alternate: read_alternate(line, 47) },
  }
}

// Here and below, `from` is the first of the columns to read.
fn read_sulfur(line: [u8], from: Column) -> LinkEnd {
  residue = Residue {
    name: read_text(line, from, from + 2),
    chain: read_text(line, from + 4, from + 4),
    number: read_number(line, from + 6),
    insertion: read_text(line, from + 10, from + 10),
  }

  LinkEnd { id: AtomName { residue, name: "SG" }, alternate: "" }
}

fn read_atom_name(line: [u8], from: Column) -> AtomName {
  residue = Residue {
    name: read_text(line, from + 5, from + 7),
    chain: read_text(line, from + 9, from + 9),
    number: read_number(line, from + 10),
    insertion: read_text(line, from + 14, from + 14),
  }

  AtomName { residue, name: read_text(line, from, from + 3) }
}

fn read_number(line: [u8], from: Column) -> Int {
  columns(line, from, from + 3).to_int() else fail Problem.bad_number
}

fn read_alternate(line: [u8], from: Column) -> Alternate {
  Alternate.of(read_text(line, from, from)) else fail Problem.bad_alternate
}

fn read_text(line: [u8], first: Column, last: Column) -> Text {
  require first <= last

  columns(line, first, last).utf8() else fail Problem.not_utf8
}

fn read_coordinate(line: [u8], from: CoordinateColumn) -> Coordinate {
  number = coordinate_at(line, from) else fail Problem.bad_coordinate
  Coordinate.of(number) else fail Problem.bad_coordinate
}

// The number in a coordinate's columns, even if it's out of range.
fn coordinate_at(line: [u8], from: CoordinateColumn) -> FineLength? {
  decimal_in<FineLength>(columns(line, from, from + 7))
}

fn resolution_in(line: [u8]) -> Resolution? {
  rest = try line.strip_prefix("REMARK   2 RESOLUTION.")
  Resolution.of(try decimal_in<Quantity>(try rest.words().first()))
}

// The format has no exponents.
fn decimal_in<D: Decimal>(field: [u8]) -> D? {
  if field.has('e') or field.has('E') { return none }
  D.read(try field.utf8())
}
