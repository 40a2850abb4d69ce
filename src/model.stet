// A structure model, as its depositor gives it.
import json { Json }
import printf
import ./geometry { Distance, Point }

// The level of detail that a model was measured at, in ångströms. Smaller is finer.
pub type Resolution = Distance where it > 0

pub data Residue { chain: Text, number: Int, insertion: Text = "", name: Text }

// The name of a conformation, or "" for none. Other formats write " ", "." or "?" for none. Taken
// as a name, that would keep the atom from clashing with those of every real alternate.
pub type Alternate = Text
  where it.bytes.all(byte => byte.is_letter() or byte.is_digit()),
    "must be letters or digits, or empty if the atom has no alternate"

pub data Atom {
  serial: Int,
  residue: Residue,
  name: Text,
  atom_type: Text,            // names a row of the tables
  alternate: Alternate = "",  // the conformation that it belongs to, or "" if it's in all of them
  position: Point,
}

// The serial numbers of two atoms, in either order.
pub type SerialPair = (Int, Int)

// The indexes of two atoms.
pub type IndexPair = (Size, Size)

// With no atoms there would be nothing to find fault with, and an empty file would be released.
pub data Model { name: Text, resolution: Resolution, atoms: List<Atom>, bonds: List<SerialPair> }
  where not atoms.is_empty(), "a model needs at least one atom"

pub Atom is Json { atom_type as "type" }
pub Model is Json

// What the checks know of an atom, apart from where it is.
pub data Identity { serial: Int, residue: Residue, atom_type: Text, alternate: Alternate }

pub fn Atom.identity(self) -> Identity {
  Identity { serial: @serial, residue: @residue, atom_type: @atom_type, alternate: @alternate }
}

// Claims see a model through these two, so each says that it loses nothing.
pub fn Model.identities(self) -> List<Identity> {
  claim result.size == @atoms.size
  claim every i, atom in @atoms {
    result[i].serial == atom.serial
      and result[i].residue == atom.residue
      and result[i].atom_type == atom.atom_type
      and result[i].alternate == atom.alternate
  }

  @atoms.map(atom => atom.identity())
}

pub fn Model.positions(self) -> List<Point> {
  claim result.size == @atoms.size
  claim every i, atom in @atoms { result[i] == atom.position }

  @atoms.map(atom => atom.position)
}

// Whether each atom is in an alternate conformation, and not in the same one.
pub spec fn are_rivals(a: Identity, b: Identity) -> Bool {
  a.alternate.size > 0 and b.alternate.size > 0 and a.alternate != b.alternate
}

// Whether the atom is there when the model takes this conformation.
pub spec fn is_present(atom: Identity, conformation: Str) -> Bool {
  atom.alternate == "" or atom.alternate == conformation
}

// Atoms of different alternate conformations are never there at the same time.
pub fn can_coexist(a: Alternate, b: Alternate) -> Bool { a == "" or b == "" or a == b }

pub fn Identity.coexists_with(self, other: Identity) -> Bool {
  claim result == not are_rivals(self, other)

  can_coexist(@alternate, other.alternate)
}

// As in "A/ALA12", with any insertion code at the end. A number that could run into its neighbors
// is set off, as in "A/SO4(301)".
pub fn Residue.label(self) -> Text {
  stands_out =
    @name.bytes.all(byte => byte.is_letter()) and not @insertion.bytes.any(byte => byte.is_digit())
  number = if stands_out { "{@number}" } else { "({@number})" }
  "{@chain}/{@name}{number}{@insertion}"
}

// The label as a spot lists it in a report, and so as an explanation has to give it.
pub fn Residue.printed_label(self) -> Text { printf.replace_control_chars(@label()) }

// As in "A/ALA12/CA", or "A/SER7/OG:B" in an alternate conformation.
pub fn Atom.label(self) -> Text {
  suffix = if @alternate == "" { "" } else { ":{@alternate}" }
  "{@residue.label()}/{@name}{suffix}"
}
