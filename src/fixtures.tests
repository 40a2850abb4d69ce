// Small models that several modules' tests use.
import ./geometry { Point }
import ./model { Atom, Residue }

pub fn residue(number: Int) -> Residue { Residue { chain: "A", number, name: "ALA" } }

// A carbon, in a residue of its own.
pub fn carbon(serial: Int, position: Point = Point { x: 0, y: 0, z: 0 }) -> Atom {
  Atom { serial, residue: residue(serial), name: "C", atom_type: "C", position }
}
