// Writes the lines of a PDB file, for tests. An `id` is an atom's columns 13 to 27.
import ./geometry { Quantity }

// The atom is on the x axis.
pub fn atom_line(id: Str, x: Quantity = 0, name: Str = "ATOM") -> Text {
  "{name.pad_end(6)}    1 {id.pad_end(18)}{x.text().pad_start(8)}   0.000   0.000"
}

pub fn link_line(first_id: Str, second_id: Str) -> Text {
  "LINK        {first_id.pad_end(30)}{second_id}"
}

// An SSBOND's or a link's line, with its symmetry codes from column 60 on.
pub fn with_codes(line: Str, codes: Str) -> Text { line.pad_end(59) + codes }
