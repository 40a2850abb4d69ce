import random { Rng }

const serine = "ATOM      7  OG BSER H-100A   -200.000-198.542   0.708  0.50 20.00           O"

// The line, with other text from this column on.
fn overwritten(line: Str, column: Int, text: Str) -> Text {
  line[..column - 1] + text + line[column - 1 + text.size..]
}

fn serine_at(line_number: Int) -> AtomRecord {
  residue = Residue { chain: "H", number: -100, insertion: "A", name: "SER" }
  AtomRecord {
    line_number,
    ter_count: 0,
    id: AtomName { residue, name: "OG" },
    alternate: "B",
    position: Point { x: -200, y: -198.542, z: 0.708 },
  }
}

test "an atom is read by its columns, whatever its serial number and its line's end" {
  start = each("ATOM      7", "HETATM99999", "ATOM  *****", "ATOM 100000", "ATOM1000000", " ATOM")
  line = overwritten(serine, 1, start)[..each(54, serine.size)] + each("", "\n", "\r\n")
  expect Records.of(line).atoms == [serine_at(1)]
}

test "every field may be full" {
  line = "HETATM123456HD211A1BCD1234E678-123.4561234.567-0.00001 99999"
  residue = Residue { chain: "D", number: 1234, insertion: "E", name: "A1B" }
  expect Records.of(line).atoms == [
    AtomRecord {
      line_number: 1,
      ter_count: 0,
      id: AtomName { residue, name: "HD21" },
      alternate: "1",
      position: Point { x: -123.456, y: 1234.567, z: -0.00001 },
    },
  ]
}

test "a blank alternate, chain or insertion code is none" {
  atom = Records.of(overwritten(serine, 17, " SER     1 ")).atoms[0]
  expect atom.alternate == "" and atom.id.residue == Residue { chain: "", number: 1, name: "SER" }
}

test "other lines are ignored, in any encoding, and hide no atom" {
  others = "\nANISOU    7\nATOMIC\nCONECT    1    2\nMODEL        1\nENDMDL\nEND\n"
  contents = concat(["\u{feff}{serine}\nAUTHOR    M".bytes, [0xdc], others.bytes, serine.bytes])
  expect Records.of(contents).atoms == [serine_at(1), serine_at(9)]
}

test "an atom's line that's cut short is refused" {
  expect Records.of("HEADER\r\n" + serine[..each(4..54)] + each("", "\r\n")) fails LineError {
    line_number: 2,
    problem: :cut_short,
  }
}

test "a bad coordinate is refused" {
  bad = each("", "-", ".", "nan", "inf", "1e1", "1.0 0", "1,000", "********", "100000.1", "\t1.0")
  expect Records.of(overwritten(serine, each(31, 39, 47), bad.pad_start(8))) fails LineError {
    line_number: 1,
    problem: :bad_coordinate,
  }
}

test "a digit or a point in column 55 is refused, unless z's point is in column 51" {
  expect Records.of(serine[..54] + each("100.00", ".50000")).atoms == [serine_at(1)]

  z_onward = each("-1000.319", "10000.319", "-0.00001999999", "     0.5100.00", "       5.000")
  expect Records.of(serine[..46] + z_onward) fails LineError {
    line_number: 1,
    problem: :bad_coordinate,
  }
}

test "a y that pushes z's digits past column 55 is refused" {
  expect Records.of(serine[..30] + "-10000.000" + "10000000.000" + "   1.319") fails LineError {
    line_number: 1,
    problem: :bad_coordinate,
  }
}

test "a bad residue number, alternate or name is refused" {
  expect Records.of(overwritten(serine, 23, each("    ", "A000", " 1.0", " 1 2"))) fails LineError {
    line_number: 1,
    problem: :bad_number,
  }

  expect Records.of(overwritten(serine, 17, each(".", "?", "\t"))) fails LineError {
    line_number: 1,
    problem: :bad_alternate,
  }

  expect Records.of(overwritten(serine, 22, "é")) fails LineError {
    line_number: 1,
    problem: :not_utf8,
  }
}

test "a file whose lines end in CR isn't judged by its first atom" {
  expect Records.of("{serine}\rTER\r{serine}\r") fails LineError {
    line_number: 1,
    problem: :hidden_atom,
  }
}

test "an atom that wouldn't be read is refused, even in another's line or out of range" {
  line = each(
    "  {serine}",
    "{serine}{serine}",
    "{serine[..54]}{serine[..54]}",
    "END{overwritten(serine, 31, "99999999")}",
    overwritten(serine, 1, "ATOMA000007"),
  )
  expect Records.of("HEADER\n{line}") fails LineError { line_number: 2, problem: :stray_atom }
}

test "a remark may quote an atom, and any line may have the word without three numbers" {
  line = each(
    "REMARK 999 {serine}",
    "\u{feff}REMARK{serine}",
    "TITLE     EVERY ATOM AND HETATM OF THREE SHORT PEPTIDES, WHICH SHARE ONE CHAIN",
    "TITLE {overwritten(serine, each(31, 39, 47), "    none")}",
  )
  expect Records.of("{line}\n{serine}").atoms == [serine_at(2)]
}

test "a second MODEL is refused, even if it's empty" {
  expect Records.of("MODEL        1\n{serine}\nENDMDL\nMODEL") fails LineError {
    line_number: 4,
    problem: :second_model,
  }
}

fn resolution_of(contents: Str) -> Resolution? { Records.of(contents).resolution }

test resolution_of {
  "REMARK   2\nREMARK   2 RESOLUTION.    1.80 ANGSTROMS.\nREMARK   3" => 1.8
  "REMARK   2 RESOLUTION. 2.5 ANGSTROMS."                             => 2.5
  "REMARK   2 RESOLUTION. 1.0\nREMARK   2 RESOLUTION. 2.0"            => 1
  "REMARK   2 RESOLUTION. NOT APPLICABLE."                            => none
  "REMARK   2 RESOLUTION.    0.00 ANGSTROMS."                         => none
  "REMARK   2 RESOLUTION.  1.8001 ANGSTROMS."                         => none
  "REMARK   3 RESOLUTION.    1.80 ANGSTROMS."                         => none
}

// It's at or near a power of ten, where one more column is needed, and may be far out of range.
fn random_coordinate(edit rng: Rng) -> Quantity {
  power = 1000 * 10.pow(rng.below([4, 10][rng.below(2)]))
  Quantity.units([power, -power][rng.below(2)] + [0, rng.below(4000) - 2000][rng.below(2)])
}

test "an atom that's written to three places is read exactly if it fits, and else refused" (
  seed: u64,
) {
  var rng = random.new(seed)
  ending = each("", "  1.00 20.00", "100.00 20.00")
  for _ in 0..200 {
    coordinates = List.filled_by(3, _ => random_coordinate(edit rng))
    written = coordinates.map(coordinate => coordinate.text().pad_start(8)).join("")
    line = serine[..30] + written + ending
    if written.size == 24 {
      position = Records.of(line).atoms[0].position
      expect [position.x.units, position.y.units, position.z.units]
        == coordinates.map(coordinate => 1_000_000 * coordinate.units)
    } else {
      expect Records.of(line) fails LineError { line_number: 1, problem: :bad_coordinate }
    }
  }
}

test "a line that starts with TER is one, unless a letter comes straight after" (rest: List<u8>) {
  next = u8(each(0..256))
  line = concat(["TER".bytes, [next], rest.filter(byte => byte != '\n' and next != '\n')])
  records = Records.of(concat([line[..], "\n{serine}".bytes])) catch error {
    // Only an atom in the line is a reason to refuse it.
    expect error is LineError { line_number: 1, problem: :hidden_atom | :stray_atom }
    expect line.contains("ATOM") or line.contains("HETATM")
    return
  }

  expect records.atoms.map(atom => atom.ter_count)
    == [if next is 'A'..='Z' | 'a'..='z' { 0 } else { 1 }]
}
