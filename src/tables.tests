fn small_tables() -> Tables {
  Tables {
    atom_types: [AtomType { name: "C", radius: 1.7 }],
    lengths: [LengthRow { types: ("C", "O"), ideal: 1.231, sigma: 0.02 }],
    angles: [AngleRow { types: ("N", "C", "O"), ideal: 123, sigma: 1.6 }],
  }
}

test "a row is found from either end" {
  dictionary = Dictionary.of(small_tables())
  expect dictionary.atom_type("C").radius == 1.7
  expect dictionary.length("C", "O") == Ideal { value: 1.231, sigma: 0.02 }
  expect dictionary.length("O", "C") == Ideal { value: 1.231, sigma: 0.02 }
  expect dictionary.angle("O", "C", "N").value == [Ideal { value: 123, sigma: 1.6 }]
}

test "a missing row is named" {
  dictionary = Dictionary.of(small_tables())
  expect dictionary.atom_type("S") fails :missing_row("S")
  expect dictionary.length("C", "N") fails :missing_row("C-N")
  expect dictionary.angle("C", "N", "O") fails :missing_row("C-N-O")
}

test "a row may be repeated, but not contradicted" {
  var tables = small_tables()
  tables.lengths.push(LengthRow { types: ("O", "C"), ideal: 1.231, sigma: 0.02 })
  expect Dictionary.of(tables).length("C", "O").value == 1.231

  tables.lengths[1].sigma = 0.03
  expect Dictionary.of(tables) fails :conflicting_rows("O-C")

  tables.atom_types.push(AtomType { name: "C", radius: 1.7, is_donor: true })
  expect Dictionary.of(tables) fails :conflicting_rows("C")
}

test "an angle's row may be repeated from the other end, but not contradicted" {
  var tables = small_tables()
  tables.angles.push(AngleRow { types: ("O", "C", "N"), ideal: 123, sigma: 1.6 })
  tables.angles.push(AngleRow { types: ("C", "N", "O"), ideal: 100, sigma: 1 })  // another vertex
  expect Dictionary.of(tables).angle("N", "C", "O").value == [Ideal { value: 123, sigma: 1.6 }]

  tables.angles[1].ideal = 124
  expect Dictionary.of(tables) fails :conflicting_rows("O-C-N")
}

test "rows agree if they have the same ideals with the same sigmas, in any order" {
  var tables = small_tables()
  tables.angles[0].also = [FurtherIdeal { ideal: 180, sigma: 6 }]
  also: List<FurtherIdeal> = [FurtherIdeal { ideal: 123, sigma: 1.6 }]
  row = AngleRow { types: ("O", "C", "N"), ideal: 180, sigma: 6, also }
  tables.angles.push(row)
  expect Dictionary.of(tables).angle("O", "C", "N").size == 2

  tables.angles[1] = each(
    AngleRow { ..row, also: [] },
    AngleRow { ..row, also: also + [FurtherIdeal { ideal: 90, sigma: 6 }] },
    AngleRow { ..row, sigma: 1.6, also: [FurtherIdeal { ideal: 123, sigma: 6 }] },
  )
  expect Dictionary.of(tables) fails :conflicting_rows("O-C-N")
}

test "a row that can't be measured against is refused" {
  row = each(
    `{"types":["N","C","O"],"ideal":123,"sigma":0}`,
    `{"types":["N","C","O"],"ideal":181,"sigma":1}`,
    `{"types":["N","C","O"],"ideal":123,"sigma":1,"also":[{"ideal":90,"sigma":0}]}`,
    `{"types":["N","C","O"],"ideal":123,"sigma":1,"also":[{"ideal":180.001,"sigma":1}]}`,
    `{"types":["N","C","O"],"ideal":123,"sigma":1,"also":[{"ideal":-0.001,"sigma":1}]}`,
    `{"types":["N","C","O"],"ideal":123,"sigma":1,"also":[{"ideal":90}]}`,
    `{"types":["N","C"],"ideal":123,"sigma":1}`,
  )
  expect json.decode<Tables>(
    `{"atom_types":[],"lengths":[],"angles":[` + row + "]}"
  ) fails json.Error { .. }
}
