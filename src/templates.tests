const shipped: [u8] = embed "../sample/residues.json"

fn water() -> Template {
  Template {
    name: "HOH",
    atoms: [
      TemplateAtom { name: "O", atom_type: "OW" },
      TemplateAtom { name: "H1", atom_type: "H" },
    ],
    bonds: [("O", "H1")],
  }
}

test "an atom's type is looked up by its residue's name and its own" {
  catalog = Catalog.of([water()])
  expect catalog.template("HOH") == water() and catalog.template("ALA") is none
  expect catalog.atom_type("HOH", "O") == "OW"
  expect catalog.atom_type("HOH", "H2") is none and catalog.atom_type("ALA", "O") is none
}

test "two templates of one name are refused, even if they agree" {
  expect Catalog.of([water(), water()]) fails TemplateError.repeated_template("HOH")
}

test "a template that contradicts itself is refused" {
  (template, error) = each(
    (
      Template { ..water(), atoms: water().atoms + water().atoms[1..] },
      TemplateError.repeated_atom("HOH", "H1"),
    ),
    (Template { ..water(), bonds: [("O", "O")] }, TemplateError.bond_to_itself("HOH", "O")),
    (Template { ..water(), bonds: [("O", "X")] }, TemplateError.unknown_atom("HOH", "X")),
    (Template { ..water(), bonds: [("X", "O")] }, TemplateError.unknown_atom("HOH", "X")),
    (Template { ..water(), head: "X" }, TemplateError.unknown_atom("HOH", "X")),
    (Template { ..water(), tail: "X" }, TemplateError.unknown_atom("HOH", "X")),
  )
  expect Catalog.of([template]) fails error
}

test "the sample has water and the twenty amino acids, with their heavy atoms and rings" {
  templates = json.decode_strict<List<Template>>(shipped)
  catalog = Catalog.of(templates)
  expect templates.size == 21 and catalog.atom_type("HOH", "O") == "OW"

  // The atoms are those of the free amino acid's formula, but for hydrogen.
  (name, atoms, rings) = each(
    ("ALA", 6, 0),
    ("ARG", 12, 0),
    ("ASN", 9, 0),
    ("ASP", 9, 0),
    ("CYS", 7, 0),
    ("GLN", 10, 0),
    ("GLU", 10, 0),
    ("GLY", 5, 0),
    ("HIS", 11, 1),
    ("ILE", 9, 0),
    ("LEU", 9, 0),
    ("LYS", 10, 0),
    ("MET", 9, 0),
    ("PHE", 12, 1),
    ("PRO", 8, 1),
    ("SER", 7, 0),
    ("THR", 8, 0),
    ("TRP", 15, 2),
    ("TYR", 13, 1),
    ("VAL", 8, 0),
  )
  template = catalog.template(name) else panic("it's shipped")
  expect template.atoms.size == atoms and template.bonds.size == atoms - 1 + rings
  expect template.head == "N" and template.tail == "C"
  expect template.atoms.all(
    atom => template.bonds.any(((a, b)) => atom.name == a or atom.name == b)
  )
}
