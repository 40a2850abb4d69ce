// What each kind of residue is made of: its atoms' types, and the bonds between them.
import json { Json }

pub data TemplateAtom { name: Text, atom_type: Text }

// A bond, a head and a tail name atoms of the template. In a chain, one residue's tail is bonded to
// the next one's head.
pub data Template {
  name: Text,
  atoms: List<TemplateAtom>,
  bonds: List<(Text, Text)>,
  head: Text? = none,
  tail: Text? = none,
}

pub TemplateAtom is Json { atom_type as "type" }
pub Template is Json

// Each case holds the template's name, and then any atom's.
pub type TemplateError =
  | repeated_template(Text)
  | repeated_atom(Text, Text)
  | bond_to_itself(Text, Text)
  | unknown_atom(Text, Text)

pub TemplateError is Shown {
  fn text(self) -> Text {
    match self {
      :repeated_template(name) => "two templates are named {name}"
      :repeated_atom(name, atom) => "the template for {name} has two atoms named {atom}"
      :bond_to_itself(name, atom) => "the template for {name} bonds {atom} to itself"
      :unknown_atom(name, atom) =>
        "the template for {name} names {atom}, which isn't one of its atoms"
    }
  }
}

// The templates, indexed by residue names and atom names.
pub type Catalog { templates: Map<Text, Template>, atom_types: Map<(Text, Text), Text> }

// Fails if any template is faulty, whether or not a model uses it.
pub fn Catalog.of(templates: [Template]) -> Catalog {
  var catalog = Catalog { templates: Map(), atom_types: Map() }
  for template in templates {
    if catalog.templates.has(template.name) { fail TemplateError.repeated_template(template.name) }
    check_names(template)
    catalog.templates[template.name] = template
    for atom in template.atoms {
      catalog.atom_types[(template.name, atom.name)] = atom.atom_type
    }
  }

  catalog
}

fn check_names(template: Template) {
  var names = Set<Text>()
  for atom in template.atoms {
    if not names.add(atom.name) { fail TemplateError.repeated_atom(template.name, atom.name) }
  }

  for (first, second) in template.bonds {
    if first == second { fail TemplateError.bond_to_itself(template.name, first) }
    for name in [first, second] {
      if not names.has(name) { fail TemplateError.unknown_atom(template.name, name) }
    }
  }

  for end in [template.head, template.tail] {
    if end is some(name) and not names.has(name) {
      fail TemplateError.unknown_atom(template.name, name)
    }
  }
}

pub fn Catalog.template(self, residue: Str) -> read Template? { @templates.get(residue) }

pub fn Catalog.atom_type(self, residue: Str, atom: Str) -> Text? {
  @atom_types.get((residue, atom))
}
