// What each kind of residue is made of: its atoms' types, and the bonds between them.
import json { Json }

pub data TemplateAtom { name: Text, atom_type: Text }

// A bond, a head and a tail name atoms of the template. In a chain, one residue's tail is bonded to
// the next one's head.
pub data Template {
  name: Text,
  atoms: List<TemplateAtom>,
  bonds: List<(Text, Text)>,
  head: Text? = none,
  tail: Text? = none,
}

pub TemplateAtom is Json { atom_type as "type" }
pub Template is Json

// Each case holds the template's name, and then any atom's.
pub type TemplateError =
  | repeated_template(Text)
  | repeated_atom(Text, Text)
  | bond_to_itself(Text, Text)
  | unknown_atom(Text, Text)

pub TemplateError is Shown {
  fn text(self) -> Text {
    match self {
      :repeated_template(name) => "two templates are named {name}"
      :repeated_atom(name, atom) => "the template for {name} has two atoms named {atom}"
      :bond_to_itself(name, atom) => "the template for {name} bonds {atom} to itself"
      :unknown_atom(name, atom) =>
        "the template for {name} names {atom}, which isn't one of its atoms"
    }
  }
}

// The templates, indexed by residue names and atom names.
pub type Catalog { templates: Map<Text, Template>, atom_types: Map<(Text, Text), Text> }

// Its atoms' names differ, and each bond, head and tail names atoms that it has.
pub spec fn Template.is_sound(self) -> Bool {
  @atoms.all_distinct(atom => atom.name)
    and every bond in @bonds { bond.0 != bond.1 and @has_atom(bond.0) and @has_atom(bond.1) }
    and (if @head is some(name) { @has_atom(name) })
    and (if @tail is some(name) { @has_atom(name) })
}

pub spec fn Template.has_atom(self, name: Str) -> Bool {
  any atom in @atoms { atom.name == name }
}

pub spec fn are_sound(templates: [Template]) -> Bool {
  templates.all_distinct(template => template.name)
    and every template in templates { template.is_sound() }
}

// Fails if any template is faulty, whether or not a model uses it.
pub fn Catalog.of(templates: [Template]) -> Catalog {
  claim succeeds == are_sound(templates)
  claim if succeeds {
    every name: Text {
      result.template(name) == templates.first_where(template => template.name == name)
    }
  }

  var catalog = Catalog { templates: Map(), atom_types: Map() }
  for at, template in templates {
    invariant every name: Text {
      catalog.templates.get(name) == templates[..at].first_where(other => other.name == name)
    }

    if catalog.templates.has(template.name) { fail TemplateError.repeated_template(template.name) }
    check_names(template)
    catalog.templates[template.name] = template
    for atom in template.atoms {
      catalog.atom_types[(template.name, atom.name)] = atom.atom_type
    }
  }

  catalog
}

fn check_names(template: Template) {
  claim succeeds == template.is_sound()

  var names = Set<Text>()
  for at, atom in template.atoms {
    invariant template.atoms[..at].all_distinct(earlier => earlier.name)
    invariant every name: Text {
      names.has(name) == any earlier in template.atoms[..at] { earlier.name == name }
    }

    if not names.add(atom.name) { fail TemplateError.repeated_atom(template.name, atom.name) }
  }

  for (first, second) in template.bonds {
    if first == second { fail TemplateError.bond_to_itself(template.name, first) }
    for name in [first, second] {
      if not names.has(name) { fail TemplateError.unknown_atom(template.name, name) }
    }
  }

  for end in [template.head, template.tail] {
    if end is some(name) and not names.has(name) {
      fail TemplateError.unknown_atom(template.name, name)
    }
  }
}

pub fn Catalog.template(self, residue: Str) -> read Template? { @templates.get(residue) }

pub fn Catalog.atom_type(self, residue: Str, atom: Str) -> Text? {
  @atom_types.get((residue, atom))
}
