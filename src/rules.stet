// What a report has to say, in terms of the inputs alone. The claims of `check` compare it with
// these definitions, which are never run, and mustn't call the code that they judge.
import ./bonding { is_listed }
import ./criteria { Criteria }
import ./distortions { angle_at, is_distorted, is_far_from_all, length_at, states, states_nearest }
import ./finding { Finding, count_at }
import ./model { Model, are_rivals, is_present }
import ./ranking { Peer }
import ./tables { Tables, type_in }
import ./topology { ideal_angles, ideal_length, is_angle, is_bond }

// Whether the inputs get a verdict. Neither the coordinates nor the criteria have a say in it.
pub spec fn are_acceptable(model: Model, tables: Tables, peers: [Peer]) -> Bool {
  topology.fit_together(model.identities(), model.bonds, tables) and not ranking.has_repeats(peers)
}

// How many bonds and angles the model has.
pub spec fn bond_count(model: Model) -> Int {
  range_list(0, model.atoms.size).sum(i => bonds_from(model, i))
}

pub spec fn angle_count(model: Model) -> Int {
  indexes = range_list(0, model.atoms.size)
  indexes.sum(i => indexes.sum(vertex => angles_from(model, i, vertex)))
}

pub spec fn bonds_from(model: Model, i: Int) -> Int {
  range_list(0, model.atoms.size).sum(j => Int(is_bond(model.identities(), model.bonds, i, j)))
}

pub spec fn angles_from(model: Model, i: Int, vertex: Int) -> Int {
  range_list(0, model.atoms.size)
    .sum(j => Int(is_angle(model.identities(), model.bonds, i, vertex, j)))
}

pub spec fn is_distorted_bond(
  model: Model,
  tables: Tables,
  criteria: Criteria,
  i: Int,
  j: Int,
) -> Bool {
  is_bond(model.identities(), model.bonds, i, j)
    and ideal_length(model.identities(), tables, i, j) is some(ideal)
    and is_distorted(length_at(model.positions(), i, j), ideal, criteria.limits.bonds)
}

pub spec fn is_distorted_angle(
  model: Model,
  tables: Tables,
  criteria: Criteria,
  i: Int,
  vertex: Int,
  j: Int,
) -> Bool {
  is_angle(model.identities(), model.bonds, i, vertex, j)
    and ideal_angles(model.identities(), tables, i, vertex, j) is some(ideals)
    and is_far_from_all(angle_at(model.positions(), i, vertex, j), ideals, criteria.limits.angles)
}

// Each distorted bond is among the findings exactly once, with its own numbers, and no other is.
pub spec fn has_the_bonds(
  findings: [Finding],
  model: Model,
  tables: Tables,
  criteria: Criteria,
) -> Bool {
  every i: Size, j: Size {
    count_at(findings, :bond, [i, j]) == Int(is_distorted_bond(model, tables, criteria, i, j))
  }
    and every found in findings {
      if found.kind == :bond {
        found.atoms is [i, j]
          and ideal_length(model.identities(), tables, i, j) is some(ideal)
          and states(found, length_at(model.positions(), i, j), ideal)
      }
    }
}

pub spec fn has_the_angles(
  findings: [Finding],
  model: Model,
  tables: Tables,
  criteria: Criteria,
) -> Bool {
  every i: Size, v: Size, j: Size {
    count_at(findings, :angle, [i, v, j])
      == Int(is_distorted_angle(model, tables, criteria, i, v, j))
  }
    and every found in findings {
      if found.kind == :angle {
        found.atoms is [i, v, j]
          and ideal_angles(model.identities(), tables, i, v, j) is some(ideals)
          and states_nearest(found, angle_at(model.positions(), i, v, j), ideals)
      }
    }
}

// Whether a chain of 1 to `steps` of the model's listed bonds leads from one atom to the other,
// with all of its atoms there at the same time.
pub spec fn are_chained(model: Model, from: Int, to: Int, steps: Int) -> Bool {
  any conformation: Text { are_chained_in(model, conformation, from, to, steps) }
}

pub spec fn are_chained_in(
  model: Model,
  conformation: Str,
  from: Int,
  to: Int,
  steps: Int,
) -> Bool {
  atoms = model.identities()
  if steps <= 0 or not (0 <= min(from, to) and max(from, to) < atoms.size) { return false }
  is_present(atoms[from], conformation)
    and is_present(atoms[to], conformation)
    and any next in 0..atoms.size {
      is_listed(model.bonds, atoms[from], atoms[next])
        and (next == to or are_chained_in(model, conformation, next, to, steps - 1))
    }
}

// How close two atoms may come, in thousandths, by their own rows of the tables.
pub spec fn contact_at(model: Model, tables: Tables, criteria: Criteria, i: Int, j: Int) -> Int? {
  a = try type_in(tables.atom_types, (try model.atoms.get(i)).atom_type)
  b = try type_in(tables.atom_types, (try model.atoms.get(j)).atom_type)
  is_hydrogen_bond = (a.is_donor and b.is_acceptor) or (b.is_donor and a.is_acceptor)
  allowance = if is_hydrogen_bond { criteria.contacts.hydrogen_bond_allowance.units } else { 0 }
  a.radius.units + b.radius.units - allowance
}

pub spec fn is_clash(model: Model, tables: Tables, criteria: Criteria, i: Int, j: Int) -> Bool {
  0 <= i < j < model.atoms.size
    and contact_at(model, tables, criteria, i, j) is some(contact)
    and contact - length_at(model.positions(), i, j).units >= criteria.limits.clashes.flag_at.units
    and not are_rivals(model.identities()[i], model.identities()[j])
    and not are_chained(model, i, j, criteria.contacts.bonded_within)
}

pub spec fn has_the_clashes(
  findings: [Finding],
  model: Model,
  tables: Tables,
  criteria: Criteria,
) -> Bool {
  every i: Size, j: Size {
    count_at(findings, :clash, [i, j]) == Int(is_clash(model, tables, criteria, i, j))
  }
    and every found in findings {
      if found.kind == :clash {
        found.atoms is [i, j]
          and found.measured == length_at(model.positions(), i, j)
          and contact_at(model, tables, criteria, i, j) == found.expected.units
          and found.deviation.units == found.expected.units - found.measured.units
      }
    }
}
