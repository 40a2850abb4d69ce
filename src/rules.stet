// What a report has to say, in terms of the inputs alone. The claims of `check` compare it with
// these definitions, which are never run, and mustn't call the code that they judge.
import ./criteria { Criteria }
import ./distortions { angle_at, is_distorted, length_at, states }
import ./finding { Finding, count_at }
import ./model { Model }
import ./ranking { Peer }
import ./tables { Tables }
import ./topology { ideal_angle, ideal_length, is_angle, is_bond }

// Whether the inputs get a verdict. Neither the coordinates nor the criteria have a say in it.
pub spec fn are_acceptable(model: Model, tables: Tables, peers: [Peer]) -> Bool {
  topology.fit_together(model.identities(), model.bonds, tables) and not ranking.has_repeats(peers)
}

pub spec fn is_distorted_bond(
  model: Model,
  tables: Tables,
  criteria: Criteria,
  i: Int,
  j: Int,
) -> Bool {
  is_bond(model.identities(), model.bonds, i, j)
    and ideal_length(model.identities(), tables, i, j) is some(ideal)
    and is_distorted(length_at(model.positions(), i, j), ideal, criteria.limits.bonds)
}

pub spec fn is_distorted_angle(
  model: Model,
  tables: Tables,
  criteria: Criteria,
  i: Int,
  vertex: Int,
  j: Int,
) -> Bool {
  is_angle(model.identities(), model.bonds, i, vertex, j)
    and ideal_angle(model.identities(), tables, i, vertex, j) is some(ideal)
    and is_distorted(angle_at(model.positions(), i, vertex, j), ideal, criteria.limits.angles)
}

// Each distorted bond is among the findings exactly once, with its own numbers, and no other is.
pub spec fn has_the_bonds(
  findings: [Finding],
  model: Model,
  tables: Tables,
  criteria: Criteria,
) -> Bool {
  every i: Size, j: Size {
    count_at(findings, :bond, [i, j]) == Int(is_distorted_bond(model, tables, criteria, i, j))
  }
    and every found in findings {
      if found.kind == :bond {
        found.atoms is [i, j]
          and ideal_length(model.identities(), tables, i, j) is some(ideal)
          and states(found, length_at(model.positions(), i, j), ideal)
      }
    }
}

pub spec fn has_the_angles(
  findings: [Finding],
  model: Model,
  tables: Tables,
  criteria: Criteria,
) -> Bool {
  every i: Size, v: Size, j: Size {
    count_at(findings, :angle, [i, v, j])
      == Int(is_distorted_angle(model, tables, criteria, i, v, j))
  }
    and every found in findings {
      if found.kind == :angle {
        found.atoms is [i, v, j]
          and ideal_angle(model.identities(), tables, i, v, j) is some(ideal)
          and states(found, angle_at(model.positions(), i, v, j), ideal)
      }
    }
}
