// One thing that's wrong with a model.
import ./criteria { Kind, Limits, PerKind }
import ./geometry { Quantity }

// In standard deviations for a bond or an angle, and in ångströms of overlap for a clash.
pub type Deviation = Quantity where it >= 0

pub data Finding {
  kind: Kind,
  atoms: List<Size>,   // indexes into the model's atoms, with an angle's vertex in the middle
  measured: Quantity,  // in ångströms, or in degrees for an angle
  expected: Quantity,  // the ideal, or for a clash the distance at which the atoms would touch
  deviation: Deviation,
}

// How many of the findings are of this kind, at these atoms.
pub spec fn count_at(findings: [Finding], kind: Kind, atoms: [Size]) -> Int {
  findings.count(found => found.kind == kind and found.atoms == atoms)
}

// Each finding names at least one atom, and only atoms that the model has.
pub spec fn name_real_atoms(findings: [Finding], atom_count: Int) -> Bool {
  every found in findings {
    found.atoms.size > 0 and every atom in found.atoms { atom < atom_count }
  }
}

pub fn is_flagged(deviation: Quantity, limits: Limits) -> Bool { deviation >= limits.flag_at }

pub fn Finding.is_severe(self, limits: PerKind<Limits>) -> Bool {
  @deviation >= limits.get(@kind).severe_at
}

// How many times over the finding reaches its threshold, in thousandths. That puts bonds, angles
// and clashes on one scale.
pub fn Finding.weight(self, limits: PerKind<Limits>) -> i128 {
  claim 0 <= result <= 1 << 73

  1000 * i128(@deviation.units) / limits.get(@kind).flag_at.units
}
