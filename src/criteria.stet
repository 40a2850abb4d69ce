// An institute's release criteria. None has a default, so each is the institute's own choice.
import json { Json }
import ./geometry { Distance, Quantity }

// The three kinds of fault that are looked for.
pub table Kind | plural: Str {
  bond         | "bonds"
  angle        | "angles"
  clash        | "clashes"
}

pub data PerKind<T> { bonds: T, angles: T, clashes: T }

pub fn PerKind.get(self, kind: Kind) -> read T {
  claim identical(result, [@bonds, @angles, @clashes][Int(kind)])

  match kind {
    :bond => @bonds
    :angle => @angles
    :clash => @clashes
  }
}

pub type Hundredths = Decimal(2)

// Findings per 1,000 bonds, per 1,000 angles or, for clashes, per 1,000 atoms. Lower is better.
pub type Score = Hundredths where it >= 0

pub type Percentile = Int where 0 <= it <= 100
pub type Threshold = Quantity where it > 0

// The thresholds are in standard deviations for bonds and angles, and in ångströms of overlap for
// clashes. A deviation that equals a threshold has reached it.
pub data Limits {
  flag_at: Threshold,
  severe_at: Threshold,
  max_score: Score,
  min_percentile: Percentile,
} where flag_at <= severe_at, "severe_at can't be below flag_at"

// Checkers stop at 3 or 4, since atoms that are further along a chain are free to keep apart.
pub type BondCount = Int where 1 <= it <= 4

// Which close contacts are to be expected.
pub data Contacts {
  bonded_within: BondCount,  // atoms that are joined by this many bonds or fewer can't clash
  hydrogen_bond_allowance: Distance,  // how much closer a donor and an acceptor may come
}

pub data Comparison {
  resolution_window: Distance,  // how far a comparable model's resolution may be from this one's
  min_peers: Size,              // the fewest comparable models that make a ranking
}

pub data Criteria { limits: PerKind<Limits>, contacts: Contacts, comparison: Comparison }

pub Criteria is Json
