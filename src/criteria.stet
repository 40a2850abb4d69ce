// An institute's release criteria. None has a default, so each is the institute's own choice.
import json { Json }
import ./geometry { Quantity }

// The three kinds of fault that are looked for.
pub type Kind = bond | angle | clash

pub data PerKind<T> { bonds: T, angles: T, clashes: T }

pub fn PerKind.get(self, kind: Kind) -> read T {
  match kind {
    :bond => @bonds
    :angle => @angles
    :clash => @clashes
  }
}

pub type Threshold = Quantity where it > 0

// The thresholds are in standard deviations for bonds and angles, and in ångströms of overlap for
// clashes. A deviation that equals a threshold has reached it.
pub data Limits { flag_at: Threshold, severe_at: Threshold }
  where flag_at <= severe_at, "severe_at can't be below flag_at"

pub data Criteria { limits: PerKind<Limits> }

pub Criteria is Json
