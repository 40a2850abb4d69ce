# Notes

## Open questions about the spec

- **Does "bonded" reach past one bond?** In every sound protein, atoms that are two or three bonds
  apart are closer than their radii allow. So the criteria say how many bonds still count as
  bonded, in `bonded_within`. It can't be below 1, which is the spec's literal reading.
- **Is a model that's turned, and then rounded, still the same model?** Rounding the turned
  coordinates to three places moves atoms against each other by up to 0.002 Å. That can carry a
  measurement over a threshold, whatever the checker does, so we take it to be another model.
  Written with nine places or more, a turned model keeps its measurements.
- **Should a model that can't be ranked be held back?** We assume not. It's judged by the other
  criteria, and the report says why there's no ranking.
- **Where do the three verdicts divide?** The spec doesn't say. We ask for an explanation of any
  trouble spot, and for a revision if a finding is severe, a score is over its limit or a rank is
  too low. The institute supplies every threshold.

## Rules that must always hold

1. Each overlapping pair of atoms is counted exactly once.
2. Bonded atoms never count as a clash.
3. Moving the whole model never changes its verdict.
4. No peer ranking is given when there are fewer comparable models than the supplied minimum.
5. A model with a distorted bond, a distorted angle or a clash is never released unexplained, and
   one with a severe finding is never released at all.
6. Every finding is in exactly one trouble spot, and the most important spot comes first.
