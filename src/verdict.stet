// Decides whether a model may be released.
import ./criteria { Kind, Limits, PerKind, Score }
import ./finding { Finding }
import ./ranking { Rank }

pub type Verdict = release | release_with_explanations | revise

// A reason why a model has to be revised.
pub type Objection = severe_finding(Kind) | score_too_high(Kind) | rank_too_low(Kind)

pub fn objections(
  findings: [Finding],
  scores: PerKind<Score>,
  ranks: PerKind<Rank>?,
  limits: PerKind<Limits>,
) -> List<Objection> {
  claim every kind: Kind {
    result.has(:severe_finding(kind)) == any found in findings {
      found.kind == kind and found.deviation >= limits.get(kind).severe_at
    }
  }

  claim every kind: Kind {
    result.has(:score_too_high(kind)) == (scores.get(kind) > limits.get(kind).max_score)
  }

  claim every kind: Kind {
    result.has(:rank_too_low(kind))
      == (ranks is some(given) and given.get(kind).percentile < limits.get(kind).min_percentile)
  }

  var raised = List<Objection>()
  for kind in Kind.all {
    if findings.any(found => found.kind == kind and found.is_severe(limits)) {
      raised.push(:severe_finding(kind))
    }

    if scores.get(kind) > limits.get(kind).max_score { raised.push(:score_too_high(kind)) }
    if ranks is some(given) and given.get(kind).percentile < limits.get(kind).min_percentile {
      raised.push(:rank_too_low(kind))
    }
  }

  raised
}

// An explanation never lifts an objection, so a severe finding calls for a revision regardless.
pub table decide(has_objections: Bool, has_unanswered_spot: Bool) -> Verdict {
  true  | _     => :revise
  false | true  => :release_with_explanations
  false | false => :release
}
