// Scores a model, and ranks it among earlier models of a similar resolution.
import json { Json }
import ./criteria { Comparison, Hundredths, Kind, PerKind, Percentile, Score }
import ./model { Resolution }

pub data Peer { name: Text, resolution: Resolution, scores: PerKind<Score> }

pub Peer is Json

// Ties go to the model, so one with no findings is always first.
pub data Rank {
  place: Size,             // 1 more than the number of comparable models that score better
  percentile: Percentile,  // the share of them that score no better, rounded down
}

pub data Ranking {
  comparable_count: Size,
  is_namesake_left_out: Bool,  // a peer would be comparable, but has the model's own name
  ranks: PerKind<Rank>?,       // none if too few models are comparable
}

pub data RepeatedPeer { name: Text }

pub RepeatedPeer is Shown {
  fn text(self) -> Text { "two peers are named {@name}" }
}

// Whether this is the findings per 1,000 that were checked, rounded up to two places.
pub spec fn is_score(score: Score, finding_count: Int, checked_count: Int) -> Bool {
  if finding_count == 0 { return score == 0 }
  (score.units - 1) * checked_count < 100_000 * finding_count <= score.units * checked_count
}

// This rounds up, so any finding shows in the score, and rounding never brings it under a limit.
pub fn score(finding_count: Size, checked_count: Size) -> Score {
  require checked_count > 0 or finding_count == 0
  claim (result == 0) == (finding_count == 0)
  claim is_score(result, finding_count, checked_count)

  if finding_count == 0 { return 0 }
  Hundredths.units((100_000 * finding_count).ceil_div(checked_count))
}

// The peers that are within the window, leaving out an earlier entry for the model itself.
pub spec fn comparable_peers(
  peers: [Peer],
  name: Str,
  resolution: Resolution,
  comparison: Comparison,
) -> [Peer] {
  window = comparison.resolution_window.units
  peers.filter(
    peer => peer.name != name and -window <= peer.resolution.units - resolution.units <= window
  )
}

// Whether a peer that's within the window has the model's own name.
pub spec fn has_namesake(
  peers: [Peer],
  name: Str,
  resolution: Resolution,
  comparison: Comparison,
) -> Bool {
  window = comparison.resolution_window.units
  any peer in peers {
    peer.name == name and -window <= peer.resolution.units - resolution.units <= window
  }
}

// There are ranks exactly when enough models are comparable, and each is true to their scores.
pub spec fn is_ranking(
  ranking: Ranking,
  scores: PerKind<Score>,
  comparable: [Peer],
  min_peers: Int,
) -> Bool {
  ranking.comparable_count == comparable.size
    and (ranking.ranks is none) == (comparable.size < min_peers or comparable.size == 0)
    and if ranking.ranks is some(ranks) {
      every kind: Kind { is_rank(ranks.get(kind), scores.get(kind), kind, comparable) }
    }
}

pub spec fn is_rank(rank: Rank, score: Score, kind: Kind, peers: [Peer]) -> Bool {
  no_better = peers.count(peer => peer.scores.get(kind) >= score)
  rank.place == 1 + peers.size - no_better
    and rank.percentile * peers.size <= 100 * no_better < (rank.percentile + 1) * peers.size
}

pub spec fn has_repeats(peers: [Peer]) -> Bool {
  any i in 0..peers.size, j in 0..i { peers[i].name == peers[j].name }
}

// A name that's listed twice is refused, or one earlier model could make up the minimum by itself.
pub fn rank_model(
  name: Str,
  resolution: Resolution,
  scores: PerKind<Score>,
  peers: [Peer],
  comparison: Comparison,
) -> Ranking {
  claim if succeeds {
    is_ranking(
      result,
      scores,
      comparable_peers(peers, name, resolution, comparison),
      comparison.min_peers,
    )
  }

  claim if succeeds {
    result.is_namesake_left_out == has_namesake(peers, name, resolution, comparison)
  }

  claim fails == has_repeats(peers)

  refuse_repeats(peers)
  comparable = peers.filter(peer => peer.name != name and peer.is_near(resolution, comparison))
  is_namesake_left_out =
    peers.any(peer => peer.name == name and peer.is_near(resolution, comparison))
  if comparable.size < comparison.min_peers or comparable.is_empty() {
    return Ranking { comparable_count: comparable.size, is_namesake_left_out, ranks: none }
  }

  Ranking {
    comparable_count: comparable.size,
    is_namesake_left_out,
    ranks: PerKind {
      bonds: rank(scores.bonds, :bond, comparable),
      angles: rank(scores.angles, :angle, comparable),
      clashes: rank(scores.clashes, :clash, comparable),
    },
  }
}

fn Peer.is_near(self, resolution: Resolution, comparison: Comparison) -> Bool {
  (@resolution - resolution).abs() <= comparison.resolution_window
}

fn refuse_repeats(peers: [Peer]) {
  claim fails == has_repeats(peers)

  var names = Set<Text>()
  for at, peer in peers {
    invariant every name: Text {
      names.has(name) == any j in 0..at { peers[j].name == name }
    }

    if names.has(peer.name) { fail RepeatedPeer { name: peer.name } }
    names.add(peer.name)
  }
}

fn rank(score: Score, kind: Kind, peers: [Peer]) -> Rank {
  require not peers.is_empty()
  claim is_rank(result, score, kind, peers)
  claim if score == 0 { result == Rank { place: 1, percentile: 100 } }

  better = peers.count(peer => peer.scores.get(kind) < score)
  Rank { place: better + 1, percentile: 100 * (peers.size - better) / peers.size }
}
