import ./fixtures { all_scores, peer }

fn rank_among(
  peers: [Peer],
  scores: PerKind<Score> = all_scores(5),
  min_peers: Size = 3,
) -> Ranking {
  rank_model("model", 2, scores, peers, Comparison { resolution_window: 0.25, min_peers })
}

fn three_peers() -> List<Peer> { [peer("a", 2, 9), peer("b", 1.75, 1), peer("c", 2.25, 5)] }

expect score(0, 0) == 0
expect score(3, 200) == 15
expect score(1, 3) == 333.34
expect score(1, 1_000_000) == 0.01

test "each score is ranked by itself, and a tie goes to the model" {
  ranking = rank_among(three_peers(), PerKind { bonds: 1, angles: 5, clashes: 9.01 })
  expect ranking.ranks == PerKind {
    bonds: Rank { place: 1, percentile: 100 },
    angles: Rank { place: 2, percentile: 66 },
    clashes: Rank { place: 4, percentile: 0 },
  }
}

test "a model is compared with the same kind of score" {
  other = Peer { name: "a", resolution: 2, scores: PerKind { bonds: 1, angles: 3, clashes: 5 } }
  ranks = rank_among([other], PerKind { bonds: 2, angles: 2, clashes: 4 }, min_peers: 1).ranks
    else panic("one peer is enough")
  expect [ranks.bonds.place, ranks.angles.place, ranks.clashes.place] == [2, 1, 1]
}

test "models outside the window, and the model itself, don't count" {
  others = [peer("d", 1.749, 0), peer("e", 2.251, 0), peer("model", 2, 0)]
  expect rank_among(three_peers() + others)
    == Ranking { ..rank_among(three_peers()), is_namesake_left_out: true }
  expect rank_among(three_peers() + others, min_peers: 4)
    == Ranking { comparable_count: 3, is_namesake_left_out: true, ranks: none }
}

test "a namesake is only said to be left out if it's within the window" {
  expect rank_among([peer("model", each(1.75, 2.25), 0)]).is_namesake_left_out
  expect rank_among(three_peers() + [peer("model", each(1.749, 2.251), 0)])
    == rank_among(three_peers())
}

expect rank_among([], min_peers: 0)
  == Ranking { comparable_count: 0, is_namesake_left_out: false, ranks: none }

expect rank_among([peer("a", 2, 1), peer("b", 2, 1), peer("a", 2, 1)]) fails RepeatedPeer {
  name: "a",
}
