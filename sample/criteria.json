{
  "limits": {
    "bonds": {"flag_at": 4, "severe_at": 10, "max_score": 30, "min_percentile": 10},
    "angles": {"flag_at": 4, "severe_at": 10, "max_score": 30, "min_percentile": 10},
    "clashes": {"flag_at": 0.4, "severe_at": 0.9, "max_score": 40, "min_percentile": 10}
  },
  "contacts": {"bonded_within": 3, "hydrogen_bond_allowance": 0.6},
  "comparison": {"resolution_window": 0.25, "min_peers": 5}
}
