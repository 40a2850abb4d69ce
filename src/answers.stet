// Matches explanations to the trouble spots that they answer.
import ./explanation { Explanation }
import ./model { Residue }
import ./spots { Spot }

// Whether the explanation gives one of the spot's residues, as the report prints it.
pub spec fn is_answer(explanation: Explanation, spot: Spot) -> Bool {
  has_label(spot.residues, explanation.residue)
}

pub spec fn has_label(residues: [Residue], label: Str) -> Bool {
  any residue in residues { label == residue.printed_label() }
}

// Each spot has the explanations that answer it, and the rest are unused, all in the list's order.
pub spec fn are_sorted_out(
  explanations: [Explanation],
  spots: [Spot],
  unused: [Explanation],
) -> Bool {
  every spot in spots {
    spot.explanations == explanations.filter(given => is_answer(given, spot))
  } and unused == explanations.filter(given => not spots.any(spot => is_answer(given, spot)))
}

// The same spots in the same order, whatever their explanations are.
pub spec fn are_same_spots(these: [Spot], those: [Spot]) -> Bool {
  these.size == those.size and every i in 0..these.size {
    these[i].residues == those[i].residues and these[i].findings == those[i].findings
  }
}

// Adds each explanation to the spot that lists its residue, and returns those that answer none.
pub fn answer_spots(edit spots: [Spot], explanations: [Explanation]) -> List<Explanation> {
  proved require every spot in spots { spot.explanations.is_empty() }
  claim never panics
  claim are_same_spots(spots, old spots)
  claim are_sorted_out(explanations, spots, result)

  spots_listing = index_by_label(spots)
  var unused = List<Explanation>()
  for at, explanation in explanations {
    invariant are_same_spots(spots, old spots)
    invariant every i in 0..spots.size {
      spots[i].explanations == explanations[..at].filter(given => is_answer(given, (old spots)[i]))
    }

    invariant unused
      == explanations[..at].filter(given => not (old spots).any(spot => is_answer(given, spot)))

    if spots_listing.get(explanation.residue) is some(indexes) {
      // The index has no empty sets, so this explanation is used.
      prove is_indexed(spots_listing, explanation.residue, indexes.keys()[0])
      prove (old spots).any(spot => is_answer(explanation, spot))

      spec before = spots
      for index in indexes {
        invariant are_same_spots(spots, old spots)
        invariant every i in 0..spots.size {
          spots[i].explanations
            == if indexes.has(i) and not _rest.has(i) {
              before[i].explanations + [explanation]
            } else {
              before[i].explanations
            }
        }

        spots[index].explanations.push(explanation)
      }
    } else {
      // No spot is indexed under its residue, so it answers none.
      prove every i in 0..spots.size { not is_indexed(spots_listing, explanation.residue, i) }
      prove not (old spots).any(spot => is_answer(explanation, spot))
      unused.push(explanation)
    }
  }

  unused
}

spec fn is_indexed(spots_listing: Map<Text, Set<Size>>, label: Str, index: Size) -> Bool {
  spots_listing.get(label) is some(indexes) and indexes.has(index)
}

// A residue is in only one spot, but two with odd names can be printed alike.
fn index_by_label(spots: [Spot]) -> Map<Text, Set<Size>> {
  claim never panics
  claim every _, indexes in result { not indexes.is_empty() }
  claim every label: Text, index: Size {
    is_indexed(result, label, index)
      == (index < spots.size and has_label(spots[index].residues, label))
  }

  var spots_listing = Map<Text, Set<Size>>()
  for index, spot in spots {
    invariant every label: Text, i: Size {
      is_indexed(spots_listing, label, i) == (i < index and has_label(spots[i].residues, label))
    }

    for at, residue in spot.residues {
      invariant every label: Text, i: Size {
        is_indexed(spots_listing, label, i)
          == if i == index {
            has_label(spot.residues[..at], label)
          } else {
            i < index and has_label(spots[i].residues, label)
          }
      }

      spots_listing.get_or_insert(residue.printed_label(), Set()).add(index)
    }
  }

  spots_listing
}
