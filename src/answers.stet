// Matches explanations to the trouble spots that they answer.
import ./explanation { Explanation }
import ./spots { Spot }

// Adds each explanation to the spot that lists its residue, and returns those that answer none.
pub fn answer_spots(edit spots: [Spot], explanations: [Explanation]) -> List<Explanation> {
  spots_listing = index_by_label(spots)
  var unused = List<Explanation>()
  for explanation in explanations {
    if spots_listing.get(explanation.residue) is some(indexes) {
      for index in indexes { spots[index].explanations.push(explanation) }
    } else {
      unused.push(explanation)
    }
  }

  unused
}

// A residue is in only one spot, but two with odd names can be printed alike.
fn index_by_label(spots: [Spot]) -> Map<Text, Set<Size>> {
  var spots_listing = Map<Text, Set<Size>>()
  for index, spot in spots {
    for residue in spot.residues {
      spots_listing.get_or_insert(residue.printed_label(), Set()).add(index)
    }
  }

  spots_listing
}
