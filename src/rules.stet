// What a report has to say, in terms of the inputs alone. The claims of `check` compare it with
// these definitions, which are never run, and mustn't call the code that they judge.
import ./model { Model }
import ./ranking { Peer }
import ./tables { Tables }
import ./topology

// Whether the inputs get a verdict. Neither the coordinates nor the criteria have a say in it.
pub spec fn are_acceptable(model: Model, tables: Tables, peers: [Peer]) -> Bool {
  topology.fit_together(model.identities(), model.bonds, tables) and not ranking.has_repeats(peers)
}
