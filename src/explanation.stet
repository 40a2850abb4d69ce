// A depositor's answer to a trouble spot.
import json { Json }

pub type NonBlank = Text where not it.is_blank(), "can't be blank"

pub data Explanation {
  residue: NonBlank,  // any residue of the spot, exactly as the report prints it
  text: NonBlank,
}

pub Explanation is Json
