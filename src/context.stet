// What it takes to make sense of a line, besides its words.
import ./names
import ./stage { Stage }
import ./things { Thing }

pub data Context {
  stage: read Stage,
  last_named: Thing?,  // What "it" means.
  has_beard: Bool,     // Whether the player is the Sea King.
}

// The same context, with another meaning for "it".
pub fn Context.about(self, thing: Thing?) -> Context { Context { ..self, last_named: thing } }

// Which thing the phrase names. It fails with a Muddle if that isn't one thing.
pub fn Context.find(self, phrase: [Text]) -> Thing { names.find(@stage, @last_named, phrase) }

// The only vessel. It fails with a Muddle if there are two, or none.
pub fn Context.vessel(self) -> Thing { @find(["vessel"]) }
