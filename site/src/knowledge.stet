// What the player has found out. Nothing here holds a toll that they haven't named or been told.
import json { Json }
import ./haul { arrival }
import ./roads { Route }
import ./toll { Kind, Load, Toll }

// A load that was sent to see what would arrive.
pub data Trial { route: Route, sent: Load, arrived: Load }

// What the innkeeper has let slip about a toll.
pub type Gossip = nothing | kind(Kind) | everything(Toll)

// What the player has learned about one village.
pub data Note { named: Toll? = none, refused: List<Toll> = [], gossip: Gossip = :nothing }

Trial is Json
Gossip is Json
Note is Json

pub fn Trial.is_true(self, tolls: [Toll]) -> Bool { @arrived == arrival(tolls, @route, @sent) }

pub fn Note.has_refused(self, toll: Toll) -> Bool { @refused.any(other => other.matches(toll)) }

pub fn Note.is_true(self, toll: Toll) -> Bool {
  not @has_refused(toll) and match @gossip {
    :nothing => true
    :kind(kind) => kind == toll.kind()
    :everything(told) => told == toll
  }
}

// The innkeeper doesn't lie, and the right toll isn't among those that the page won't propose
// again.
pub spec fn is_honest(note: Note, toll: Toll) -> Bool {
  (note.gossip == :nothing or note.gossip == :kind(toll.kind()) or note.gossip == :everything(toll))
    and every refused in note.refused { not refused.matches(toll) }
}
