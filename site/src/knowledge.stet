// What the player has found out. Nothing here holds a toll that they haven't named or been told.
import json { Json }
import ./haul { arrival }
import ./roads { Route }
import ./toll { Kind, Load, Toll }

// A load that was sent to see what would arrive.
pub data Trial { route: Route, sent: Load, arrived: Load }

// What the innkeeper has let slip about a toll.
pub type Gossip = nothing | kind(Kind) | everything(Toll)

// What the player has learned about one village.
pub data Note { named: Toll? = none, refused: List<Toll> = [], gossip: Gossip = :nothing }

Trial is Json
Gossip is Json
Note is Json

pub fn Trial.agrees_with(self, tolls: [Toll]) -> Bool { @arrived == arrival(tolls, @route, @sent) }

pub fn Note.has_refused(self, toll: Toll) -> Bool { @refused.any(other => other.matches(toll)) }

// Whether the refusals and the gossip could be about this toll.
pub fn Note.agrees_with(self, toll: Toll) -> Bool {
  claim result == @agrees_with_spec(toll)

  not @has_refused(toll) and match @gossip {
    :nothing => true
    :kind(kind) => kind == toll.kind()
    :everything(told) => told == toll
  }
}

// The innkeeper doesn't lie, and the right toll isn't among those that the page won't propose
// again.
pub spec fn Note.agrees_with_spec(self, toll: Toll) -> Bool {
  (@gossip == :nothing or @gossip == :kind(toll.kind()) or @gossip == :everything(toll))
    and every refused in @refused { not refused.matches(toll) }
}

// Each village's toll in the player's own words, if it has been named. Specs spell this out for
// themselves, so that a slip here can't change them too.
pub fn named_tolls(notes: [Note]) -> List<Toll?> { notes.map(note => note.named) }
