// Hints from the innkeeper, for a player who's stuck.
import icons { Icon }
import widgets/dialog
import ./knowledge { Gossip }
import ./roads { Village }
import ./session
import ./wording

action ask(village: Village) {
  skip if running

  name = session.country.name(village)
  (year_number, heard) = (session.game.year_number(), session.game.notes[village].gossip)
  detail = if heard is :nothing {
    "You’ll hear which kind of toll {name} takes, and give up this year’s Sharp eye rosette."
  } else {
    "This time you’ll hear exactly what {name} takes."
  }

  if await dialog.confirm("Ask at the inn?", detail: detail, accept: "Tell me") {
    session.ask_at_inn(village, year_number, heard)
  }
}

pub view InnButton(village: Village) {
  if session.game.notes[village].gossip is not :everything(_) {
    <button type="button" class="ghost end" on.click={ask(village)}>
      <Icon name={icons.beer}/>"Ask at the inn"
    </button>
  }
}

pub view Overheard(gossip: Gossip) {
  <p class="gossip" role="status">
    match gossip {
      :nothing => {}
      :kind(kind) => "The innkeeper winks. “{wording.kind_name(kind)}, that’s their game.”"
      :everything(toll) => "The innkeeper sighs. “They take {wording.sentence(toll)}.”"
    }
  </p>
}
