// The book in which the player pencils in each village's toll, and then names it.
import browser
import icons { Icon }
import widgets/tabs
import widgets/toasts
import ./desk
import ./inn { InnButton, Overheard }
import ./journey
import ./roads { Village }
import ./session
import ./toll { Toll }
import ./toll_fields { Blanks, KindButtons }
import ./village_name { VillageName }
import ./wording

pub view TollBook() {
  live villages: List<Village> = List.filled_by(session.game.notes.size, village => village)
  live named_count = @villages.count(village => session.game.is_named(village))

  <section class="panel padded" tabindex="-1">
    <header>
      <h2>"Name the tolls"</h2>
      <p class="tally">"{@named_count} of {@villages.size} named"</p>
    </header>
    <tabs.Tabs
      id="villages"
      class="villages"
      aria-label="Villages"
      items={@villages}
      selected={desk.village}
      on.select={desk.turn_to(value)}
    >
      view label(village) {
        <VillageName village={village}/>
        if session.game.is_named(village) { <Icon name={icons.check}/> }
      }
    </tabs.Tabs>
    <tabs.Panel id="villages" class="village-{desk.village}">
      if session.game.notes[desk.village].named is some(toll) {
        <Named village={desk.village} toll={toll}/>
      } else {
        <Proposal
          key="{session.game.year_number()} {session.region.name} {desk.village}"
          village={desk.village}
        />
      }
    </tabs.Panel>
  </section>
}

view Named(village: Village, toll: Toll) {
  <div class="named">
    <span class="seal"><Icon name={icons.check}/></span>
    <p class="ruling"><VillageName village={village}/>" takes {wording.sentence(toll)}."</p>
    if session.game.official_toll(village) is some(official) and official != toll {
      <p class="muted">"They call it “{wording.sentence(official)}”, which comes to the same."</p>
    }
    <button disabled={journey.is_on_road} on.click={desk.suggest_route()}>
      "On to the next toll"
    </button>
  </div>
}

view Proposal(village: Village) {
  var draft = desk.draft_for(village)

  live note = session.game.notes[village]
  live is_refused = @draft.toll() is some(toll) and @note.has_refused(toll)

  // Another window may pencil in the same village.
  task follow_other_windows {
    restart on desk.draft_for(village)

    @draft = desk.draft_for(village)
  }

  fn propose() {
    toll = @draft.toll() else {
      _ = document.element("form#proposal").report_validity()
      return
    }

    if session.propose(village, toll) {
      toasts.show("{session.country.name(village)} admits it!", kind: :success, duration: 3s)
    }
  }

  // Enter in a field would press a submit button, and a guess is for good, so this form has none.
  // Enter still submits a form of one field, and that does nothing.
  <form
    id="proposal"
    on.input={desk.pencil(village, @draft)}
    on.change={desk.pencil(village, @draft)}
    on.submit={}
  >
    <KindButtons
      chosen={@draft.kind}
      on.choose={
        @draft.kind = value
        desk.pencil(village, @draft)
      }
    />
    <p class="sentence">
      if @draft.kind is some(kind) {
        <VillageName village={village}/>" takes "<Blanks kind={kind} draft={edit @draft}/>
      } else {
        "What might "<VillageName village={village}/>" take? Pick a kind to pencil in."
      }
    </p>
    <p class="refusal" role="status">
      if @is_refused {
        "The gatekeeper shakes her head. That’s wrong for at least one load."
      }
    </p>
    <div class="row">
      <button
        type="button"
        class="primary"
        disabled={@draft.kind is none or @is_refused}
        on.click={propose()}
      >
        "Name this toll"
      </button>
      <InnButton village={village}/>
    </div>
    <Overheard gossip={@note.gossip}/>
    if not @note.refused.is_empty() {
      <p class="refused muted">
        "Refused: {@note.refused.map(toll => wording.sign(toll)).join(" · ")}"
      </p>
    }
  </form>
}
