import widgets/dialog
import widgets/tabs
import widgets/toasts
import widgets/tooltips
import ./atlas { Region }
import ./chart { LossChart }
import ./harvest { HarvestPlan, OnTheRoad }
import ./help { HelpButton }
import ./journey
import ./ledger { Ledger }
import ./map { RoadMap }
import ./prizes { Pips }
import ./session
import ./toll_book { TollBook }
import ./verdict { Verdict }
import ./yard { Yard }

view Page() {
  <main class="light">
    <header>
      <h1><img src="/onion.svg" alt=""/>"The Onion Road Tolls"</h1>
      <tabs.Tabs
        id="maps"
        class="maps"
        aria-label="Maps"
        items={Region.all}
        selected={session.region}
        on.select={journey.move_to(value)}
      >
        view label(region) {
          {region.country().title}
          // The pips would give away the result of a harvest that's still on the road.
          if region != session.region or journey.showing is none {
            <Pips count={session.record(region)}/>
          }
        }
      </tabs.Tabs>
      <HelpButton/>
    </header>
    <tabs.Panel id="maps"><Board/></tabs.Panel>
    <dialog.ConfirmDialog/>
    <toasts.ToastList/>
    <tooltips.Tooltips/>
  </main>
}

view Board() {
  <div class="board">
    <section class="panel" id="roadside" tabindex="-1"><RoadMap/><Yard/></section>
    <div class="column">
      if journey.showing is some(showing) {
        <OnTheRoad showing={showing}/>
      } else if session.outcome is some(outcome) {
        <Verdict outcome={outcome}/>
      } else if session.stage == :planning {
        <HarvestPlan/>
      } else {
        <TollBook/>
        <LossChart/>
      }
    </div>
    <Ledger/>
  </div>
}
