// The panels for planning the harvest, and for watching it pay each toll.
import ./buildings { Onion }
import ./cart_label { CartHeading }
import ./deductions { Deductions }
import ./desk
import ./haul { Deduction }
import ./journey { Showing }
import ./session
import ./toll { Load }
import ./village_name { VillageName }
import ./wording

pub view HarvestPlan() {
  <section class="panel padded">
    <header><h2>"Harvest time"</h2><p>"Every toll is named"</p></header>
    <p class="brief">
      "You’ve lifted "<strong>{wording.onions(session.game.harvest())}</strong>
      ", and the autumn rains have flooded the marsh. You get one journey. "
      "Which plan, of one cart or two, brings the most to market?"
    </p>
    <ul class="tolls">
      for village, note in session.game.notes key village {
        <li><VillageName village={village}/>" takes {wording.sentence_if_known(note.named)}."</li>
      }
    </ul>
    <Forecast/>
    <Crate count={session.game.harvest()} steps={[]}/>
  </section>
}

view Forecast() {
  live cart_count = desk.layout.bays.size

  <div class="forecast">
    <h3>"Forecast"</h3>
    for cart in 0..@cart_count {
      trip = desk.layout.trip(session.open_roads, cart)
      <CartHeading cart={cart} cart_count={@cart_count} load={trip?.load}/>
      if trip is some(laid) and session.game.forecast([laid]) is some([receipt]) {
        <Deductions steps={receipt.steps}/>
      } else if desk.layout.has_good_loads() {
        <p class="muted">"Finish its route to see each deduction."</p>
      } else {
        <p class="muted">"Set the loads to see each deduction."</p>
      }
    }
  </div>
}

pub view OnTheRoad(showing: Showing) {
  <section class="panel padded">
    <header><h2>"On the road"</h2><p>"{wording.onions(session.game.harvest())} set out"</p></header>
    for cart, paid in showing.paid key cart {
      load = showing.plan[cart].load
      <CartHeading cart={cart} cart_count={showing.plan.size} load={load}/>
      if cart == showing.cart() { <Crate count={load} steps={paid}/> }
      <Deductions steps={paid}/>
    }
  </section>
}

// Every onion of a load, a dozen to a row. The villages take theirs from the end.
view Crate(count: Load, steps: [Deduction]) {
  <svg
    class="crate"
    viewBox="0 0 252 {count.ceil_div(12) * 20 + 12}"
    role="img"
    aria-label="The harvest"
  >
    for i in 0..count {
      taker = steps.first_where(step => step.left <= i)
      <g transform="translate({16 + i % 12 * 20} {19 + i / 12 * 20})">
        if taker is some(step) {
          <g class="gone village-{step.village}"><Onion/></g>
        } else {
          <Onion/>
        }
      </g>
    }
  </svg>
}
