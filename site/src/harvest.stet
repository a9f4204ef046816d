// The panels for planning the harvest, and for watching it pay each toll.
import ./buildings { Onion }
import ./desk
import ./haul { Deduction }
import ./journey { Showing }
import ./roads { Village }
import ./session
import ./toll { Load }
import ./village_name { VillageName }
import ./wording

fn named_toll(village: Village) -> Text {
  session.game.notes[village].named.map(toll => wording.sentence(toll)) else "an unknown toll"
}

pub view HarvestPlan() {
  <section class="panel padded">
    <header><h2>"Harvest time"</h2><p>"Every toll is named"</p></header>
    <p class="brief">
      "You’ve lifted "<strong>{wording.onions(session.game.harvest())}</strong>
      ", and the autumn rains have flooded the marsh. You get one journey. "
      "Which plan, of one cart or two, brings the most to market?"
    </p>
    <ul class="tolls">
      for village in 0..session.game.notes.size {
        <li><VillageName village={village}/>" takes {named_toll(village)}."</li>
      }
    </ul>
    <Forecast/>
    <Crate count={session.game.harvest()} steps={[]}/>
  </section>
}

view Forecast() {
  live cart_count = desk.layout.bays.size

  <div class="forecast">
    <h3>"Forecast"</h3>
    for cart in 0..@cart_count {
      trip = desk.layout.trip(session.open_roads, cart)
      <CartHeading cart={cart} cart_count={@cart_count} load={trip?.load}/>
      if trip is some(laid) and session.game.forecast([laid]) is some([receipt]) {
        <Deductions steps={receipt.steps}/>
      } else if desk.layout.has_good_loads() {
        <p class="muted">"Finish its route to see each deduction."</p>
      } else {
        <p class="muted">"Set the loads to see each deduction."</p>
      }
    }
  </div>
}

pub view OnTheRoad(showing: Showing) {
  <section class="panel padded">
    <header><h2>"On the road"</h2><p>"{wording.onions(session.game.harvest())} set out"</p></header>
    for cart, paid in showing.paid key cart {
      load = showing.plan[cart].load
      <CartHeading cart={cart} cart_count={showing.plan.size} load={load}/>
      if cart == showing.cart() { <Crate count={load} steps={paid}/> }
      <Deductions steps={paid}/>
    }
  </section>
}

// A sample of the line that marks this cart's route on the map.
pub view Swatch(cart: Size) { <span class="swatch cart-{cart}"></span> }

pub view CartHeading(cart: Size, cart_count: Size, load: Load?) {
  <p class="cart-heading">
    <Swatch cart={cart}/>
    <b>{wording.cart_name(cart, cart_count)}</b>
    if load is some(count) { " with {wording.onions(count)}" }
  </p>
}

pub view Deductions(steps: [Deduction]) {
  <ol class="deductions">
    for i, step in steps key i {
      <li>
        <span>
          <VillageName village={step.village}/>" "<small>{named_toll(step.village)}</small>
        </span>
        <Sum brought={step.brought} taken={step.taken} left={step.left}/>
      </li>
    }
  </ol>
}

pub view Sum(brought: Load?, taken: Load?, left: Load?) {
  <span class="sum">
    "{figure(brought)} − "<span class="taken">{figure(taken)}</span>" = "<b>{figure(left)}</b>
  </span>
}

fn figure(onions: Load?) -> Text { onions.map(count => "{count}") else "?" }

// Every onion of a load, a dozen to a row. The villages take theirs from the end.
view Crate(count: Load, steps: [Deduction]) {
  <svg
    class="crate"
    viewBox="0 0 252 {count.ceil_div(12) * 20 + 12}"
    role="img"
    aria-label="The harvest"
  >
    for i in 0..count {
      taker = steps.first_where(step => step.left <= i)
      <g transform="translate({16 + i % 12 * 20} {19 + i / 12 * 20})">
        if taker is some(step) {
          <g class="gone village-{step.village}"><Onion/></g>
        } else {
          <Onion/>
        }
      </g>
    }
  </svg>
}
