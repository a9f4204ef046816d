// The farmyard under the map, where the cart is given its route and its load.
import icons { Icon }
import ./cart { Cart }
import ./desk
import ./journey
import ./loading { HarvestForm }
import ./plan { sold }
import ./session
import ./toll { Load, cart_capacity }
import ./village_name { RouteName, VillageName }
import ./wording

type TrialLoad = Int where 1 <= it <= cart_capacity, "The cart takes from 1 to 120 whole onions."

pub view Yard() {
  <div class="yard">
    if session.stage != :sold { <RouteLine/> }
    match session.stage {
      :deducing => <TrialForm/>
      :planning => <HarvestForm/>
      :sold => <HarvestNews/>
    }
  </div>
}

view TrialForm() {
  var load: TrialLoad? = 60

  fn send() {
    if @load is some(load) and desk.has_route { journey.send_trial(desk.stops, load) }
  }

  <form class="loading" on.submit={send()}>
    <LoadedCart load={@load else 0}/>
    <input
      type="range"
      aria-label="Load"
      min="1"
      max={cart_capacity}
      value={@load else 1}
      on.input={@load = value}
    />
    <label class="count">
      <input
        type="number"
        aria-label="Onions to send"
        min="1"
        max={cart_capacity}
        required
        value={edit @load}
      />
      "onions"
    </label>
    // A button that's disabled loses the focus, so this one stays enabled while the cart is out.
    <button
      class="primary"
      disabled={not desk.has_route or @load is none}
      aria-disabled={journey.is_on_road}
    >
      "Send a trial load"
    </button>
  </form>
  <p class="news" role="status">
    if journey.is_on_road {
      "The cart is on its way…"
    } else if @load is none {
      "The cart takes from 1 to {cart_capacity} whole onions."
    } else if session.game.trials.last() is some(trial) {
      "You sent {trial.sent} by " <RouteName route={trial.route}/> ", and "
      <strong>"{trial.arrived} arrived"</strong> "."
    } else {
      "Every village takes a secret toll. You’ll only learn how many onions arrive."
    }
  </p>
}

view HarvestNews() {
  <div class="loading">
    <LoadedCart load={journey.wagon?.cargo else 0}/>
    <p class="news" role="status">
      if journey.showing is some(showing) {
        if showing.plan.size > 1 { "{wording.cart_name(showing.cart(), showing.plan.size)}: " }
        if showing.paid[showing.cart()].last() is some(step) {
          <VillageName village={step.village}/>
          " takes {step.taken} of {step.brought}, leaving "
          <strong>"{step.left}"</strong>"."
        } else if showing.plan.size > 1 {
          "setting out with {wording.onions(showing.plan[showing.cart()].load)}…"
        } else {
          "The harvest sets out…"
        }
      } else if session.outcome is some(outcome) {
        "You sold {wording.onions(sold(outcome.chosen))}, and the donkey has earned a rest."
      }
    </p>
    if journey.showing is some(showing) {
      // This takes the Send button's place, so at first it mustn't hear the end of a double click.
      <button disabled={showing.paid[0].is_empty()} on.click={journey.stop()}>
        "Skip to the market"
      </button>
    }
  </div>
}

pub view LoadedCart(load: Load) {
  <svg class="heap" viewBox="-48 -72 110 76" aria-hidden="true"><Cart cargo={load}/></svg>
}

view RouteLine() {
  <div class="route-line">
    <p class="route" aria-live="polite">
      if desk.layout.bays.size > 1 { "{wording.cart_name(desk.layout.laying, 2)}: " }
      if desk.out_of_reach is some(village) {
        "No road leads to {session.country.name(village)} from your route so far."
      } else if desk.stops.is_empty() {
        "Pick villages on the map to lay a route to the market."
      } else {
        "Farm → "
        <RouteName route={desk.stops}/>
        if desk.has_route { " → Market" } else { " → pick the next village" }
      }
    </p>
    if session.stage == :deducing {
      <button class="ghost small" disabled={journey.is_on_road} on.click={desk.suggest_route()}>
        <Icon name={icons.signpost}/>"Suggest a route"
      </button>
    }
    <button
      class="ghost small"
      disabled={desk.stops.is_empty() or journey.is_on_road}
      on.click={desk.set_route([])}
    >
      <Icon name={icons.eraser}/>"Clear route"
    </button>
  </div>
}
