// The farmyard under the map, where the cart is given its route and its load.
import icons { Icon }
import ./desk
import ./harvest_form { HarvestForm }
import ./harvest_news { HarvestNews }
import ./journey
import ./session
import ./trial_form { TrialForm }
import ./village_name { RouteName }
import ./wording

pub view Yard() {
  <div class="yard">
    if session.stage != :sold { <RouteLine/> }
    match session.stage {
      :deducing => <TrialForm/>
      :planning => <HarvestForm/>
      :sold => <HarvestNews/>
    }
  </div>
}

view RouteLine() {
  <div class="route-line">
    <p class="route" aria-live="polite">
      if desk.layout.bays.size > 1 { "{wording.cart_name(desk.layout.laying, 2)}: " }
      if desk.out_of_reach is some(village) {
        "No road leads to {session.country.name(village)} from your route so far."
      } else if desk.stops.is_empty() {
        "Pick villages on the map to lay a route to the market."
      } else {
        "Farm → "
        <RouteName route={desk.stops}/>
        if desk.has_route { " → Market" } else { " → pick the next village" }
      }
    </p>
    if session.stage == :deducing {
      <button class="ghost small" disabled={journey.is_on_road} on.click={desk.suggest_route()}>
        <Icon name={icons.signpost}/>"Suggest a route"
      </button>
    }
    <button
      class="ghost small"
      disabled={desk.stops.is_empty() or journey.is_on_road}
      on.click={desk.set_route([])}
    >
      <Icon name={icons.eraser}/>"Clear route"
    </button>
  </div>
}
