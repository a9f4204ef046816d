// The farmyard under the map, where the cart is given its route and its load.
import icons { Icon }
import ./desk
import ./session
import ./village_name { RouteName }

pub view Yard() {
  <div class="yard"><RouteLine/></div>
}

view RouteLine() {
  <div class="route-line">
    <p class="route" aria-live="polite">
      if desk.out_of_reach is some(village) {
        "No road leads to {session.country.name(village)} from your route so far."
      } else if desk.stops.is_empty() {
        "Pick villages on the map to lay a route from your farm to the market."
      } else {
        "Farm → "
        <RouteName route={desk.stops}/>
        if desk.has_route { " → Market" } else { " → pick the next village" }
      }
    </p>
    <button class="ghost small" disabled={desk.stops.is_empty()} on.click={desk.set_route([])}>
      <Icon name={icons.eraser}/>"Clear route"
    </button>
  </div>
}
