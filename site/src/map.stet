// The map, with everything that stands or moves on it.
import ./buildings { Buildings, Onion }
import ./cart { Cart }
import ./cart_label { Swatch }
import ./desk
import ./geometry { Curve, Point, map_height, map_width }
import ./haul { Deduction }
import ./journey
import ./landscape { Landscape }
import ./roads { Route, Village, can_go_on, is_route }
import ./session
import ./wording

// The second cart keeps to one side, so that both routes show where they share a road.
const lane_width = 13.0

// Each cart's route: those being watched, or else the harvest's, or those being laid.
live routes: List<Route> = if (journey.showing?.plan else session.game.sent_plan) is some(plan) {
  plan.map(trip => trip.route)
} else {
  desk.layout.bays.map(bay => bay.stops)
}

// The tolls that each cart has paid so far.
live paid: List<List<Deduction>> =
  journey.showing?.paid else session.outcome?.chosen.map(cart => cart.steps) else []

// The cart that's being watched or laid, which stands out from the other.
live foremost: Size? = if session.stage == :sold {
  journey.showing?.cart()
} else {
  desk.layout.laying
}

pub view RoadMap() {
  live country = session.country
  live is_autumn = session.stage != :deducing

  <div class="map">
    <svg viewBox="0 0 {map_width} {map_height}" role="img" aria-label="Map of {@country.title}">
      <Landscape country={@country} is_autumn={@is_autumn}/>
      <RouteLines/>
      <Buildings country={@country}/>
      if journey.wagon is some(wagon) {
        facing = if wagon.faces_left { -1 } else { 1 }
        <g class="wagon" transform="translate({wagon.at.svg()}) scale({facing} 1)">
          <Cart cargo={wagon.cargo} is_rolling={wagon.is_rolling}/>
        </g>
      }
      if journey.showing is some(showing) {
        for i, step in showing.paid[showing.cart()] key i { <TossedOnions step={step}/> }
      }
    </svg>
    <p class="season">
      "{if @is_autumn { "Autumn" } else { "Summer" }}, year {session.game.year_number()}"
    </p>
    <Pin at={@country.farm}><span class="plate">"Farm"</span></Pin>
    for village, site in @country.sites key village {
      <Pin at={site.at}><VillageButton village={village}/><Sign village={village}/></Pin>
    }
    <Pin at={@country.market}><span class="plate">"Market"</span></Pin>
    for cart, steps in @paid key cart {
      for i, step in steps key i {
        <Pin at={@country.sites[step.village].at}>
          <span class="cut cart-{cart}" class.nothing={step.taken == 0}>
            if step.taken == 0 { "free" } else { "−{step.taken}" }
          </span>
        </Pin>
      }
    }
    if @routes.size > 1 { <Legend/> }
  </div>
}

fn lane(cart: Size, route: Route) -> List<Curve> {
  legs = session.country.legs(route, reaches_market: is_route(session.open_roads, route))
  legs.map(leg => leg.beside(lane_width * F64(cart)))
}

view RouteLines() {
  if session.outcome is some(outcome) and outcome.shortfall() > 0 and journey.showing is none {
    for cart, receipt in outcome.best key cart {
      for i, leg in lane(cart, receipt.trip.route) key i {
        <path class="best-leg cart-{cart}" d={leg.svg()}/>
      }
    }
  }
  for cart, route in @routes key cart {
    is_waiting = @foremost is some(other) and other != cart
    for i, leg in lane(cart, route) key i {
      <path class="leg cart-{cart}" class.waiting={is_waiting} d={leg.svg()}/>
    }
  }
}

view Legend() {
  <ul class="legend">
    for cart in 0..@routes.size {
      <li class.foremost={@foremost == cart}>
        <Swatch cart={cart}/>
        {wording.cart_name(cart, @routes.size)}
        if @foremost == cart and session.stage == :planning { " (laying)" }
      </li>
    }
  </ul>
}

// Each onion that a village takes flies off the cart, all within a second.
view TossedOnions(step: Deduction) {
  <g transform="translate({session.country.sites[step.village].at.svg()})">
    for i in 0..step.taken {
      <g class="paid" style.animation-delay="{i * 1000 / step.taken}ms"><Onion/></g>
    }
  </g>
}

// Labels and buttons are HTML over the drawing, so that they stay legible when the map is small.
view Pin(at: Point, children: view()) {
  <div
    class="pin"
    style.left="{100.0 * at.x / map_width}%"
    style.top="{100.0 * at.y / map_height}%"
  >
    children()
  </div>
}

view Sign(village: Village) {
  live is_named = session.game.is_named(village)

  <span class="sign" class.settled={@is_named}>
    if desk.beliefs[village] is some(toll) { {wording.sign(toll)} } else { "toll" }
    if not @is_named { "?" }
  </span>
}

view VillageButton(village: Village) {
  live name = session.country.name(village)
  live is_on_route = if @foremost is some(cart) {
    @routes[cart].has(village)
  } else {
    @routes.any(route => route.has(village))
  }

  <button
    class="plate village-{village}"
    class.beckoning={not desk.has_route and can_go_on(session.open_roads, desk.stops, village)}
    aria-label="Go through {@name}"
    aria-pressed={@is_on_route}
    disabled={journey.is_on_road or session.stage == :sold}
    on.click={desk.pick(village)}
  >
    for cart, route in @routes key cart {
      if route.find(village) is some(position) {
        <span class="order cart-{cart}">"{position + 1}"</span>
      }
    }
    {@name}
  </button>
}
