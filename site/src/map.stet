// The map, with everything that stands or moves on it.
import ./buildings { Buildings, Onion }
import ./cart { Cart }
import ./desk
import ./geometry { Point, map_height, map_width }
import ./haul { Deduction }
import ./journey
import ./landscape { Landscape }
import ./roads { Route, Village, can_go_on, is_route }
import ./session
import ./wording

// The route that's marked: the one being watched, or else the harvest's, or the one being laid.
live route: Route = journey.showing?.route else session.game.harvest_route else desk.stops

// The tolls that have been paid so far on that route.
live paid: List<Deduction> = journey.showing?.paid else session.outcome?.chosen.steps else []

pub view RoadMap() {
  live country = session.country
  live is_autumn = session.stage != :deducing

  <div class="map">
    <svg viewBox="0 0 {map_width} {map_height}" role="img" aria-label="Map of {@country.title}">
      <Landscape country={@country} is_autumn={@is_autumn}/>
      <RouteLines/>
      <Buildings country={@country}/>
      if journey.wagon is some(wagon) {
        facing = if wagon.faces_left { -1 } else { 1 }
        <g class="wagon" transform="translate({wagon.at.svg()}) scale({facing} 1)">
          <Cart cargo={wagon.cargo} is_rolling={wagon.is_rolling}/>
        </g>
      }
      if journey.showing is not none {
        for i, step in @paid key i { <TossedOnions step={step}/> }
      }
    </svg>
    <p class="season">
      "{if @is_autumn { "Autumn" } else { "Summer" }}, year {session.game.year_number()}"
    </p>
    <Pin at={@country.farm}><span class="plate">"Farm"</span></Pin>
    for village, site in @country.sites key village {
      <Pin at={site.at}><VillageButton village={village}/><Sign village={village}/></Pin>
    }
    <Pin at={@country.market}><span class="plate">"Market"</span></Pin>
    for i, step in @paid key i {
      <Pin at={@country.sites[step.village].at}>
        <span class="cut" class.nothing={step.taken == 0}>
          if step.taken == 0 { "free" } else { "−{step.taken}" }
        </span>
      </Pin>
    }
  </div>
}

view RouteLines() {
  if session.outcome is some(outcome) and not outcome.is_perfect() and journey.showing is none {
    for i, leg in session.country.legs(outcome.best.route) key i {
      <path class="best-leg" d={leg.svg()}/>
    }
  }
  for i, leg in session.country.legs(@route, reaches_market: is_route(session.open_roads, @route))
      key i {
    <path class="leg" d={leg.svg()}/>
  }
}

// Each onion that a village takes flies off the cart, all within a second.
view TossedOnions(step: Deduction) {
  <g transform="translate({session.country.sites[step.village].at.svg()})">
    for i in 0..step.taken {
      <g class="paid" style.animation-delay="{i * 1000 / step.taken}ms"><Onion/></g>
    }
  </g>
}

// Labels and buttons are HTML over the drawing, so that they stay legible when the map is small.
view Pin(at: Point, children: view()) {
  <div
    class="pin"
    style.left="{100.0 * at.x / map_width}%"
    style.top="{100.0 * at.y / map_height}%"
  >
    children()
  </div>
}

view Sign(village: Village) {
  live is_named = session.game.is_named(village)

  <span class="sign" class.settled={@is_named}>
    if desk.beliefs[village] is some(toll) { {wording.sign(toll)} } else { "toll" }
    if not @is_named { "?" }
  </span>
}

view VillageButton(village: Village) {
  live name = session.country.name(village)
  live position = @route.find(village)

  <button
    class="plate village-{village}"
    class.beckoning={not desk.has_route and can_go_on(session.open_roads, desk.stops, village)}
    aria-label="Go through {@name}"
    aria-pressed={@position is not none}
    disabled={journey.is_on_road or session.stage == :sold}
    on.click={desk.pick(village)}
  >
    if @position is some(position) { <span class="order">"{position + 1}"</span> }
    {@name}
  </button>
}
