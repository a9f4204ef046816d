// The map, with everything that stands or moves on it.
import ./buildings { Buildings }
import ./cart { Cart }
import ./desk
import ./geometry { Point, map_height, map_width }
import ./journey
import ./landscape { Landscape }
import ./roads { Village, can_go_on }
import ./session
import ./wording

pub view RoadMap() {
  live country = session.country

  <div class="map">
    <svg viewBox="0 0 {map_width} {map_height}" role="img" aria-label="Map of {@country.title}">
      <Landscape country={@country} is_autumn={session.stage != :deducing}/>
      for i, leg in @country.legs(desk.stops, reaches_market: desk.has_route) key i {
        <path class="leg" d={leg.svg()}/>
      }
      <Buildings country={@country}/>
      if journey.wagon is some(wagon) {
        facing = if wagon.faces_left { -1 } else { 1 }
        <g class="wagon" transform="translate({wagon.at.svg()}) scale({facing} 1)">
          <Cart cargo={wagon.cargo} is_rolling/>
        </g>
      }
    </svg>
    <Pin at={@country.farm}><span class="plate">"Farm"</span></Pin>
    for village, site in @country.sites key village {
      <Pin at={site.at}><VillageButton village={village}/><Sign village={village}/></Pin>
    }
    <Pin at={@country.market}><span class="plate">"Market"</span></Pin>
  </div>
}

// Labels and buttons are HTML over the drawing, so that they stay legible when the map is small.
view Pin(at: Point, children: view()) {
  <div
    class="pin"
    style.left="{100.0 * at.x / map_width}%"
    style.top="{100.0 * at.y / map_height}%"
  >
    children()
  </div>
}

view Sign(village: Village) {
  live is_named = session.game.is_named(village)

  <span class="sign" class.settled={@is_named}>
    if desk.beliefs[village] is some(toll) { {wording.sign(toll)} } else { "toll" }
    if not @is_named { "?" }
  </span>
}

view VillageButton(village: Village) {
  live name = session.country.name(village)
  live position = desk.stops.find(village)

  <button
    class="plate village-{village}"
    class.beckoning={not desk.has_route and can_go_on(session.open_roads, desk.stops, village)}
    aria-label="Go through {@name}"
    aria-pressed={@position is not none}
    disabled={journey.is_on_road}
    on.click={desk.pick(village)}
  >
    if @position is some(position) { <span class="order">"{position + 1}"</span> }
    {@name}
  </button>
}
