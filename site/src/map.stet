// The map, with everything that stands or moves on it.
import ./buildings { Buildings }
import ./geometry { map_height, map_width }
import ./landscape { Landscape }
import ./session

pub view RoadMap() {
  <div class="map">
    <svg
      viewBox="0 0 {map_width} {map_height}"
      role="img"
      aria-label="Map of {session.country.title}"
    >
      <Landscape country={session.country} is_autumn={session.stage != :deducing}/>
      <Buildings country={session.country}/>
    </svg>
  </div>
}
