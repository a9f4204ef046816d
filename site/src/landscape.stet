// Draws the land under the villages: the meadows, the river, the marshes and the roads.
import ./country { Country }
import ./geometry { Point, map_height, map_width }
import ./scenery { Plant }

pub view Landscape(country: Country, is_autumn: Bool) {
  live river = scenery.river(country).map(curve => curve.svg()).join(" ")
  live marshes = scenery.marshes(country)
  live bridges = scenery.bridges(country)
  live plants = scenery.plants(country)

  <g class="landscape" class.autumn={is_autumn}>
    <rect class="meadow" width={map_width} height={map_height}/>
    <path class="pasture" d="M0 0H380Q300 90 170 70T0 170ZM960 600H520Q640 500 790 530T960 420Z"/>
    <path class="pasture" d="M0 600V430Q120 380 230 470T420 600ZM960 0V210Q830 230 770 120T590 0Z"/>
    <path class="pasture" d="M340 250Q450 170 580 220T620 380Q500 440 400 380T340 250Z"/>
    <path class="bank" d={@river}/>
    <path class="river" d={@river}/>
    <path class="current" d={@river}/>
    for i, at in @marshes key i {
      <path class="marsh" transform="translate({at.svg()})" d={pool}/>
    }
    <Roads country={country}/>
    for i, bridge in @bridges key i {
      <g class="bridge" transform="translate({bridge.at.svg()}) rotate({bridge.degrees})">
        <rect x="-22" y="-9" width="44" height="18"/>
        <path d="M-24-11Q0-7 24-11M-24 11Q0 7 24 11"/>
      </g>
    }
    for i, at in @marshes key i { <Reeds at={at} is_flooded={is_autumn}/> }
    for i, plant in @plants key i { <Greenery plant={plant}/> }
  </g>
}

const pool = "M-56 2C-60-20-30-32-6-27S50-34 57-8S34 30 6 27S-52 28-56 2Z"

view Roads(country: Country) {
  for i, track in country.tracks key i {
    path = country.curve(track).svg()
    <g class="road" class.low={track.road.is_low}>
      <path class="verge" d={path}/>
      <path class="surface" d={path}/>
    </g>
  }
}

view Reeds(at: Point, is_flooded: Bool) {
  <g transform="translate({at.svg()})">
    if is_flooded {
      <g class="flood">
        <path d={pool}/>
        <text y="6">"flooded"</text>
      </g>
    }
    <path class="reeds" d="M-40-14l-4-15m8 14v-19m4 18l5-13M40 24l-4-13m8 13v-17m4 16l5-12"/>
    <path class="cattails" d="M-36-35v6M44 6v6M-44-30l1 4"/>
  </g>
}

view Greenery(plant: Plant) {
  <g transform="translate({plant.at.svg()}) scale({plant.scale})">
    match plant.growth {
      :oak => {
        <path class="trunk" d="M0 15V0"/>
        <path class="oak" d="M-8 7A8 8 0 0 1-10-8A10 10 0 0 1 10-8A8 8 0 0 1 8 7Z"/>
      }
      :fir => {
        <path class="trunk" d="M0 15V0"/>
        <path class="fir" d="M0-20L8-5H4L12 9H-12L-4-5H-8Z"/>
      }
      :tuft => <path class="tuft" d="M-3 3l-3-6M0 3v-8M3 3l3-6"/>
      :hill => <path class="hill" d="M-42 12Q-12-34 18 8M6-5Q24-20 46 12"/>
    }
  </g>
}
