// Works out where a map's river, bridges and trees go, so that the atlas needn't list them.
import random
import ./country { Country }
import ./geometry { Curve, Point, map_height, map_width }

pub data Bridge { at: Point, degrees: F64 }

pub type Growth = oak | fir | tuft | hill
pub data Plant { growth: Growth, at: Point, scale: F64 }

// Each curve ends halfway to the next point, which makes the joins smooth.
pub fn river(country: Country) -> List<Curve> {
  points = country.river
  last = points.size - 1
  List.filled_by(last - 1, i => Curve {
    start: if i == 0 { points[0] } else { points[i].toward(points[i + 1], 0.5) },
    control: points[i + 1],
    end: if i + 2 == last { points[last] } else { points[i + 1].toward(points[i + 2], 0.5) },
  })
}

fn points_along(curves: [Curve]) -> List<Point> {
  curves.flat_map(curve => List.filled_by(61, i => curve.at(F64(i) / 60.0)))
}

fn gap(point: Point, others: [Point]) -> F64 {
  var least = map_width
  for other in others { least = min(least, point.distance(other)) }

  least
}

pub fn bridges(country: Country) -> List<Bridge> {
  water = points_along(river(country))
  country.tracks.filter_map(track => crossing(points_along([country.curve(track)]), water))
}

fn crossing(road: [Point], water: [Point]) -> Bridge? {
  var nearest = 6.0, bridge: Bridge? = none
  for i in 1..road.size {
    (before, at) = (road[i - 1], road[i])
    distance = gap(at, water)
    if distance < nearest {
      nearest = distance
      bridge = Bridge { at, degrees: (at.y - before.y).atan2(at.x - before.x).to_degrees() }
    }
  }

  bridge
}

// The plants keep clear of everything else, and are listed from the back of the picture forward.
pub fn plants(country: Country) -> List<Plant> {
  lines = points_along(river(country) + country.tracks.map(track => country.curve(track)))
  clearings = country.sites.map(site => site.at) + [country.farm, country.market] + marshes(country)
  growths: List<Growth> = [:oak, :oak, :oak, :fir, :fir, :tuft, :tuft, :tuft]

  var rng = random.new(country.sites.size), placed = List<Plant>()
  for _ in 0..330 {
    at = Point(rng.float() * map_width, rng.float() * map_height)
    room = min(gap(at, lines) - 34.0, gap(at, clearings) - 96.0)
    if room < 0.0 or placed.any(plant => plant.at.distance(at) < 24.0) { continue }
    growth = if room > 36.0 and rng.chance(0.3) {
      Growth.hill
    } else {
      growths[rng.below(growths.size)]
    }

    placed.push(Plant { growth, at, scale: 0.8 + 0.45 * rng.float() })
  }

  placed.sort_with((a, b) => a.at.y < b.at.y)
  placed
}

pub fn marshes(country: Country) -> List<Point> {
  country.tracks.filter(track => track.road.is_low).map(track => country.curve(track).at(0.5))
}
