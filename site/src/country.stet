// One map: its places, the roads between them, and where they're drawn.
import ./geometry { Curve, Point }
import ./roads { Place, Road, Village }

pub data Site { name: Text, at: Point }

// A road, with how far it bends to the right.
pub data Track { road: Road, bend: F64 }

pub data Country {
  title: Text,
  farm: Point,
  market: Point,
  sites: List<Site>,
  tracks: List<Track>,
  // The river runs from the top of the map to the bottom, bending toward each point on its way.
  river: List<Point>,
}

pub fn Country.roads(self) -> List<Road> { @tracks.map(track => track.road) }

pub fn Country.name(self, village: Village) -> Str { @sites[village].name }

pub fn Country.route_name(self, route: [Village]) -> Text {
  route.map(village => @name(village)).join(" → ")
}

pub fn Country.position(self, place: Place) -> Point {
  match place {
    :farm => @farm
    :village(village) => @sites[village].at
    :market => @market
  }
}

pub fn Country.curve(self, track: Track) -> Curve {
  Curve.bent(@position(track.road.from), @position(track.road.to), track.bend)
}

// The curves that a cart follows through these stops, and on to the market if `reaches_market`.
pub fn Country.legs(self, stops: [Village], reaches_market: Bool = true) -> List<Curve> {
  var places = [Place.farm] + stops.map(village => Place.village(village))
  if reaches_market { places.push(:market) }
  List.filled_by(places.size - 1, i => @leg(places[i], places[i + 1]))
}

fn Country.leg(self, from: Place, to: Place) -> Curve {
  track = @tracks.first_where(it => it.road.joins(from, to)) else panic("routes keep to the roads")
  if track.road.from == from { @curve(track) } else { @curve(track).reversed() }
}
