// What the player has laid out but not yet acted on.
import ./atlas { Region }
import ./game { Stage }
import ./roads { Route, Village, is_route }
import ./session
import ./steering { steer }

data Desk { stops: Route = [], out_of_reach: Village? = none }

// Each stage of each game has its own desk, so that nothing carries over to where it doesn't fit.
var desks = Map<(Region, Int, Stage), Desk>()

live occasion = (session.region, session.game.year_number(), session.stage)
live desk: Desk = @desks.get(@occasion) else Desk {}

pub live stops = @desk.stops
pub live has_route = is_route(session.open_roads, @stops)

// The village that was last picked, if there was no road to it.
pub live out_of_reach = @desk.out_of_reach

pub fn pick(village: Village) {
  if steer(session.open_roads, @stops, village) is some(route) {
    set_route(route)
  } else {
    @desks[@occasion] = Desk { ..@desk, out_of_reach: village }
  }
}

pub fn set_route(route: Route) {
  @desks[@occasion] = Desk { ..@desk, stops: route, out_of_reach: none }
}
