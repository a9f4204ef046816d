// How clicks on the map turn into a route.
import ./roads { Road, Route, Village, can_drive, can_go_on }

// A village that's on the route comes off it, with all that follow. Any other is added after the
// latest stop that has a road to it. Returns none if neither a stop nor the farm has one.
pub fn steer(roads: [Road], stops: [Village], village: Village) -> Route? {
  claim if result is some(route) and can_drive(roads, stops) { can_drive(roads, route) }

  // Any route can be laid by picking its villages in order.
  claim if can_go_on(roads, stops, village) { result is some(route) and route == stops + [village] }

  // A pick is refused only if it's off the route, and no road leads there from the route.
  claim (result is none)
    == (not stops.has(village)
      and every kept in 0..=stops.size { not can_go_on(roads, stops[..kept], village) })

  if stops.find(village) is some(position) { return stops[..position] }
  for kept in reverse 0..=stops.size {
    if can_go_on(roads, stops[..kept], village) { return stops[..kept] + [village] }
  }

  none
}
