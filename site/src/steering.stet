// How clicks on the map turn into a route.
import ./roads { Road, Route, Village, can_drive, can_go_on }

// A village that's on the route comes off it, with all that follow. Any other is added after the
// latest stop that has a road to it. Returns none if neither a stop nor the farm has one.
pub fn steer(roads: [Road], stops: [Village], village: Village) -> Route? {
  claim if result is some(route) and can_drive(roads, stops) { can_drive(roads, route) }

  if stops.find(village) is some(position) { return stops[..position] }
  for kept in reverse 0..=stops.size {
    if can_go_on(roads, stops[..kept], village) { return stops[..kept] + [village] }
  }

  none
}
