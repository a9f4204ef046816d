// What clues.stet and suggestion.stet both search for.
import ./roads { Road, Route, Village, all_routes }

// A route on which to work out the toll of one more village.
pub data Lead { village: Village, route: Route }

pub fn shortest_first(roads: [Road]) -> List<Route> {
  all_routes(roads).sorted_by(route => route.size)
}
