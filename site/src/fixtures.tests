// The years and games that tests start from.
import ./atlas { Region }
import ./year { Year, draw_year }

// The year that the page draws for this map. Only the first is set by hand.
pub fn drawn_year(region: Region, number: Int) -> Year {
  country = region.country()
  draw_year(country.roads(), country.sites.size, number)
}
