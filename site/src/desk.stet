// What the player has laid out but not yet acted on.
import json { Json }
import storage
import ./atlas { Region }
import ./draft { Draft }
import ./game { Stage }
import ./layout { Layout }
import ./roads { Route, Village, is_route }
import ./session
import ./steering { steer }
import ./toll { Toll }

data Desk { layout: Layout, out_of_reach: Village? = none, village: Village = 0 }

// Each stage of each game has its own desk, so that nothing carries over to where it doesn't fit.
var desks = Map<(Region, Int, Stage), Desk>()

live occasion = (session.region, session.game.year_number(), session.stage)
live desk: Desk = @desks.get(@occasion) else Desk { layout: Layout(session.game.harvest()) }

// One year's pencilled tolls. They're saved apart from the games, and every window shares them.
data Sheet { year_number: Int, drafts: Map<Village, Draft> = Map() }
Sheet is Json

live sheets = storage.slot("onion-road-pencil", Map<Region, Sheet>())

// Trials use the first cart's route, and nothing else of this.
pub live layout = @desk.layout
pub live plan = @layout.plan(session.open_roads)

// The route that's being laid.
pub live stops: Route = @layout.stops()
pub live has_route = is_route(session.open_roads, @stops)

// The village that was last picked, if there was no road to it.
pub live out_of_reach = @desk.out_of_reach

// The village at which the toll book is open.
pub live village = @desk.village

// What the player takes each village's toll to be, whether it's named or only pencilled in.
pub live beliefs: List<Toll?> = List.filled_by(session.game.notes.size, i => belief(i))

fn belief(village: Village) -> Toll? {
  if session.game.notes[village].named is some(toll) { toll } else { draft_for(village).toll() }
}

fn sheet_for(all: Map<Region, Sheet>, region: Region, year_number: Int) -> Sheet {
  if all.get(region) is some(sheet) and sheet.year_number == year_number {
    sheet
  } else {
    Sheet { year_number }
  }
}

pub fn draft_for(village: Village) -> Draft {
  sheet_for(@sheets.value, session.region, session.game.year_number()).drafts.get(village)
    else Draft {}
}

pub fn pencil(village: Village, draft: Draft) {
  (region, year_number) = (session.region, session.game.year_number())
  @sheets.change(it => {
    it[region] = sheet_for(it, region, year_number)
    it[region].drafts[village] = draft
  })
}

pub fn turn_to(village: Village) { @desks[@occasion] = Desk { ..@desk, village } }

pub fn pick(village: Village) {
  if steer(session.open_roads, @stops, village) is some(route) {
    set_route(route)
  } else {
    @desks[@occasion] = Desk { ..@desk, out_of_reach: village }
  }
}

// Every change to the carts comes through here, so no complete plan is missed for the best so far.
fn rearrange(change: fn(edit Layout)) {
  var changed = @layout
  change(edit changed)
  @desks[@occasion] = Desk { ..@desk, layout: changed, out_of_reach: none }
  if session.stage == :planning and @plan is some(laid) { session.lay(laid) }
}

pub fn add_cart() { rearrange(it => it.add_cart()) }

pub fn remove_cart() { rearrange(it => it.remove_cart()) }

pub fn turn_to_cart(cart: Size) { rearrange(it => it.turn_to(cart)) }

pub fn set_load(cart: Size, typed: Str) { rearrange(it => it.set_load(cart, typed)) }

pub fn put_back_best() {
  if session.game.best_so_far is some(best) { rearrange(it => it.put_back(best)) }
}

// The toll book follows the route, to a village on it that has yet to be named.
pub fn set_route(route: Route) {
  rearrange(it => it.set_stops(route))
  unnamed = route.filter(stop => not session.game.is_named(stop))
  if not unnamed.has(@village) and unnamed.first() is some(first) { turn_to(first) }
}

pub fn suggest_route() {
  if session.game.lead() is some(lead) { set_route(lead.route) }
}
