// The carts as they stand in the yard, where a plan may be half made.
import ./plan { Plan, Trip, is_plan }
import ./roads { Road, Route, is_route }
import ./toll { Load }

// `typed` is what's in the field for the cart's load.
pub data Bay { typed: Text, stops: Route = [] }

fn Bay.load(self) -> Int? { @typed.to_int() }

pub type Layout {
  pub readonly harvest: Load,
  pub readonly bays: List<Bay>,
  // The cart whose route is being laid.
  pub readonly laying: Size = 0,
}
  claim 1 <= @bays.size <= 2 and @laying < @bays.size
  // Whenever every cart has a load, they make up the harvest.
  claim if @bays.size == 1 { @bays[0].load() == @harvest }
  claim if @bays.size == 2 and @bays[0].load() is some(first) and @bays[1].load() is some(second) {
    first + second == @harvest
  }

pub fn Layout.new(harvest: Load) -> Layout {
  Layout { harvest, bays: [Bay { typed: "{harvest}" }] }
}

pub fn Layout.stops(self) -> read Route { @bays[@laying].stops }

pub fn Layout.set_stops(edit self, stops: Route) {
  claim @bays == (old @bays).with_item_at(@laying, Bay { ..old @bays[@laying], stops })

  @bays[@laying].stops = stops
}

pub fn Layout.turn_to(edit self, cart: Size) {
  require cart < @bays.size

  @laying = cart
}

pub fn Layout.add_cart(edit self) {
  require @bays.size == 1
  claim @bays.size == 2 and @bays[0].stops == old @bays[0].stops and @bays[1].stops.is_empty()
  claim @bays[0].load() is some(first)
    and @bays[1].load() is some(second)
    and 0 <= first - second <= 1

  half = @harvest / 2
  @bays[0].typed = "{@harvest - half}"
  @bays.push(Bay { typed: "{half}" })
  @laying = 1
}

pub fn Layout.remove_cart(edit self) {
  claim @bays.size == 1 and @bays[0].stops == old @bays[0].stops

  @bays.truncate(1)
  @bays[0].typed = "{@harvest}"
  @laying = 0
}

// The other cart gets the rest, if there is such a thing.
pub fn Layout.set_load(edit self, cart: Size, typed: Str) {
  require @bays.size == 2, cart < 2
  claim @bays.size == 2 and @bays[cart].typed == typed
  claim if typed.to_int() is some(count) and 0 <= count <= @harvest {
    @bays[1 - cart].load() == @harvest - count
  }

  claim every i, bay in @bays { bay.stops == old @bays[i].stops }

  @bays[cart].typed = typed
  @bays[1 - cart].typed = if typed.to_int() is some(count) and 0 <= count <= @harvest {
    "{@harvest - count}"
  } else {
    ""
  }
}

pub fn Layout.put_back(edit self, plan: Plan) {
  require 1 <= plan.size <= 2 and plan.sum(trip => trip.load) == @harvest
  claim stands_for(@bays, plan)

  @bays = plan.map(trip => Bay { typed: "{trip.load}", stops: trip.route })
  @laying = min(@laying, plan.size - 1)
}

pub fn Layout.has_good_loads(self) -> Bool {
  @bays.all(bay => bay.load() is some(load) and 1 <= load <= @harvest)
}

// It's none while either load is bad, or this cart's route is unfinished.
pub fn Layout.trip(self, roads: [Road], cart: Size) -> Trip? {
  require cart < @bays.size
  claim (result is not none) == (@has_good_loads() and is_route(roads, @bays[cart].stops))
  claim if result is some(trip) {
    @bays[cart].load() == trip.load and @bays[cart].stops == trip.route
  }

  bay = @bays[cart]
  if not @has_good_loads() or not is_route(roads, bay.stops) { return none }
  Trip { load: try bay.load(), route: bay.stops }
}

pub type Flaw = bad_load | unfinished_route(cart: Size)

// Why the plan can't be sent.
pub fn Layout.flaw(self, roads: [Road]) -> Flaw? {
  claim (result is none) == (@plan(roads) is not none)
  claim if result is some(:unfinished_route(cart)) {
    cart < @bays.size and not is_route(roads, @bays[cart].stops)
  }

  claim (result == Flaw.bad_load) == not @has_good_loads()

  if not @has_good_loads() { return Flaw.bad_load }
  Flaw.unfinished_route(try @bays.find_where(bay => not is_route(roads, bay.stops)))
}

spec fn stands_for(bays: [Bay], plan: [Trip]) -> Bool {
  bays.size == plan.size
    and every i, trip in plan { bays[i].load() == trip.load and bays[i].stops == trip.route }
}

// What would be sent. It's none until the plan is complete.
pub fn Layout.plan(self, roads: [Road]) -> Plan? {
  claim if result is some(plan) { is_plan(roads, @harvest, plan) and stands_for(@bays, plan) }
  claim every plan: Plan {
    if is_plan(roads, @harvest, plan) and stands_for(@bays, plan) { result is not none }
  }

  first = try @trip(roads, 0)
  if @bays.size == 1 { [first] } else { [first, try @trip(roads, 1)] }
}
