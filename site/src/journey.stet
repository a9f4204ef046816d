// The cart while it's on the road.
import ./atlas { Region }
import ./geometry { Curve, Point }
import ./haul { Deduction }
import ./plan { Plan, Receipt, plan_of }
import ./roads { Route }
import ./session
import ./toll { Load }

// A trial load travels under a sheet, so `cargo` is none.
pub data Wagon { at: Point, faces_left: Bool, cargo: Load?, is_rolling: Bool = true }

pub var wagon: Wagon? = none

// A plan that's being played out. `paid` has the tolls so far of each cart that has set out.
pub data Showing { plan: Plan, paid: List<List<Deduction>> }

// The cart that's on the road.
pub fn Showing.cart(self) -> Size { @paid.size - 1 }

pub var showing: Showing? = none

pub live is_on_road = @wagon is not none

const trial_time = 1200ms
const harvest_leg_time = 1100ms
const gate_time = 1800ms

// The trial only counts once it arrives, since nothing is learned before that.
pub action send_trial(route: Route, load: Load) {
  skip if running

  legs = session.country.legs(route)
  for leg in legs { await drive(leg, trial_time / legs.size, none) }
  @wagon = none
  session.send_trial(route, load)
}

// The harvest is settled before it's shown, so leaving halfway can't take the choice back.
pub fn send_harvest(plan: Plan) {
  if session.send_harvest(plan) and session.outcome is some(outcome) { watch(outcome.chosen) }
}

pub action watch(carts: List<Receipt>) {
  restart if running

  // The button that was pressed is about to go, and from here Tab leads to Skip.
  Window.focus("roadside")
  Window.scroll_into_view("roadside")
  var paid = List<List<Deduction>>()
  for cart, receipt in carts {
    paid.push([])
    @showing = Showing { plan: plan_of(carts), paid }
    legs = session.country.legs(receipt.trip.route)
    for i, step in receipt.steps {
      await drive(legs[i], harvest_leg_time, step.brought)
      paid[cart].push(step)
      @showing = Showing { plan: plan_of(carts), paid }
      @wagon = @wagon.map(wagon => Wagon { ..wagon, cargo: step.left, is_rolling: false })
      await sleep(gate_time)
    }

    await drive(legs[receipt.steps.size], harvest_leg_time, receipt.arrived)
  }

  @wagon = none
  @showing = none
}

fn drive(leg: Curve, time: Duration, cargo: Load?) {
  faces_left = leg.end.x < leg.start.x
  @wagon = Wagon { at: leg.start, faces_left, cargo }
  is_calm = Window.matches_media("(prefers-reduced-motion: reduce)")

  start = await Window.next_frame()
  var part = 0.0
  while part < 1.0 {
    now = await Window.next_frame()
    part = min((now - start) / F64(time.ms()), 1.0)
    @wagon = Wagon { at: if is_calm { leg.end } else { leg.at(part) }, faces_left, cargo }
  }
}

pub fn stop() {
  send_trial.stop()
  watch.stop()
  @wagon = none
  @showing = none
}

pub fn move_to(region: Region) {
  if region == session.region { return }
  stop()
  session.open(region)
  show_top()
}

pub fn start_next_year() {
  session.start_next_year()
  show_top()
}

// The verdict's buttons can be far below the map.
fn show_top() { Window.scroll("html", 0, 0) }

// Another window may start the next year while this one is watching the last harvest.
task stop_at_new_year {
  restart on session.game.year_number()

  stop()
}
