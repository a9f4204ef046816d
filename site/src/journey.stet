// The cart while it's on the road.
import ./atlas { Region }
import ./geometry { Curve, Point }
import ./roads { Route }
import ./session
import ./toll { Load }

// A trial load travels under a sheet, so `cargo` is none.
pub data Wagon { at: Point, faces_left: Bool, cargo: Load? }

pub var wagon: Wagon? = none

pub live is_on_road = @wagon is not none

const trial_time = 1200ms

// The trial only counts once it arrives, since nothing is learned before that.
pub action send_trial(route: Route, load: Load) {
  skip if running

  legs = session.country.legs(route)
  for leg in legs { await drive(leg, trial_time / legs.size, none) }
  @wagon = none
  session.send_trial(route, load)
}

fn drive(leg: Curve, time: Duration, cargo: Load?) {
  faces_left = leg.end.x < leg.start.x
  @wagon = Wagon { at: leg.start, faces_left, cargo }
  is_calm = Window.matches_media("(prefers-reduced-motion: reduce)")

  start = await Window.next_frame()
  var part = 0.0
  while part < 1.0 {
    now = await Window.next_frame()
    part = min((now - start) / F64(time.ms()), 1.0)
    @wagon = Wagon { at: if is_calm { leg.end } else { leg.at(part) }, faces_left, cargo }
  }
}

pub fn stop() {
  send_trial.stop()
  @wagon = none
}

pub fn move_to(region: Region) {
  if region == session.region { return }
  stop()
  session.open(region)
}
