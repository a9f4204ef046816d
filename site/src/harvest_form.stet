// The part of the yard where the harvest is shared between the carts, and sent.
import icons { Icon }
import ./cart { LoadedCart }
import ./cart_label { Swatch }
import ./desk
import ./journey
import ./layout { Bay, Flaw }
import ./plan { sold }
import ./session
import ./village_name { RouteName }
import ./wording

pub view HarvestForm() {
  live has_two = desk.layout.bays.size == 2

  if @has_two {
    <div class="bays" role="group" aria-label="Carts">
      for cart, bay in desk.layout.bays key cart { <CartRow cart={cart} bay={bay}/> }
    </div>
  }

  // This isn't a form, so that Enter in a load can't send the harvest for good.
  <div class="sending">
    if not @has_two { <LoadedCart load={session.game.harvest()}/> }
    <button class="carts" on.click={if @has_two { desk.remove_cart() } else { desk.add_cart() }}>
      if @has_two {
        <Icon name={icons.minus}/>"Remove the second cart"
      } else {
        <Icon name={icons.plus}/>"Add a second cart"
      }
    </button>
    <p class="news" id="prospect" role="status">
      if desk.layout.flaw(session.open_roads) is some(flaw) {
        {excuse(flaw, @has_two)}
      } else if desk.plan is some(plan) and session.game.forecast(plan) is some(carts) {
        "Forecast: "
        if carts is [first, second] { "{first.arrived} + {second.arrived} = " }
        <strong>"{sold(carts)}"</strong>" of {session.game.harvest()}"
      }
    </p>
    <button
      class="primary"
      aria-describedby="prospect"
      disabled={desk.plan is none}
      on.click={if desk.plan is some(plan) { journey.send_harvest(plan) }}
    >
      "Send the harvest"
    </button>
    <BestSoFar/>
  </div>
}

view BestSoFar() {
  best = session.game.best_so_far else return
  carts = session.game.forecast(best) else return

  <div class="so-far">
    <p>"Best so far: "<strong>{wording.onions(sold(carts))}</strong></p>
    <button class="ghost small" on.click={desk.put_back_best()}>
      <Icon name={icons.undo_2}/>"Put that plan back"
    </button>
  </div>
}

fn excuse(flaw: Flaw, has_two: Bool) -> Text {
  match flaw {
    :bad_load => "Each cart takes from 1 to {session.game.harvest() - 1} whole onions."
    :unfinished_route(cart) if has_two =>
      "The {wording.cart_name(cart, 2).lower_ascii()} needs a route to the market."
    :unfinished_route(_) => "The cart needs a route to the market."
  }
}

view CartRow(cart: Size, bay: Bay) {
  live name = wording.cart_name(cart, 2).lower_ascii()
  live is_laying = desk.layout.laying == cart

  <div class="bay" class.laying={@is_laying}>
    <label class="choice">
      <input
        type="radio"
        name="laying"
        aria-label="Lay the {@name}’s route"
        checked={@is_laying}
        on.change={desk.turn_to_cart(cart)}
      />
      <Swatch cart={cart}/>
      {wording.cart_name(cart, 2)}
    </label>
    <label class="count">
      <input
        type="number"
        aria-label="Onions in the {@name}"
        aria-describedby="prospect"
        min="1"
        max={session.game.harvest() - 1}
        required
        value={bay.typed}
        on.input={desk.set_load(cart, value)}
      />
      "onions"
    </label>
    <p class="way">
      if bay.stops.is_empty() { "No route yet" } else { <RouteName route={bay.stops}/> }
    </p>
  </div>
}
