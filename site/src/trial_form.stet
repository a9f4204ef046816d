// The part of the yard where a trial load is chosen and sent.
import ./cart { LoadedCart }
import ./desk
import ./journey
import ./session
import ./toll { cart_capacity }
import ./village_name { RouteName }

type TrialLoad = Int where 1 <= it <= cart_capacity, "The cart takes from 1 to 120 whole onions."

pub view TrialForm() {
  var load: TrialLoad? = 60

  fn send() {
    if @load is some(load) and desk.has_route { journey.send_trial(desk.stops, load) }
  }

  <form class="cart-strip" on.submit={send()}>
    <LoadedCart load={@load else 0}/>
    <input
      type="range"
      aria-label="Load"
      min="1"
      max={cart_capacity}
      value={@load else 1}
      on.input={@load = value}
    />
    <label class="count">
      <input
        type="number"
        aria-label="Onions to send"
        min="1"
        max={cart_capacity}
        required
        value={edit @load}
      />
      "onions"
    </label>
    // A button that's disabled loses the focus, so this one stays enabled while the cart is out.
    <button
      class="primary"
      disabled={not desk.has_route or @load is none}
      aria-disabled={journey.is_on_road}
    >
      "Send a trial load"
    </button>
  </form>
  <p class="news" role="status">
    if journey.is_on_road {
      "The cart is on its way…"
    } else if @load is none {
      "The cart takes from 1 to {cart_capacity} whole onions."
    } else if session.game.trials.last() is some(trial) {
      "You sent {trial.sent} by " <RouteName route={trial.route}/> ", and "
      <strong>"{trial.arrived} arrived"</strong> "."
    } else {
      "Every village takes a secret toll. You’ll only learn how many onions arrive."
    }
  </p>
}
