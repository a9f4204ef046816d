// The end of the year: the player's plan beside the best one.
import icons { Icon }
import ./cart_label { CartHeading }
import ./deductions { Deductions }
import ./journey
import ./outcome { Outcome }
import ./plan { Receipt, sold }
import ./prizes { Rosettes }
import ./session
import ./wording

pub view Verdict(outcome: Outcome) {
  live shortfall = outcome.shortfall()

  <section class="panel padded verdict">
    <h2>
      if @shortfall == 0 { "You know your onions!" } else { "There was a better way" }
    </h2>
    <p class="score">
      <b>"{sold(outcome.chosen)}"</b>" of {session.game.harvest()} reached the market"
    </p>
    <p class="standing">
      if @shortfall == 0 {
        "No plan of one or two carts does better."
      } else {
        "That’s {wording.onions(@shortfall)} short of the best plan, "
        "which brings {sold(outcome.best)}."
      }
    </p>
    <Rosettes/>
    <Account title="Your plan" carts={outcome.chosen} class="chosen">
      view note(cart) { <Ranking outcome={outcome} cart={cart}/> }
    </Account>
    if @shortfall > 0 {
      <Account title="The best plan" carts={outcome.best} class="best"/>
    }
    <div class="row">
      if session.region.next() is some(next) {
        <button class="primary" on.click={journey.move_to(next)}>
          "On to {next.country().title}"
        </button>
      }
      <button on.click={journey.start_next_year()}>"Play again with new tolls"</button>
    </div>
  </section>
}

view Ranking(outcome: Outcome, cart: Size) {
  live better = outcome.better_routes(cart)
  live arrivals = outcome.arrivals[cart]

  <p class="ranking">
    if @better > 0 and @arrivals.max() is some(most) {
      "{@better} of the {@arrivals.size} open routes would have brought more of this load, "
      "the best by {wording.onions(most - outcome.chosen[cart].arrived)}."
    } else {
      "None of the {@arrivals.size} open routes does better with this load."
    }
  </p>
}

view Account(title: Str, carts: List<Receipt>, note: view(Size) = view(_) {}, ...div) {
  <div ...>
    <header>
      <h3>{title}</h3>
      <button
        class="ghost small"
        aria-label="Watch {title.lower_ascii()}"
        on.click={journey.watch(carts)}
      >
        <Icon name={icons.play}/>"Watch"
      </button>
    </header>
    for cart, receipt in carts key cart {
      <CartHeading cart={cart} cart_count={carts.size} load={receipt.trip.load}/>
      <Deductions steps={receipt.steps}/>
      note(cart)
    }
  </div>
}
