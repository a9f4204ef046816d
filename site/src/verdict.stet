// The end of the year: the player's route beside the best one.
import icons { Icon }
import ./game { Outcome, Receipt }
import ./harvest { Deductions }
import ./journey
import ./prizes { Rosettes }
import ./session
import ./wording

pub view Verdict(outcome: Outcome) {
  live shortfall = outcome.best.arrived - outcome.chosen.arrived
  live better = outcome.arrivals.count(arrived => arrived > outcome.chosen.arrived)

  <section class="panel padded verdict">
    <h2>
      if @shortfall == 0 { "You know your onions!" } else { "There was a better way" }
    </h2>
    <p class="score">
      <b>"{outcome.chosen.arrived}"</b>" of {session.game.harvest()} reached the market"
    </p>
    <p class="standing">
      if @shortfall == 0 {
        "None of the {outcome.arrivals.size} open routes does better."
      } else {
        "{@better} of the {outcome.arrivals.size} open routes would have beaten yours, "
        "the best by {wording.onions(@shortfall)}."
      }
    </p>
    <Rosettes/>
    <Account title="Your route" receipt={outcome.chosen} class="chosen"/>
    if @shortfall > 0 {
      <Account title="The best route" receipt={outcome.best} class="best"/>
    }
    <div class="row">
      if session.region.next() is some(next) {
        <button class="primary" on.click={journey.move_to(next)}>
          "On to {next.country().title}"
        </button>
      }
      <button on.click={session.start_next_year()}>"Play again with new tolls"</button>
    </div>
  </section>
}

view Account(title: Str, receipt: Receipt, ...div) {
  <div ...>
    <header>
      <h3>{title}</h3>
      <button
        class="ghost small"
        aria-label="Watch {title.lower_ascii()}"
        on.click={journey.watch(receipt)}
      >
        <Icon name={icons.play}/>"Watch"
      </button>
    </header>
    <Deductions steps={receipt.steps}/>
  </div>
}
