// The part of the yard that tells how the harvest is faring, once it has gone.
import ./cart { LoadedCart }
import ./journey
import ./plan { sold }
import ./session
import ./village_name { VillageName }
import ./wording

pub view HarvestNews() {
  <div class="cart-strip">
    <LoadedCart load={journey.wagon?.cargo else 0}/>
    <p class="news" role="status">
      if journey.showing is some(showing) {
        if showing.plan.size > 1 { "{wording.cart_name(showing.cart(), showing.plan.size)}: " }
        if showing.paid[showing.cart()].last() is some(step) {
          <VillageName village={step.village}/>
          " takes {step.taken} of {step.brought}, leaving "
          <strong>"{step.left}"</strong>"."
        } else if showing.plan.size > 1 {
          "setting out with {wording.onions(showing.plan[showing.cart()].load)}…"
        } else {
          "The harvest sets out…"
        }
      } else if session.outcome is some(outcome) {
        "You sold {wording.onions(sold(outcome.chosen))}, and the donkey has earned a rest."
      }
    </p>
    if journey.showing is some(showing) {
      // This takes the Send button's place, so at first it mustn't hear the end of a double click.
      <button disabled={showing.paid[0].is_empty()} on.click={journey.stop()}>
        "Skip to the market"
      </button>
    }
  </div>
}
