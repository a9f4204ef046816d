// The rules, in a dialog.
import icons { Icon }
import widgets/dialog
import ./toll { cart_capacity }

pub view HelpButton() {
  var is_open = false

  <button class="ghost" on.click={@is_open = true}><Icon name={icons.book_open}/>"Rules"</button>
  if @is_open {
    <dialog.Dialog aria-label="How to play" on.close={@is_open = false}>
      <Rules/>
      <button class="primary" on.click={@is_open = false}>"Back to the road"</button>
    </dialog.Dialog>
  }
}

view Rules() {
  <h2 tabindex="-1" autofocus>"How to play"</h2>
  <ol>
    <li>
      <b>"Send trial loads. "</b>
      "Pick a route and up to {cart_capacity} onions. Each village takes its cut of what the last "
      "one left, and you learn only what arrives. A cart never visits a village twice. "
      "The ledger works out each trial stop by stop, from what arrived and the tolls you’ve named, "
      "and writes “?” for any figure that those leave open."
    </li>
    <li>
      <b>"Name each toll. "</b>
      "Pencil in an idea, and the chart and the ledger check it against your trials. A village "
      "accepts any wording that’s right for every load from 0 to {cart_capacity}."
    </li>
    <li>
      <b>"Plan the harvest. "</b>
      "Once every toll is named, the dotted marsh roads flood. Use one cart, or add a second and "
      "split the load, with at least one onion in each. Each cart has its own route, and pays every "
      "toll on its own load, even where both pass the same village."
    </li>
    <li>
      <b>"Send it. "</b>
      "The forecast is free and exact, and your best plan so far is kept for you to put back. "
      "Sending is final. Watch each village take its share, and see how the best plan compares."
    </li>
  </ol>
  <h3>"Worth knowing"</h3>
  <ul>
    <li>"Onions stay whole, and a cart that can’t pay gives up all that it has."</li>
    <li>"A load of 13 is one full dozen, but two started dozens."</li>
    <li>"Round loads hide rounding, so try 59 as well as 60."</li>
    <li>"Limits are always multiples of five."</li>
    <li>"There’s always a route with just one unknown toll on it."</li>
    <li>"A suggested route goes only by what you know. If it leaves you in doubt, ask again."</li>
  </ul>
  <h3>"Rosettes"</h3>
  <p>
    <b>"Thrift"</b>" is for sending no more trials than par, "
    <b>"Sharp eye"</b>" for no wrong guesses and no visits to the inn, "
    <b>"Best route"</b>" for giving each cart a route that none could beat with its load, and "
    <b>"Full market"</b>" for a total that no plan of one or two carts could beat."
  </p>
}
