// What tells one cart from the other, on the map and beside it.
import ./toll { Load }
import ./wording

// A sample of the line that marks this cart's route on the map.
pub view Swatch(cart: Size) { <span class="swatch cart-{cart}"></span> }

pub view CartHeading(cart: Size, cart_count: Size, load: Load?) {
  <p class="cart-heading">
    <Swatch cart={cart}/>
    <b>{wording.cart_name(cart, cart_count)}</b>
    if load is some(count) { " with {wording.onions(count)}" }
  </p>
}
