// Draws the donkey and cart, facing right, with the ground at the origin.
import ./buildings { Onion }
import ./toll { Load, cart_capacity }

// Where the onions of a full heap lie, from the bottom row up.
const heap: List<(Int, Int)> = [
  (-18, -29), (-27, -29), (-9, -29), (-36, -29), (0, -29),
  (-22, -36), (-13, -36), (-31, -36), (-4, -36),
  (-18, -43), (-27, -43), (-9, -43), (-22, -50), (-13, -50), (-18, -57),
]

// A cargo of none is hidden under a sheet.
pub view Cart(cargo: Load?, is_rolling: Bool = false) {
  <g class="cart" class.rolling={is_rolling}>
    if cargo is some(load) {
      for i, (x, y) in heap[..(load * heap.size).ceil_div(cart_capacity)] key i {
        <g transform="translate({x} {y})"><Onion/></g>
      }
    } else {
      <path class="sheet" d="M-42-26C-40-54 4-54 6-26ZM-28-45q-4 9-3 19M-8-45q4 9 3 19"/>
    }
    <path class="legs" d="M20-14v14M36-14v14"/>
    <path class="legs behind" d="M24-14v14M40-14v14"/>
    <path class="donkey" d="M17-24q-5 3-4 11M41-39l-3-12 7 10 2-11 2 13"/>
    <path
      class="donkey"
      d="M16-20q0-8 9-8h10l6-12q5-3 9 1l8 9q0 6-6 4l-6-3-3 11q-1 6-7 6H23q-7 0-7-8Z"
    />
    <circle class="eye" cx="48" cy="-35" r="1.2"/>
    <path class="wood" d="M-44-27H8L4-13H-40ZM-42-20H32"/>
    <g transform="translate(-18 -10)">
      <path
        class="wheel"
        d="M-10 0a10 10 0 1 0 20 0a10 10 0 1 0-20 0h20M0-10v20M-7-7L7 7M7-7L-7 7"
      />
    </g>
  </g>
}

// The cart by itself, as it stands in the yard.
pub view LoadedCart(load: Load) {
  <svg class="heap" viewBox="-48 -72 110 76" aria-hidden="true"><Cart cargo={load}/></svg>
}
