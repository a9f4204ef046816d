// Plots the onions lost on one route: a dot for each trial, and a line for the player's tolls.
import ./desk
import ./evidence { Entry }
import ./roads { Route }
import ./session
import ./toll { cart_capacity }
import ./village_name { RouteName }

const left = 34.0
const right = 394.0
const top = 24.0
const bottom = 204.0

// Each of these divides into four whole steps.
const ceilings: List<Int> = [8, 12, 20, 32, 40, 60, 80, 100, cart_capacity]

fn x_of(load: Int) -> F64 { left + (right - left) * F64(load) / F64(cart_capacity) }

fn y_of(loss: Int, ceiling: Int) -> F64 { bottom - (bottom - top) * F64(loss) / F64(ceiling) }

// Onions are whole, so the line is a staircase, with a tread centered on each load.
fn staircase(losses: [Int], ceiling: Int) -> Text {
  var path = "M{left} {bottom}"
  for load in 1..losses.size {
    if losses[load] == losses[load - 1] { continue }
    path.add("H{(x_of(load - 1) + x_of(load)) / 2.0}V{y_of(losses[load], ceiling)}")
  }

  path + "H{right}"
}

pub view LossChart() {
  // While a new route is being laid, the chart stays with the latest trial's.
  live route: Route = if desk.has_route {
    desk.stops
  } else {
    session.game.trials.last()?.route else []
  }

  live entries =
    evidence.entries(session.game.trials.filter(trial => trial.route == @route), desk.beliefs)
  live line = if @route.is_empty() { none } else { evidence.expected_losses(desk.beliefs, @route) }
  live losses = @entries.map(entry => entry.lost) + (@line else [])
  live ceiling = ceilings.first_where(it => @losses.all(loss => loss <= it)) else cart_capacity

  <section class="panel padded chart">
    <header>
      <h2>"Losses"</h2>
      <p><RouteName route={@route}/></p>
    </header>
    <svg viewBox="0 0 408 240" role="img" aria-label="Onions lost against onions sent">
      <Axes ceiling={@ceiling}/>
      if @line is some(line) { <path class="belief" d={staircase(line, @ceiling)}/> }
      for i, entry in @entries key i { <Dot entry={entry} ceiling={@ceiling}/> }
    </svg>
    <p class="caption">{caption(@entries, has_line: @line is not none)}</p>
  </section>
}

fn caption(entries: [Entry], has_line: Bool) -> Text {
  if entries.is_empty() { return "Each load that you send this way adds a dot." }
  if not has_line {
    return "Pencil in a toll for each village on this route, to draw its line."
  }

  fitting = entries.count(entry => entry.fit() == :fits)
  "Your line meets {fitting} of {entries.size.with_noun("dot", "dots")}."
}

view Axes(ceiling: Int) {
  for step in 0..=4 {
    loss = ceiling * step / 4
    <path class="grid" d="M{left} {y_of(loss, ceiling)}H{right}"/>
    <text class="loss" x={left - 7.0} y={y_of(loss, ceiling) + 4.0} text-anchor="end">
      "{loss}"
    </text>
  }
  for step in 0..=6 {
    load = cart_capacity * step / 6
    <path class="grid" d="M{x_of(load)} {top}V{bottom}"/>
    <text x={x_of(load)} y={bottom + 17.0} text-anchor="middle">"{load}"</text>
  }
  <text x="12" y="12">"↑ onions lost"</text>
  <text x={right + 10.0} y={bottom + 33.0} text-anchor="end">"onions sent →"</text>
}

view Dot(entry: Entry, ceiling: Int) {
  <circle
    class.fits={entry.fit() == :fits}
    class.misfits={entry.fit() is :misfits(_)}
    cx={x_of(entry.sent)}
    cy={y_of(entry.lost, ceiling)}
    r="5"
    data-tip="Sent {entry.sent}, lost {entry.lost}"
  />
}
