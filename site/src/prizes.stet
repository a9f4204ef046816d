// Draws the rosettes.
import ./buildings { Onion }
import ./game { Game }
import ./rosette { Rosette }
import ./session

fn reason(game: Game, prize: Rosette, is_won: Bool) -> Text {
  match prize {
    :thrift => "{game.trials.size.with_noun("trial", "trials")}, par {rosette.par(game)}"
    :sharp_eye if rosette.has_gossiped(game) => "asked at the inn"
    :sharp_eye => rosette.mistakes(game).with_noun("wrong guess", "wrong guesses")
    :best_route => if is_won { "unbeaten" } else { "beaten" }
    :full_market => if is_won { "best total" } else { "fell short" }
  }
}

pub view Rosettes() {
  live won = rosette.won(session.game)

  <ul class="rosettes">
    for prize in Rosette.all {
      is_won = @won.has(prize)
      <li class.won={is_won}>
        <svg viewBox="-30 -30 60 76" role="img" aria-label={if is_won { "Won" } else { "Missed" }}>
          <path class="ribbon" d="M-13 10l-8 30 9-4 6 8 6-26 6 26 6-8 9 4-8-30Z"/>
          <circle class="frill" r="22" pathLength="16"/>
          <circle class="face" r="18"/>
          <g transform="translate(0 5) scale(1.55)"><Onion/></g>
        </svg>
        <b>{prize.title}</b>
        <small>{reason(session.game, prize, is_won)}</small>
      </li>
    }
  </ul>
}

// The most rosettes that one year on a map has won.
pub view Pips(count: Int) {
  if count > 0 {
    <span class="pips" role="img" aria-label="({count} of {Rosette.all.size} rosettes)">
      for i in 0..Rosette.all.size { <span class.won={i < count}></span> }
    </span>
  }
}
