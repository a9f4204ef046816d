stet 56 sha384:658c0ceddce032c2ec93ad0d6c2df790ca35b82e3f3ce2910de0543e517042ed50e513aa28f6096ac7d51be6bb79e9c1

// The sites that the page may load from or send to. It checks each address against this as it runs (stet doc NEEDS, Pages).
limits site
  may connect to self

  // A view can't look up the true tolls or the best plan, or learn them by playing a game of its own.
  only site/src/game may use site/src/atlas.Region.first_year, site/src/year.draw_year
  only site/src/game may use site/src/outcome.judge
  only site/src/outcome may use site/src/plan.best_plan
  only site/src/progress may use site/src/game.Game.new, site/src/game.Game.next_year
  only site/src/session may use site/src/progress.stet
  only site/src/session may use site/src/game.Game.send_trial, site/src/game.Game.propose, site/src/game.Game.ask_at_inn
  only site/src/session may use site/src/game.Game.send_harvest

ui site/
