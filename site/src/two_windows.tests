// Two windows play the same saved game at once.
import test_tabs { BrowserTab, css, open_tab, wait }
import ./fixtures { saved_game }
import ./knowledge { Gossip }
import ./player {
  ask_at_inn, go_through, lay_two_carts, name_the_vale, name_toll, open_at_harvest, pencil, sell,
  sell_through, text_of,
}

with test_tabs

// One window leaves a move waiting while another plays on. Each move that waits belongs here, and
// each of these is about Ashby, in the vale's first year.
type Waiting = trial | first_question | second_question

type Meanwhile = nothing | same_question | other_question | naming | harvest | next_year

fn begin(tab: BrowserTab, waiting: Waiting) {
  if waiting == :second_question { ask_at_inn(tab) }
  go_through(tab, ["Ashby"])
  tab.click(if waiting == :trial { "Send a trial load" } else { "Ask at the inn" })

  // The cart stands still while its window is out of sight.
  tab.hide()
}

fn play_on(tab: BrowserTab, meanwhile: Meanwhile) {
  match meanwhile {
    :nothing => {}
    :same_question => ask_at_inn(tab)
    :other_question => {
      tab.click(css("[role=tab]", text: "Clove"))
      ask_at_inn(tab)
    }
    :naming => name_toll(tab, "Ashby", "A share", [("Share", "a third")])
    :harvest | :next_year => {
      name_the_vale(tab)
      sell_through(tab, ["Bramley", "Clove"])
      if meanwhile == :next_year { tab.click("Play again with new tolls") }
    }
  }
}

test "a move that waits does what the player agreed to, or else nothing" {
  set_time_limit(120s)
  (waiting, meanwhile) = (each(Waiting.all), each(Meanwhile.all))
  (tab, other) = (open_tab("/"), open_tab("/"))
  begin(tab, waiting)
  play_on(other, meanwhile)
  before = saved_game(other, :vale)
  expect before.trials.is_empty()

  tab.show()
  if waiting == :trial { wait(2s) } else { tab.click("Tell me") }
  after = saved_game(other, :vale)
  if meanwhile is :harvest | :next_year or (meanwhile == :naming and waiting != :trial) {
    expect after == before
  } else if waiting == :trial {
    expect after.trials.map(trial => trial.arrived) == [40] and after.notes == before.notes
  } else {
    promised: Gossip = if waiting == :first_question {
      :kind(:share)
    } else {
      :everything(:share(3, :down))
    }

    expect after.notes[0].gossip == promised and after.notes[1..] == before.notes[1..]
  }
}

test "a question that's left open doesn't cost the next year's Sharp eye" {
  (tab, other) = (open_tab("/"), open_tab("/"))
  ask_at_inn(tab)
  tab.click("Ask at the inn")
  name_the_vale(other)
  sell_through(other, ["Bramley", "Clove"])
  other.click("Play again with new tolls")
  tab.click("Tell me")
  expect text_of(other, ".season") == "Summer, year 2" and text_of(other, ".gossip") == ""
}

test "two windows with carts on the road at once both reach the ledger" {
  (first, second) = (open_tab("/"), open_tab("/"))
  go_through(first, ["Ashby"])
  go_through(second, ["Bramley"])
  first.click("Send a trial load")
  second.click("Send a trial load")
  wait(3s)
  for tab in [first, second] {
    expect tab.texts(css(".trial .village-name")).sorted() == ["Ashby", "Bramley"]
    expect tab.texts(css(".stops li")).sorted() == ["Ashby 60 − 20 = 40", "Bramley 60 − 10 = 50"]
  }
}

test "two windows pencil in the same toll, and neither undoes the other" {
  (first, second) = (open_tab("/"), open_tab("/"))
  pencil(first, "Ashby", "A heavy-load fee", [("Fee", "7")])
  second.type("Limit", "45")
  first.type("Fee", "8")
  for tab in [first, second] {
    expect (tab.value("Fee"), tab.value("Limit")) == ("8", "45")
    expect text_of(tab, ".sign") == "8 if above 45? | toll? | toll?"
  }
}

test "two windows lay their own plans, share the best so far, and send one harvest" {
  (tab, other) = (open_at_harvest(:vale), open_tab("/"))
  go_through(other, ["Ashby"])
  lay_two_carts(tab, 50, ["Bramley", "Clove"], ["Bramley", "Clove"])
  go_through(other, ["Clove"])
  expect text_of(other, ".news") == "Forecast: 44 of 72"
  for window in [tab, other] {
    expect text_of(window, ".so-far p") == "Best so far: 67 onions"
  }

  // The plan that's laid is the one that goes, even if there's a better one.
  sell(other)
  for window in [tab, other] {
    expect text_of(window, ".score") == "44 of 72 reached the market"
  }
}

test "a replay stops when another window starts the next year" {
  tab = open_tab("/")
  name_the_vale(tab)
  sell_through(tab, ["Bramley", "Clove"])
  other = open_tab("/")
  tab.click("Watch your plan")
  other.click("Play again with new tolls")
  wait(2s)
  expect tab.count(css(".wagon")) == 0 and tab.is_visible("0 of 3 named")
}
