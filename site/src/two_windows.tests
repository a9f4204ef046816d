// One window leaves a move waiting while another plays on. Each move that waits belongs here.
import test_tabs { BrowserTab, css, open_tab, wait }
import ./fixtures { saved_game }
import ./game { Gossip }
import ./player { ask_at_inn, go_through, name_the_vale, name_toll, sell_through }

with test_tabs

// Each of these is about Ashby, in the vale's first year.
type Waiting = trial | first_question | second_question

type Meanwhile = nothing | same_question | other_question | naming | harvest | next_year

fn begin(tab: BrowserTab, waiting: Waiting) {
  if waiting == :second_question { ask_at_inn(tab) }
  go_through(tab, ["Ashby"])
  tab.click(if waiting == :trial { "Send a trial load" } else { "Ask at the inn" })

  // The cart stands still while its window is out of sight.
  tab.hide()
}

fn play_on(tab: BrowserTab, meanwhile: Meanwhile) {
  match meanwhile {
    :nothing => {}
    :same_question => ask_at_inn(tab)
    :other_question => {
      tab.click(css("[role=tab]", text: "Clove"))
      ask_at_inn(tab)
    }
    :naming => name_toll(tab, "Ashby", "A share", [("Share", "a third")])
    :harvest | :next_year => {
      name_the_vale(tab)
      sell_through(tab, ["Bramley", "Clove"])
      if meanwhile == :next_year { tab.click("Play again with new tolls") }
    }
  }
}

test "a move that waits does what the player agreed to, or else nothing" {
  set_time_limit(120s)
  (waiting, meanwhile) = (each(Waiting.all), each(Meanwhile.all))
  (tab, other) = (open_tab("/"), open_tab("/"))
  begin(tab, waiting)
  play_on(other, meanwhile)
  before = saved_game(other, :vale)
  expect before.trials.is_empty()

  tab.show()
  if waiting == :trial { wait(2s) } else { tab.click("Tell me") }
  after = saved_game(other, :vale)
  if meanwhile is :harvest | :next_year or (meanwhile == :naming and waiting != :trial) {
    expect after == before
  } else if waiting == :trial {
    expect after.trials.map(trial => trial.arrived) == [40] and after.notes == before.notes
  } else {
    promised: Gossip = if waiting == :first_question {
      :kind(:share)
    } else {
      :everything(:share(3, :down))
    }

    expect after.notes[0].gossip == promised and after.notes[1..] == before.notes[1..]
  }
}
