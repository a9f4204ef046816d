import test_tabs { css, open_tab, wait }
import ./player {
  ask_at_inn, go_through, lay_two_carts, name_the_vale, name_toll, open_at_harvest, sell_through,
  send, text_of,
}

with test_tabs

test "thrift is won at par, and lost one trial later" {
  (trials, won) = each((21, "Thrift | Sharp eye | Best route"), (22, "Sharp eye | Best route"))
  tab = open_tab("/")
  tab.set_frame_rate(10)
  go_through(tab, ["Ashby"])
  send(tab, List.filled(trials, 30))
  expect text_of(tab, ".ledger header p") == "{trials} trial loads · par 21"
  name_the_vale(tab)
  sell_through(tab, ["Bramley", "Clove"])
  expect text_of(tab, ".rosettes .won b") == won
  expect text_of(tab, ".rosettes small")
    == "{trials} trials, par 21 | 0 wrong guesses | unbeaten | fell short"
}

test "a wrong guess and a poor route each cost a rosette" {
  tab = open_tab("/")
  name_toll(tab, "Clove", "A flat fee", [])
  name_the_vale(tab)
  sell_through(tab, ["Ashby", "Clove"])
  expect text_of(tab, ".rosettes .won b") == "Thrift"
  expect text_of(tab, ".rosettes small") == "0 trials, par 21 | 1 wrong guess | beaten | fell short"
  tab.click("On to Leek Fen")
  expect tab.is_visible("0 of 4 named")
}

test "the next year starts afresh, and the map keeps its rosettes" {
  tab = open_tab("/")
  ask_at_inn(tab)
  name_the_vale(tab)
  expect tab.count(css(".pips")) == 0
  sell_through(tab, ["Bramley", "Clove"])
  expect text_of(tab, ".rosettes .won b") == "Thrift | Best route"

  tab.click("Play again with new tolls")
  expect text_of(tab, ".season") == "Summer, year 2"
  expect text_of(tab, ".sign") == "toll? | toll? | toll?"
  expect tab.count(css(".flood, .leg")) == 0 and tab.count(css(".pips .won")) == 2
}

test "a map's tab keeps its rosettes back while the carts are on the road" {
  tab = open_at_harvest(:vale)
  lay_two_carts(tab, 50, ["Bramley", "Clove"], ["Ashby", "Clove"])
  for label in ["Send the harvest", "Watch your plan"] {
    tab.click(label)
    for _ in 0..2 {
      expect tab.is_visible("On the road") and tab.count(css(".pips")) == 0
      wait(7500ms)
    }

    expect tab.is_visible("Shallot Vale (2 of 4 rosettes)")
    expect text_of(tab, ".rosettes .won b") == "Thrift | Sharp eye"
  }
}
