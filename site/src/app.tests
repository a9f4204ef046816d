import test_tabs { css, open_tab }
import ./player { go_through, lay_two_carts, name_the_vale, open_at_harvest, sell, send, text_of }

with test_tabs

test "each tab draws its own map, with a bridge wherever a road meets the river" {
  tab = open_tab("/")
  expect (tab.count(css(".road")), tab.count(css(".marsh")), tab.count(css(".bridge"))) == (8, 2, 4)
  tab.click("Chive Downs")
  expect (tab.count(css(".road")), tab.count(css(".marsh")), tab.count(css(".bridge")))
    == (12, 1, 5)
}

test "clicks lay a route, which joins the market as soon as it can" {
  tab = open_tab("/")
  tab.click("Chive Downs")
  go_through(tab, ["Amble", "Chalk"])
  expect text_of(tab, ".route") == "Farm → Amble → Chalk → pick the next village"
  expect text_of(tab, ".beckoning") == "Barrow | Dewpond | Ewell"
  expect tab.count(css(".leg")) == 2
  go_through(tab, ["Ewell"])
  expect text_of(tab, ".route") == "Farm → Amble → Chalk → Ewell → Market"
  expect tab.count(css(".leg")) == 4
}

test "a second click takes a village off, and a click to the side branches from an earlier stop" {
  tab = open_tab("/")
  tab.click("Chive Downs")
  go_through(tab, ["Amble", "Chalk", "Dewpond", "Barrow"])
  expect text_of(tab, ".route") == "Farm → Amble → Chalk → Barrow → Market"
  go_through(tab, ["Chalk"])
  expect text_of(tab, ".route") == "Farm → Amble → pick the next village"
  tab.click("Clear route")
  expect tab.count(css(".leg")) == 0
}

test "a village that no road reaches says so" {
  tab = open_tab("/")
  go_through(tab, ["Clove"])
  expect text_of(tab, ".route") == "No road leads to Clove from your route so far."
}

test "a road that's driven backward is drawn from the right end" {
  tab = open_tab("/")
  go_through(tab, ["Bramley", "Ashby"])
  expect tab.count(css(`.leg[d^="M 360.0 440.0"][d$="310.0 150.0"]`)) == 1
}

test "each map keeps its own route" {
  tab = open_tab("/")
  go_through(tab, ["Ashby"])
  tab.click("Leek Fen")
  expect tab.count(css(".leg")) == 0
  tab.click("Shallot Vale")
  expect text_of(tab, ".route") == "Farm → Ashby → Market"
}

test "the rules open and close" {
  tab = open_tab("/")
  tab.click("Rules")
  expect tab.is_visible("Worth knowing") and tab.is_visible("Full market")
  expect tab.has_text(css("dialog ol"), "The ledger works out each trial stop by stop")
  tab.click("Back to the road")
  expect not tab.is_visible("Worth knowing")
}

test "random clicking breaks nothing, in summer or at harvest" {
  set_time_limit(120s)
  tab = open_tab("/")
  if each(false, true) { name_the_vale(tab) }
  tab.run_random_steps(120)
}

test "random clicking breaks nothing with two carts" {
  set_time_limit(120s)
  tab = open_at_harvest(:vale)
  lay_two_carts(tab, 50, ["Bramley"], ["Ashby", "Clove"])
  tab.run_random_steps(60)
}

test "the page fits a phone, with all five maps in sight" {
  tab = open_tab("/")
  tab.resize(360, 740)
  tab.click("Garlic Marches")
  go_through(tab, ["Arden", "Corve", "Bailey", "Eyton", "Garth", "Dore", "Frith"])
  send(tab, [120])
  expect not tab.overflows_horizontally(css("html"))
  expect not tab.overflows_horizontally(css(".maps"))
}

test "two carts on the longest routes fit a phone, and so does their verdict" {
  set_time_limit(120s)
  tab = open_at_harvest(:marches)
  tab.resize(360, 740)
  route: List<Str> = ["Arden", "Corve", "Bailey", "Eyton", "Garth", "Dore", "Frith"]
  lay_two_carts(tab, 119, route, route)
  expect not tab.overflows_horizontally(css("html"))
  sell(tab)
  expect not tab.overflows_horizontally(css("html"))
  expect not tab.overflows_horizontally(css(".rosettes"))
  expect not tab.overflows_horizontally(css(".maps"))
}
