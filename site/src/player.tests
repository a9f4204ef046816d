// The steps that the page tests share.
import test_tabs { BrowserTab, css, open_blank_tab, open_tab, wait }
import ./atlas { Region }
import ./country { Country }
import ./toll { Toll }

pub fn open_window(width: Int, height: Int, has_touch: Bool) -> BrowserTab {
  tab = open_blank_tab()
  if has_touch { tab.add_touch_screen() }
  tab.resize(width, height)
  tab.visit("/")
  tab
}

pub fn scroll_to_foot(tab: BrowserTab) { tab.scroll_by(css(".ledger h2"), 0.0, 5000.0) }

pub fn go_through(tab: BrowserTab, names: [Str]) {
  for name in names { tab.click("Go through {name}") }
}

pub fn text_of(tab: BrowserTab, selector: Str) -> Text { tab.texts(css(selector)).join(" | ") }

pub fn send(tab: BrowserTab, loads: [Int]) {
  for load in loads {
    tab.type("Onions to send", "{load}")
    tab.click("Send a trial load")
    wait(2s)
  }
}

// Each entry is the label of a field, and what to put in it.
pub fn pencil(tab: BrowserTab, village: Str, kind: Str, entries: [(Str, Str)]) {
  tab.click(css("[role=tab]", text: village))
  tab.click(kind)
  for (field, text) in entries { tab.type(field, text) }
}

pub fn name_toll(tab: BrowserTab, village: Str, kind: Str, entries: [(Str, Str)]) {
  pencil(tab, village, kind, entries)
  tab.click("Name this toll")
}

// Asks about the village at which the toll book is open, and agrees to hear the answer.
pub fn ask_at_inn(tab: BrowserTab) {
  for label in ["Ask at the inn", "Tell me"] { tab.click(label) }
}

pub fn name_the_vale(tab: BrowserTab) {
  name_toll(tab, "Ashby", "A share", [("Share", "a third")])
  name_toll(tab, "Bramley", "All above a limit", [("Limit", "50")])
  name_toll(tab, "Clove", "So many per batch", [("Batch", "12")])
}

pub fn pencil_toll(tab: BrowserTab, name: Str, toll: Toll) {
  match toll {
    :share(parts, rounding) =>
      pencil(tab, name, "A share", [("Share", "{parts}"), ("Rounding", rounding.name)])
    :per_batch(fee, batch, counting) => pencil(tab, name, "So many per batch", [
      ("Fee", "{fee}"),
      ("Batch", "{batch}"),
      ("Batches counted", counting.name),
    ])
    :above(limit) => pencil(tab, name, "All above a limit", [("Limit", "{limit}")])
    :flat(fee) => pencil(tab, name, "A flat fee", [("Fee", "{fee}")])
    :leftovers(sack) => pencil(tab, name, "The leftovers", [("Sack", "{sack}")])
    :heavy(fee, limit) =>
      pencil(tab, name, "A heavy-load fee", [("Fee", "{fee}"), ("Limit", "{limit}")])
  }
}

pub fn name_all(tab: BrowserTab, country: Country, tolls: [Toll]) {
  for village, toll in tolls {
    pencil_toll(tab, country.name(village), toll)
    tab.click("Name this toll")
  }
}

pub fn open_at_harvest(region: Region) -> BrowserTab {
  tab = open_tab("/")
  tab.click(region.country().title)
  name_all(tab, region.country(), region.first_year().tolls)
  tab
}

pub fn typed_loads(tab: BrowserTab) -> Text {
  "{tab.value("Onions in the first cart")} and {tab.value("Onions in the second cart")}"
}

pub fn set_first_load(tab: BrowserTab, load: Str) { tab.type("Onions in the first cart", load) }

pub fn lay_two_carts(tab: BrowserTab, first_load: Int, first: [Str], second: [Str]) {
  tab.click("Add a second cart")
  set_first_load(tab, "{first_load}")
  go_through(tab, second)
  tab.click("Lay the first cart’s route")
  go_through(tab, first)
}

pub fn sell(tab: BrowserTab) {
  tab.click("Send the harvest")
  wait(2s)
  tab.click("Skip to the market")
}

pub fn sell_through(tab: BrowserTab, names: [Str]) {
  go_through(tab, names)
  sell(tab)
}

// The rosettes that the harvest has won, in a game that has won Thrift and Sharp eye.
pub fn harvest_rosettes(tab: BrowserTab) -> Text {
  tab.texts(css(".rosettes .won b"))[2..].join(" | ")
}
