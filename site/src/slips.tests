// A guess and the harvest can't be taken back, so no slip of the hand may make either.
import test_tabs { BrowserTab, css, open_tab, wait }
import ./fixtures { saved_text }
import ./player {
  go_through, lay_two_carts, name_the_vale, open_at_harvest, open_window, pencil, scroll_to_foot,
  text_of,
}
import ./toll { Kind }
import ./wording

with test_tabs

// Tabs through the whole page, so that a field that's added later is tried too.
fn expect_enter_saves_nothing(tab: BrowserTab) {
  before = saved_text(tab)
  field_count = tab.count(css(`input:not([type="radio"]), input:checked, select`))
  var tried = Set<Text>()
  for _ in 0..40 {
    if tried.size == field_count { break }
    tab.press("tab")
    field = css(":is(input, select):focus")
    if tab.count(field) == 0 { continue }
    tried.add(tab.name_of(field))
    for key in ["enter", "shift+enter"] { tab.press(key) }
    expect saved_text(tab) == before
  }

  expect tried.size == field_count
}

test "Enter in a field never guesses a toll, of any kind" {
  set_time_limit(120s)
  tab = open_tab("/")
  pencil(tab, "Ashby", wording.kind_name(each(Kind.all)), [])
  expect_enter_saves_nothing(tab)
  tab.press_in("Name this toll", "space")
  expect tab.count(css(".refused")) == 1
}

test "Enter in a field never sends the harvest" {
  tab = open_at_harvest(:vale)
  lay_two_carts(tab, 50, ["Bramley", "Clove"], ["Ashby", "Clove"])
  expect_enter_saves_nothing(tab)
  tab.press_in("Send the harvest", "enter")
  expect tab.is_visible("On the road")
}

// Taps a point of the window, whatever is there by now.
fn tap_at(tab: BrowserTab, x: F64, y: F64) {
  tab.finger_down(css("html"), x, y - tab.bounding_box(css("html")).y)
  tab.finger_up()
  wait(2s)
}

// Gives the middle of the button, with the page scrolled as far down as keeps it in view.
fn lowest_spot(tab: BrowserTab, label: Str) -> (F64, F64) {
  scroll_to_foot(tab)
  tab.scroll_by(css(".ledger h2"), 0.0, min(tab.bounding_box(label).y, 0.0))
  box = tab.bounding_box(label)
  (box.x + box.width / 2.0, box.y + box.height / 2.0)
}

test "a second tap where Put that plan back was doesn't send the harvest" {
  tab = open_window(390, 844, true)
  name_the_vale(tab)
  go_through(tab, ["Bramley", "Clove"])
  tab.tap("Add a second cart")
  wait(5s)
  (x, y) = lowest_spot(tab, "Put that plan back")
  tap_at(tab, x, y)
  expect text_of(tab, ".cart-heading") == "One cart with 72 onions"
  expect text_of(tab, ".news") == "Forecast: 46 of 72"
  tap_at(tab, x, y)
  expect tab.is_visible("Harvest time")
  tab.tap("Send the harvest")
  expect tab.is_visible("On the road")
}

test "a second tap after removing or adding a cart doesn't send the harvest" {
  tab = open_window(390, 844, true)
  name_the_vale(tab)
  lay_two_carts(tab, 50, ["Bramley", "Clove"], ["Ashby", "Clove"])
  expect text_of(tab, ".news") == "Forecast: 46 + 14 = 60 of 72"
  label = each("Remove the second cart", "Add a second cart")
  if label == "Add a second cart" { tab.tap("Remove the second cart") }
  wait(5s)
  (x, y) = lowest_spot(tab, label)
  tap_at(tab, x, y)
  expect not tab.is_visible(label)
  tap_at(tab, x, y)
  expect tab.is_visible("Harvest time")
}

// The page only scrolls up and down. So if the buttons that change the plan are always to one side
// of Send, in every shape of plan, it can never come to where one of them was.
test "Send the harvest is never above or below a button that rearranges the carts" {
  set_time_limit(120s)
  tab = open_window(390, 844, each(true, false))
  name_the_vale(tab)
  widths = [320, 390, 568, 768, 981, 1100, 1280]
  var send_starts = Map<Int, F64>(), others_end = Map<Int, F64>()
  for label in [
    "Add a second cart", "Go through Bramley", "Remove the second cart", "Go through Ashby",
    "Go through Clove", "Add a second cart", "Go through Bramley", "Go through Clove",
  ] {
    tab.click(label)
    for width in widths {
      tab.resize(width, 844)
      send = tab.bounding_box("Send the harvest")
      send_starts[width] = min(send_starts.get(width) else send.x, send.x)
      for box in tab.bounding_boxes(css(":is(.sending, .so-far) button:not(.primary)")) {
        others_end[width] = max(others_end.get(width) else 0.0, box.x + box.width)
      }
    }
  }

  // The gap allows for a scroll bar that comes or goes as the page's length changes.
  expect text_of(tab, ".news") == "Forecast: 22 + 33 = 55 of 72"
  expect widths.filter(width => send_starts[width] - others_end[width] < 18.0) == []
}
