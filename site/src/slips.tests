// A guess and the harvest can't be taken back, so no slip of the hand may make either.
import test_tabs { BrowserTab, css, open_tab }
import ./player { lay_two_carts, open_at_harvest, pencil }
import ./toll { Kind }
import ./wording

with test_tabs

// Tabs through the whole page, so that a field that's added later is tried too.
fn expect_enter_saves_nothing(tab: BrowserTab) {
  before = tab.stored(:local, "onion-road")
  field_count = tab.count(css(`input:not([type="radio"]), input:checked, select`))
  var tried = Set<Text>()
  for _ in 0..40 {
    if tried.size == field_count { break }
    tab.press("tab")
    field = css(":is(input, select):focus")
    if tab.count(field) == 0 { continue }
    tried.add(tab.name_of(field))
    for key in ["enter", "shift+enter"] { tab.press(key) }
    expect tab.stored(:local, "onion-road") == before
  }

  expect tried.size == field_count
}

test "Enter in a field never guesses a toll, of any kind" {
  tab = open_tab("/")
  pencil(tab, "Ashby", wording.kind_name(each(Kind.all)), [])
  expect_enter_saves_nothing(tab)
  tab.press_in("Name this toll", "space")
  expect tab.count(css(".refused")) == 1
}

test "Enter in a field never sends the harvest" {
  tab = open_at_harvest(:vale)
  lay_two_carts(tab, 50, ["Bramley", "Clove"], ["Ashby", "Clove"])
  expect_enter_saves_nothing(tab)
  tab.press_in("Send the harvest", "enter")
  expect tab.is_visible("On the road")
}
