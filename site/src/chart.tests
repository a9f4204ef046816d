import test_tabs { css, open_tab }
import ./player { go_through, pencil, send, text_of }

with test_tabs

// A load is 3 units wide from x = 34, and the plot is 180 units high from y = 204.
test "the chart plots this route's trials alone, and the line of the pencilled toll" {
  tab = open_tab("/")
  expect text_of(tab, ".caption") == "Each load that you send this way adds a dot."
  go_through(tab, ["Ashby"])
  send(tab, [120])
  tab.click("Clear route")
  expect text_of(tab, ".chart header p") == "Ashby"

  go_through(tab, ["Bramley"])
  send(tab, [40, 60, 70])
  expect text_of(tab, ".chart .loss") == "0 | 5 | 10 | 15 | 20"
  expect tab.count(css(".chart circle")) == 3 and tab.count(css(".belief")) == 0

  pencil(tab, "Bramley", "A heavy-load fee", [("Fee", "10"), ("Limit", "50")])
  expect tab.attribute(css(".belief"), "d") == "M34 204H185.5V114H394"
  expect tab.count(css(`circle.fits[cx="154"][cy="204"]`)) == 1
  expect tab.count(css(`circle.fits[cx="214"][cy="114"]`)) == 1
  expect tab.count(css(`circle.misfits[cx="244"][cy="24"]`)) == 1
  expect text_of(tab, ".caption") == "Your line meets 2 of 3 dots."

  tab.type("Fee", "30")
  expect text_of(tab, ".chart .loss") == "0 | 8 | 16 | 24 | 32"
}

test "the same villages in the other order have a chart of their own" {
  tab = open_tab("/")
  go_through(tab, ["Ashby", "Bramley"])
  send(tab, [120])
  expect tab.attribute(css(".chart circle"), "data-tip") == "Sent 120, lost 70"
  tab.click("Clear route")
  go_through(tab, ["Bramley", "Ashby"])
  expect tab.count(css(".chart circle")) == 0
}
