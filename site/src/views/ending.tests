import test_tabs { BrowserTab, css }
import ../helpers { accepted, open_game, refused }

with test_tabs

test "a whole summer without the umbrella adds up as it does by hand" {
  set_time_limit(120s)
  tab = open_game()
  for _ in 0..28 {
    tab.click("Turn a card")
    tab.click(css(".choice-accept"))
  }

  tab.click("Face the last night")
  expect tab.is_visible("The last night is clear. You left no rain in the deck.")
  expect tab.texts(css(".ending dd")) == ["9", "8", "4", "4"]
  expect tab.texts(css(".total")) == ["29 of 56 hearts"]
  expect tab.is_visible("The parish would like a word") and tab.is_visible("The Picnic Downpour")
  expect tab.is_visible("4 units fell on 27 July, and didn't drown a single crop.")
}

test "rain that's put off to the end falls on the last night" {
  // There are 12 units left after 19 July, and they're refused six times.
  tab = open_game(choices: accepted(19) + refused(9))
  tab.click("Face the last night")
  expect tab.is_visible("The umbrella is put away, and the deck gives up its last 18.")
  expect tab.is_visible("The Great Last Night Deluge")
  expect tab.is_visible("18 units fell on the last night, and drowned the carrots.")
  expect tab.texts(css(".ending dd")) == ["11", "6", "3", "5"]
  expect tab.texts(css(".ledger li")) == ["34 fallen", "0 in the deck"]
}

fn events_shown(tab: BrowserTab) -> List<Text> { tab.texts(css(".calendar .name")) }

test "playing again reshuffles the deck, and keeps the calendar only if that's asked for" {
  button = each("Another summer", "Same calendar, reshuffled")
  tab = open_game(choices: accepted(28))
  tab.click("Face the last night")
  before = events_shown(tab)
  expect tab.stored(:local, "game")?.contains(`"shuffle_seed":1,`) == true
  tab.click(button)
  expect tab.is_visible("Monday 1 July") and tab.is_focused("Turn a card")
  expect (events_shown(tab) == before) == (button != "Another summer")
  expect tab.stored(:local, "game")?.contains(`"shuffle_seed":1,`) == false
}
