import test_tabs { css, open_tab }
import ./helpers { open_game }

with test_tabs

test "a reload can't be used to take back a card or a choice" {
  tab = open_game()
  for step in ["Turn a card", "Umbrella up", "Turn a card"] {
    tab.click(step)
    before = tab.texts(css("main"))
    tab.reload()
    expect tab.texts(css("main")) == before
  }
}

test "two tabs play the same game" {
  first = open_game()
  second = open_tab("/")
  first.click("Turn a card")
  second.click("Umbrella up")
  expect first.texts(css(".score b")) == ["3"] and not first.is_visible("Umbrella up")
}

test "a damaged save gives a new summer" {
  tab = open_game()
  tab.store(:local, "game", "soggy")
  tab.reload()
  tab.click("Turn a card")
  expect tab.is_visible("Monday 1 July") and tab.is_visible("Umbrella up")
}

test "the game goes on when it can't be saved" {
  tab = open_game()
  tab.set_storage_full(true)
  tab.click("Turn a card")
  tab.click("Umbrella up")
  expect tab.texts(css(".score b")) == ["3"]
}
