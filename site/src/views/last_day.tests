// What the buttons say on 28 July, when nothing is left to chance.
import test_tabs { BrowserTab, css }
import ../helpers { open_game, planned }
import ../rules/saved_game { Move }

with test_tabs

// Opens a game in which these choices have been made, and turns the next card.
fn open_at_card(almanac_seed: Int, shuffle_seed: Int, choices: [Move]) -> BrowserTab {
  tab = open_game(choices: choices, almanac_seed: almanac_seed, shuffle_seed: shuffle_seed)
  tab.click("Turn a card")
  tab
}

// The lines of the element that a screen reader is given as the button's description.
fn lines_on(tab: BrowserTab, button: Str) -> List<Text> {
  id = tab.attribute(button, "aria-describedby") else panic("the button has no description")
  tab.texts(css("#{id} > span"))
}

test "the umbrella doesn't seem to save sunflowers that the same rain drowns that night" {
  tab = open_at_card(326, 10113, planned("UAAUAUUAUUUAUUAAAUAUAAAUAUU"))
  expect lines_on(tab, "Umbrella up") == [
    "Gardens −1",
    "It falls tonight as 5",
    "The ducks run aground",
    "Rain tonight: 5 in all",
    "The sunflowers drown tonight",
  ]

  expect lines_on(tab, "Let it rain")
    == ["Gardens +4", "The ducks race home ♥♥", "The sunflowers drown", "No rain tonight"]

  (button, hearts) = each(("Let it rain", 31), ("Umbrella up", 29))
  tab.click(button)
  tab.click("Face the last night")
  expect tab.texts(css(".total")) == ["{hearts} of 56 hearts"]
}
