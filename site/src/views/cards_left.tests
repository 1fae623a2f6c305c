// The line under the deck.
import test_tabs { BrowserTab, css, open_tab }
import ../helpers {
  accepted, anns_deal, bos_plan, close_deal, deal_of, link_from, open_game, planned, vergers_plan,
}

with test_tabs

fn line(tab: BrowserTab) -> Text { tab.texts(css(".cards-left")).join(" and ") }

// Plays Ann's deal from its first morning to its ending.
fn accept_every_card(tab: BrowserTab) {
  expect line(tab) == "28 cards left"
  for date in 1..=28 {
    expected: Text = match date {
      27 => "1 card left"
      28 => "No cards left"
      else => "{28 - date} cards left"
    }

    tab.press("t")
    expect line(tab) == expected
    tab.press("a")
    expect line(tab) == expected
  }

  tab.click("Face the last night")
  expect tab.count(css(".cards-left")) == 0 and tab.texts(css(".score b")) == ["30"]
}

test "the deck goes down by one for each card that's turned, and the ending has no count" {
  set_time_limit(120s)
  accept_every_card(open_game(deal: anns_deal))
}

test "the count is the same against a friend, whatever they chose" {
  set_time_limit(120s)
  tab = open_tab(link_from("Cy", each(bos_plan, vergers_plan)))
  tab.click("Take it on")
  expect tab.is_visible("Playing against Cy")
  accept_every_card(tab)
}

test "a refused sun stays out, after a reload and in another tab too, until a new summer" {
  tab = open_game(choices: accepted(1), deal: anns_deal)
  tab.click("Turn a card")
  expect tab.is_visible("Let it shine") and line(tab) == "26 cards left"
  tab.click("Umbrella up")
  expect line(tab) == "26 cards left"
  tab.reload()
  other = open_tab("/")
  expect line(tab) == "26 cards left" and line(other) == "26 cards left"
  tab.click("New summer")
  tab.click("Give up")
  expect line(tab) == "28 cards left" and line(other) == "28 cards left"
}

test "rain that's refused on the last day goes back into the empty deck" {
  tab = open_game(choices: accepted(27), deal: close_deal)
  tab.click("Turn a card")
  expect tab.is_visible("It falls tonight as 4") and line(tab) == "No cards left"
  tab.click("Umbrella up")
  expect line(tab) == "1 card left"
  tab.click("Face the last night")
  expect tab.is_visible("The umbrella is put away, and the deck gives up its last 4.")
}

const thinning_plan = "UAUAAAUAAUUAAAAUUAAAAAAUAAAA"

fn open_thinning_deck(days: Int) -> BrowserTab {
  open_game(choices: planned(thinning_plan)[..days], deal: deal_of(5000, 155007))
}

fn face_up(tab: BrowserTab) -> Text? { tab.attribute(css(".flip .face"), "aria-label") }

test "rain that has merged is one card" {
  (date, card, expected) = each(
    (2, "Downpour, +4 water", "26 cards left"),
    (9, "Storm, +8 water", "18 cards left"),
    (23, "Sunshine, −2 water", "4 cards left"),
    (26, "Storm, +7 water", "No cards left"),
  )

  tab = open_thinning_deck(date - 1)
  tab.click("Turn a card")
  expect face_up(tab) == card and line(tab) == expected
}

test "the sunny days from an empty deck leave it empty" {
  tab = open_thinning_deck(26)
  for key in ["t", "a", "t", "a"] {
    expect line(tab) == "No cards left"
    tab.press(key)
    expect face_up(tab) == "Sunshine, −2 water"
  }

  expect line(tab) == "No cards left" and tab.is_visible("Face the last night")
}

// Each of these refuses a 2 on the first day, and then really has 28, 27 or 26 cards.
test "the line doesn't give away whether a refused shower has merged" {
  tab = open_game(choices: planned("U"), deal: deal_of(5000, each(0, 1, 15)))
  expect face_up(tab) == "Shower, +2 water" and line(tab) == "26 to 28 cards left"
}

test "a range narrows as cards are turned" {
  tab = open_thinning_deck(24)
  expect line(tab) == "2 to 4 cards left"
  tab.click("Turn a card")
  expect line(tab) == "1 to 2 cards left"
}

const old_save: Str = embed "../old_saves/under_way.json"

test "a summer that was saved before there was a count has one" {
  tab = open_game()
  tab.store(:local, "game", old_save)
  tab.reload()

  // Of 28 cards, 11 have been turned. Four showers went back, and took in four other cards.
  expect tab.is_visible("Thursday 11 July") and line(tab) == "17 cards left"
}

test "the line is plain text outside the deck's button, and is clear of it all on a phone" {
  set_time_limit(120s)
  tab = open_thinning_deck(each(0, 1, 7, 27))
  tab.resize(390, 800)
  expect tab.count(css("button .cards-left, [aria-hidden] .cards-left, [role=img] .cards-left"))
    == 0
  for below in [".report", ".choices"] {
    box = tab.bounding_box(css(".cards-left"))
    expect tab.is_visible(line(tab)) and not tab.overflows_horizontally(css(".cards-left"))
    expect box.x >= 0.0 and box.y + box.height <= tab.bounding_box(css(below)).y
    for above in [".deck", ".face-up"] {
      card = tab.bounding_box(css(above))
      expect card.y + card.height <= box.y
    }

    tab.press("t")
  }
}
