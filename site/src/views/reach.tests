// Where the choices end up after the deck has been tapped.
import json
import test_tabs { BoundingBox, BrowserTab, css, open_blank_tab, wait }
import ../helpers { anns_link, game_against_ann }

with test_tabs

fn open_phone(address: Str, width: Int, height: Int) -> BrowserTab {
  tab = open_blank_tab()
  tab.add_touch_screen()
  tab.resize(width, height)
  tab.visit(address)
  tab
}

// Taps a spot in the window, whatever is there.
fn tap_at(tab: BrowserTab, x: F64, y: F64) {
  tab.finger_down(css("html"), x, y - tab.bounding_box(css("html")).y)
  tab.finger_up()
}

// Scrolls until the element's top is this far down the window, or as near as the page allows.
fn scroll_to(tab: BrowserTab, selector: Str, y: F64) {
  tab.scroll_by(css(".card-table"), 0.0, tab.bounding_box(css(selector)).y - y)
}

test "tapping the deck's words again chooses nothing" {
  set_time_limit(120s)
  (width, height) = each((375, 553), (360, 560), (320, 454), (667, 331))
  tab = open_phone(anns_link, width, height)
  tab.tap("Take it on")

  // The page is at its top, unless that would hide the deck.
  scroll_to(tab, ".deck span", F64(height) - 30.0)
  words = tab.bounding_box(css(".deck span"))
  for pause in [600ms, 600ms, 3s] {
    wait(pause)
    tap_at(tab, words.x + words.width / 2.0, words.y + words.height / 2.0)
  }

  expect tab.count(css(".calendar .past")) == 0 and tab.name_of(css(".face")) == "Shower, +2 water"
  tab.tap("Umbrella up")
  expect tab.is_visible("Refused")
}

// The last day's choices are the tallest.
test "wherever the deck is tapped, both choices come into view, and neither near the finger" {
  set_time_limit(300s)
  (width, height) = each((375, 553), (360, 560), (320, 454), (667, 331), (1280, 450))
  game = json.encode(game_against_ann(each(0, 27)))
  tab = open_phone("/", width, height)
  for down_window in [0.05, 0.45, 0.65, 0.8, 0.98] {
    for down_deck in [0.03, 0.97] {
      tab.store(:local, "game", game)
      size = tab.bounding_box(css(".deck")).height
      scroll_to(tab, ".deck", down_window * F64(height) - down_deck * size)
      deck = tab.bounding_box(css(".deck"))
      (x, y) = (deck.x + deck.width / 2.0, deck.y + down_deck * deck.height)
      tap_at(tab, x, y)
      wait(600ms)
      fingertip = BoundingBox { x: x - 20.0, y: y - 20.0, width: 40.0, height: 40.0 }
      expect tab.bounding_boxes(css(".choice")).all(choice => not choice.overlaps(fingertip))
      for label in tab.bounding_boxes(css(".choice strong")) {
        expect label.y >= 0.0 and label.y + label.height <= F64(height)
      }

      expect tab.is_focused(css(".choices"))
    }
  }
}

test "a card that's turned by a key has its choices scrolled wholly into view, even after a tap" {
  tab = open_phone("/", 320, 454)
  for step in ["Turn a card", "Umbrella up"] { tab.tap(step) }
  scroll_to(tab, ".deck", 300.0)
  tab.press(each("t", "enter"))
  choices = tab.bounding_box(css(".choices"))
  expect tab.is_focused(css(".choices")) and choices.y >= 0.0 and choices.y + choices.height < 455.0
}

test "a choice's label fits the height that's allowed for it" {
  tab = open_phone(anns_link, each(320, 1280), 450)
  tab.tap("Take it on")
  tab.press("t")
  expect tab.bounding_boxes(css(".choice strong")).map(label => label.height <= F64(label_height))
    == [true, true]
}
