// Where the choices end up after the deck has been tapped.
import json
import test_tabs { BoundingBox, BrowserTab, css, open_blank_tab, wait }
import ../helpers { easy_game, easy_link }

with test_tabs

fn open_phone(address: Str, width: Int, height: Int) -> BrowserTab {
  tab = open_blank_tab()
  tab.add_touch_screen()
  tab.resize(width, height)
  tab.visit(address)
  tab
}

// Taps a spot in the window, whatever is there.
fn tap_at(tab: BrowserTab, x: F64, y: F64) {
  tab.finger_down(css("html"), x, y - tab.bounding_box(css("html")).y)
  tab.finger_up()
}

// Scrolls until the element's top is this far down the window, or as near as the page allows.
fn scroll_to(tab: BrowserTab, selector: Str, y: F64) {
  tab.scroll_by(css(".card-table"), 0.0, tab.bounding_box(css(selector)).y - y)
}

test "tapping the deck's words again chooses nothing" {
  set_time_limit(120s)
  (width, height) = each((375, 553), (360, 560), (320, 454), (667, 331))
  tab = open_phone(easy_link, width, height)
  tab.tap("Take it on")

  // The page is at its top, unless that would hide the deck.
  scroll_to(tab, ".deck span", F64(height) - 30.0)
  words = tab.bounding_box(css(".deck span"))
  for pause in [600ms, 600ms, 3s] {
    wait(pause)
    tap_at(tab, words.x + words.width / 2.0, words.y + words.height / 2.0)
  }

  expect tab.count(css(".calendar .past")) == 0 and tab.name_of(css(".face")) == "Shower, +2 water"
  tab.tap("Umbrella up")
  expect tab.is_visible("Refused")
}
