// Brings the choices into view after the deck has been tapped or clicked. The browser's own
// scrolling could put one under the finger, where a second tap would choose it.
import browser
import ../rules/summer { Summer }

// A second tap may land this many pixels from the first. It's half of the 48 that's usually allowed
// for a finger.
const fingertip = 24

// A choice's label, which is `.choice strong` in card_table.css, is about 44 pixels tall. This
// leaves a little to spare.
const label_height = 48

// These are in pixels down the window.
data Layout {
  finger: Int,
  card_top: Int,
  choices_top: Int,
  choices_bottom: Int,
  window_bottom: Int,
}

fn distance_to_scroll(layout: Layout) -> Int {
  // The choices end up clear of the finger, either below it or above it.
  claim layout.choices_top - result >= layout.finger + fingertip
    or layout.choices_bottom - result <= layout.finger - fingertip

  Layout { finger, card_top, choices_top, choices_bottom, window_bottom } = layout
  out_of_view = max(choices_bottom - window_bottom, 0)
  to_stay_below = min(out_of_view, choices_top - finger - fingertip)
  to_pass_above = choices_bottom - finger + fingertip
  if choices_bottom - to_stay_below <= window_bottom { return to_stay_below }

  // Passing the finger shows them whole. If that would hide the card, their labels are enough.
  shows_labels = choices_top - to_stay_below + label_height <= window_bottom
  if card_top < to_pass_above and shows_labels { to_stay_below } else { to_pass_above }
}

fn pixels(length: F64) -> Int { length.round().to_int() else panic("a length is finite") }

// The card table tells this of its cards, its choices and each press of the deck.
pub helper tap_tracker(summer: Summer) {
  var cards: HTMLElement? = none

  // How far down the window the deck was tapped or clicked, if that's how today's card was turned.
  var finger: F64? = none

  // After a key, the browser can focus the choices and scroll to them in its own way.
  pub live allows_autofocus = @finger is none

  task forget_finger {
    restart on summer

    if summer.stage is not :turned(_) { @finger = none }
  }

  pub fn note_cards(element: HTMLElement) { @cards = element }

  pub fn note_press(press: PointerEvent) {
    // A key that presses the button makes no clicks.
    @finger = if press.click_count > 0 { press.client_y } else { none }
  }

  pub fn focus_if_tapped(choices: HTMLElement) {
    tapped_at = @finger else return
    cards_box = @cards?.get_bounding_client_rect() else panic("the deck was drawn to be tapped")
    choices_box = choices.get_bounding_client_rect()
    distance = distance_to_scroll(Layout {
      finger: pixels(tapped_at),
      card_top: pixels(cards_box.top),
      choices_top: pixels(choices_box.top),
      choices_bottom: pixels(choices_box.bottom),
      window_bottom: pixels(window.inner_height),
    })

    choices.focus(prevent_scroll: true)
    window.scroll_by(top: distance, behavior: :instant)
  }
}
