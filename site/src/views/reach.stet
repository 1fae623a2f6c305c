// Brings the choices into view after the deck has been tapped or clicked. The browser's own
// scrolling could put one under the finger, where a second tap would choose it.
import browser

const fingertip = 24
const label_height = 48

// These are in pixels down the window.
data Layout {
  finger: Int,
  card_top: Int,
  choices_top: Int,
  choices_bottom: Int,
  window_bottom: Int,
}

fn distance_to_scroll(layout: Layout) -> Int {
  // The choices end up clear of the finger, either below it or above it.
  claim layout.choices_top - result >= layout.finger + fingertip
    or layout.choices_bottom - result <= layout.finger - fingertip

  Layout { finger, card_top, choices_top, choices_bottom, window_bottom } = layout
  out_of_view = max(choices_bottom - window_bottom, 0)
  to_stay_below = min(out_of_view, choices_top - finger - fingertip)
  to_pass_above = choices_bottom - finger + fingertip
  if choices_bottom - to_stay_below <= window_bottom { return to_stay_below }

  // Passing the finger shows them whole. If that would hide the card, their labels are enough.
  shows_labels = choices_top - to_stay_below + label_height <= window_bottom
  if card_top < to_pass_above and shows_labels { to_stay_below } else { to_pass_above }
}

fn pixels(length: F64) -> Int { length.round().to_int() else panic("a length is finite") }

pub fn focus_after_tap(choices: HTMLElement, finger: F64) {
  cards = choices.previous_element_sibling else panic("the choices come after the cards")
  box = choices.get_bounding_client_rect()
  distance = distance_to_scroll(Layout {
    finger: pixels(finger),
    card_top: pixels(cards.get_bounding_client_rect().top),
    choices_top: pixels(box.top),
    choices_bottom: pixels(box.bottom),
    window_bottom: pixels(window.inner_height),
  })

  choices.focus(prevent_scroll: true)
  window.scroll_by(top: distance, behavior: :instant)
}
