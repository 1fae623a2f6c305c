// A tab that has moves which couldn't be saved, and what becomes of them when there's room again.
import test_tabs { BrowserTab, css, open_tab }
import ./helpers { easy_link, play_days, stored_lines }

with test_tabs

// Takes on Ann's link and accepts these many cards, and then some more while storage is full.
fn open_with_unsaved(saved_days: Int, unsaved_days: Int) -> BrowserTab {
  tab = open_tab(easy_link)
  tab.click("Take it on")
  play_days(tab, "A".repeat(saved_days))
  tab.set_storage_full(true)
  play_days(tab, "A".repeat(unsaved_days))
  if saved_days + unsaved_days == 28 { tab.click("Face the last night") }
  tab.set_storage_full(false)
  tab
}

// A tab may wait for its next move to catch up, and then that move does nothing else.
fn shows_by_next_move(tab: BrowserTab, text: Str) -> Bool {
  if not tab.is_visible(text) { tab.press("t") }
  tab.is_visible(text)
}

fn rivals_shown(tab: BrowserTab) -> List<Text> {
  tab.click("Record book")
  rivals = tab.texts(css("tbody tr > :last-child"))
  tab.click("Back to the village")
  rivals
}

test "a tab drops its unsaved moves when another moves, and then saves as usual" {
  set_time_limit(180s)
  first = open_with_unsaved(2, 10)
  second = open_tab("/")
  expect second.is_visible("Tuesday 2 July")
  second.click("Turn a card")
  second.close()
  expect shows_by_next_move(first, "Wednesday 3 July")
  expect first.is_visible("Let it shine") and first.is_visible("25 cards left")
  play_days(first, "A".repeat(26))
  first.click("Face the last night")
  expect first.is_visible("You and Ann tied on 30")
  first.click("Another summer")
  play_days(first, "A".repeat(20))
  first.reload()
  expect first.is_visible("Saturday 20 July") and stored_lines(first) == [(1, 30, "Ann, 30")]
}

test "a summer that another tab has finished is the one that's shown and recorded" {
  set_time_limit(180s)
  first = open_with_unsaved(2, 10)
  second = open_tab("/")
  play_days(second, "U".repeat(26))
  second.click("Face the last night")
  expect shows_by_next_move(first, "You beat Ann, 31 to 30")
  expect rivals_shown(first) == ["Ann, 30"] and rivals_shown(second) == ["Ann, 30"]
  first.reload()
  expect stored_lines(first) == [(1, 31, "Ann, 30")]
}

test "unsaved moves are saved with the next one if another tab has only looked" {
  first = open_with_unsaved(2, 10)
  second = open_tab("/")
  expect first.is_visible("Friday 12 July") and second.is_visible("Tuesday 2 July")
  first.click("Turn a card")
  second.reload()
  expect first.is_visible("Saturday 13 July") and second.is_visible("Saturday 13 July")
}

test "a summer that two tabs finished has one line, and the next two have theirs" {
  set_time_limit(180s)
  first = open_with_unsaved(28, 0)
  open_tab("/").click("Face the last night")
  for _ in 0..2 {
    first.click("Another summer")
    play_days(first, "A".repeat(28))
    first.click("Face the last night")
  }

  first.reload()
  lines = stored_lines(first)
  expect lines.map(line => line.0) == [1, 2, 3] and lines[0] == (1, 30, "Ann, 30")
}
