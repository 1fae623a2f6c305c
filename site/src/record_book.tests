// A summer's way into the record book, when storage has room for only some of what's written.
import json
import test_tabs { BrowserTab, open_blank_tab }
import ./helpers { all_stored, easy_game }

with test_tabs

// Chromium keeps this many characters for a site, counting the keys.
const storage_size = 5 * 1024 * 1024

// Opens Ann's deal before its last night, with room to store this many more characters.
fn open_with_room(characters: Int) -> BrowserTab {
  tab = open_blank_tab()
  tab.store(:local, "game", json.encode(easy_game(28)))
  tab.store(:local, "deal/326/10113", `"seen"`)
  used = all_stored(tab).sum(((key, text)) => key.size + (text else "").size)
  tab.store(:local, "x", "x".repeat(storage_size - used - "x".size - characters))
  tab.visit("/")
  tab
}

fn free_storage(tab: BrowserTab) { tab.store(:local, "x", none) }

// Each stored line's number, hearts and rival.
fn stored_lines(tab: BrowserTab) -> List<(Int, Int, Text)> {
  book = json.decode<RecordBook>(tab.stored(:local, "records") else `{}`)
  book.summers.map(line => (line.number, line.hearts, line.against))
}

const one_line: List<(Int, Int, Text)> = [(1, 30, "Ann, 30")]

test "a summer reaches the book though there was room for its last move and no more" {
  set_time_limit(180s)
  tab = open_with_room(20)
  tab.click("Face the last night")
  expect tab.is_visible("Your changes couldn't be saved on this device.")
  free_storage(tab)
  tab.reload()
  if tab.is_visible("Face the last night") { tab.click("Face the last night") }
  expect stored_lines(tab) == one_line
  tab.reload()
  expect stored_lines(tab) == one_line
  for step in ["Another summer", "Turn a card"] { tab.click(step) }
  expect stored_lines(tab) == one_line
}
