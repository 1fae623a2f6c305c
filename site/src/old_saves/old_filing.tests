// A summer that was saved before the record book had room for it must reach the book in every later
// version. These files are what the page stored in January 2027, for Ann's challenge with every
// card accepted: the save while that summer waited, and then the save, the book and the deal's
// note.
//
// NEVER UPDATE THESE TEXTS TO SUIT A CHANGE. Players have ones like them.
import test_tabs { open_blank_tab }
import ../helpers { anns_deal_key, stored_lines, usual_line }

with test_tabs

const to_file: Str = embed "to_file.json"
const filed: Str = embed "filed.json"
const filed_book: Str = embed "filed_book.json"
const filed_deal: Str = embed "filed_deal.json"

test "never update this: a summer that's waiting is filed when the page opens, and only once" {
  tab = open_blank_tab()
  tab.store(:local, "game", to_file)
  tab.store(:local, anns_deal_key, `"seen"`)
  if each(false, true) { tab.store(:local, "records", filed_book) }
  tab.visit("/")
  expect tab.is_visible("You and Ann tied on 30") and stored_lines(tab) == [usual_line]
  expect tab.stored(:local, "game") == filed
  expect tab.stored(:local, "records") == filed_book
  expect tab.stored(:local, anns_deal_key) == filed_deal
}
