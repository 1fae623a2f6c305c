import test_tabs { BrowserTab, css }
import ../helpers {
  anns_deal, bos_plan, chip_in, close_deal, finished_game, friend_who_chose, open_saved,
}
import ../rules/playthrough { Playthrough }

with test_tabs

fn compare(game: Playthrough) -> BrowserTab {
  tab = open_saved(game)
  tab.click("Compare summers")
  tab
}

// Columns and rows are counted from 1, so a day's row is its date.
fn cell(row: Int, column: Int) -> Text { "tbody tr:nth-child({row}) > :nth-child({column})" }

fn entry(tab: BrowserTab, row: Int, column: Int) -> List<Text> {
  tab.texts(css("{cell(row, column)} :is(.so-far, .lost)"))
}

fn cards(tab: BrowserTab, column: Int) -> Text {
  List.filled_by(28, day => chip_in(tab, cell(day + 1, column))).join(" ")
}

fn choices(tab: BrowserTab, column: Int) -> Text {
  words = tab.texts(css("tbody tr > :nth-child({column}) [class*=made-]"))
  words.join("").replace("Accepted", "A").replace("Umbrella", "U")
}

fn marked_days(tab: BrowserTab) -> List<Text> { tab.texts(css("tr:has(mark) .row-name")) }

test "each day has both cards, choices, hearts and losses, and then come the night and the storms" {
  set_time_limit(120s)
  tab = compare(finished_game(anns_deal, bos_plan))
  expect tab.texts(css("dialog h2")) == ["The Verger beat you, 51 to 31"]
  expect tab.texts(css("thead th")) == ["Day", "You", "The Verger"]
  expect tab.texts(css(".row-name"))
    == List.filled_by(28, day => "{day + 1} July") + ["Last night", "Storm"]
  expect choices(tab, 2) == bos_plan and choices(tab, 3) == "AAAAUUAAAUAAAAUAAUAUAAAUUAAA"
  expect cards(tab, 2) == "2 S S S 5 1 4 S H H 8 S 2 S 12 S 5 2 4 S 2 S S 1 4 3 H 4"
  expect cards(tab, 3) == "2 S S S 2 1 7 S H H 3 S 2 S 3 S 2 7 S 2 S 8 S 4 10 H 11 S"
  expect marked_days(tab) == ["1 July"]
  expect entry(tab, 10, 2) == ["7 hearts", "Lost the lettuces"]
    and entry(tab, 10, 3) == ["12 hearts"]
  expect entry(tab, 28, 2) == ["28 hearts", "Lost the sunflowers"]
    and entry(tab, 28, 3) == ["39 hearts"]
  expect tab.count(css("tbody tr > :nth-child(3) .lost")) == 0
  expect tab.texts(css("tbody tr:nth-child(29) .weather")) == ["No rain", "No rain"]
  expect entry(tab, 29, 2) == ["31 hearts"] and entry(tab, 29, 3) == ["51 hearts"]
  expect tab.texts(css("tbody tr:last-child b"))
    == ["Storm", "The Great Washday Tempest", "The Great Tempest of 27 July"]
}

test "just the first different choice is marked, and none if there was none" {
  set_time_limit(120s)
  tab = compare(finished_game(close_deal, "A".repeat(28)))
  expect marked_days(tab) == ["2 July"]
  expect marked_days(compare(finished_game(close_deal, "AUAUUAUUUAUAAUUUAAUUAUUAUAAA"))).is_empty()
}

test "the last night has its own rain and losses" {
  set_time_limit(120s)
  friend = friend_who_chose("Cy", "UAAUAUUAUUUAUUAAAUAUAAAUAUUU")
  tab = compare(Playthrough { ..finished_game(anns_deal, bos_plan), friend })
  expect marked_days(tab) == ["28 July"]
  expect entry(tab, 28, 3) == ["26 hearts"]
  expect tab.name_of(css("{cell(29, 3)} .card-chip")) == "Rain 5"
  expect entry(tab, 29, 3) == ["29 hearts", "Lost the sunflowers"]
}

test "the keyboard can reach the table, to scroll it" {
  tab = compare(finished_game(anns_deal, bos_plan))
  tab.press("tab")
  expect tab.is_focused(css("dialog :has(> table)"))
  tab.press("escape")
  expect tab.is_focused("Compare summers")
}

test "both summers fit side by side on a phone, even with the widest name" {
  set_time_limit(120s)
  friend = friend_who_chose("W".repeat(20), "U".repeat(28))
  tab = compare(Playthrough { ..finished_game(anns_deal, bos_plan), friend })
  tab.resize(390, 800)
  for part in ["html", "dialog", "dialog :has(> table)", "thead th:last-child"] {
    expect not tab.overflows_horizontally(css(part))
  }

  box = tab.bounding_box(css("dialog table"))
  expect box.x >= 0.0 and box.x + box.width <= 390.0
}
