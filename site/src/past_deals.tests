import test_tabs { BrowserTab }
import ./helpers {
  accepted, all_accepted, anns_deal, anns_deal_key, bos_plan, finished_game, open_game, open_saved,
  planned,
}

with test_tabs

fn noted(tab: BrowserTab, key: Str = "deal/1/1") -> Past? {
  json.decode<Past>(try tab.stored(:local, key))
}

test "a deal is noted at its first card, and not before" {
  tab = open_game()
  expect noted(tab) is none
  tab.press("t")
  expect noted(tab) == Past.seen
}

test "a deal's choices are noted on its last night, and stay after the next summer begins" {
  tab = open_game(choices: accepted(28))
  expect noted(tab) == Past.seen
  for step in ["Face the last night", "Another summer", "Turn a card"] {
    tab.click(step)
    expect noted(tab) == all_accepted
  }
}

test "a summer that was finished before there were rivals is noted when it's opened" {
  tab = open_saved(finished_game(anns_deal, bos_plan))
  expect noted(tab, key: anns_deal_key) == Past.finished(planned(bos_plan))
}

test "whenever storage is full, a deal is noted by the time that the game is saved" {
  set_time_limit(120s)
  tab = open_game(choices: accepted(28))
  unfinished = tab.stored(:local, "game")
  for step in ["Face the last night", "Another summer", "Turn a card"] {
    tab.set_storage_full(each(false, true))
    tab.click(step)
    expect noted(tab)
      == if tab.stored(:local, "game") == unfinished { Past.seen } else { all_accepted }
  }
}
