import test_tabs
import ../helpers {
  accepted, all_accepted, anns_deal, anns_deal_key, bos_plan, finished_game, noted_in, open_game,
  open_saved, planned,
}

with test_tabs

test "a deal is noted at its first card, and not before" {
  tab = open_game()
  expect noted_in(tab) is none
  tab.press("t")
  expect noted_in(tab) == Past.seen
}

test "a deal's choices are noted on its last night, and stay after the next summer begins" {
  tab = open_game(choices: accepted(28))
  expect noted_in(tab) == Past.seen
  for step in ["Face the last night", "Another summer", "Turn a card"] {
    tab.click(step)
    expect noted_in(tab) == all_accepted
  }
}

test "a summer that was finished before there were rivals is noted when it's opened" {
  tab = open_saved(finished_game(anns_deal, bos_plan))
  expect noted_in(tab, key: anns_deal_key) == Past.finished(planned(bos_plan))
}
