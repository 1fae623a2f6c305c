// What the page does when something that it stored has been cleared or damaged.
import test_tabs { open_tab }
import ../helpers {
  accepted, already_seen, anns_deal_key, anns_link, empty_book, game_on, open_game, saved_in,
  shown_rows, stored_lines, take_on, usual_deal, usual_line, usual_row,
}
import ../rules/playthrough { Playthrough }

with test_tabs

test "a damaged save gives a new summer" {
  tab = open_game()
  tab.store(:local, "game", "soggy")
  tab.reload()
  tab.click("Turn a card")
  expect tab.is_visible("Monday 1 July") and tab.is_visible("Umbrella up")
}

test "a tab that's open keeps its game when the save is damaged, and mends it" {
  tab = open_game(choices: accepted(1))
  tab.store(:local, "game", "soggy")
  tab.click("Turn a card")
  expect saved_in(tab) == Playthrough { ..game_on(usual_deal), moves: [:turn, :accept, :turn] }
}

test "a first visit's deck isn't dealt again when the browser's storage is cleared" {
  tab = open_tab("/")
  for key in ["t", "a", "t"] { tab.press(key) }
  first = saved_in(tab)
  tab.store(:local, "game", none)
  tab.click("Turn a card")
  expect saved_in(tab).moves == [:turn] and saved_in(tab).shuffle_seed != first.shuffle_seed
}

type Ending = given_up | cleared | cleared_unheard | damaged

test "no shuffle is played twice, however the summers before it ended" {
  set_time_limit(120s)
  tab = open_tab("/")
  tab.press("t")
  var shuffles = Set.of([saved_in(tab).shuffle_seed])
  for _ in 0..2 {
    match Ending.all[each(0..Ending.all.size)] {
      :given_up => for step in ["New summer", "Give up"] { tab.click(step) }
      :cleared => tab.store(:local, "game", none)
      :cleared_unheard => tab.store(:local, "game", none, is_heard: false)
      :damaged => {
        tab.store(:local, "game", "soggy")
        tab.reload()
      }
    }

    // A tab that hasn't heard uses its first press to catch up.
    for key in ["t", "t"] { tab.press(key) }
    game = saved_in(tab)
    expect game.moves == [:turn] and not shuffles.has(game.shuffle_seed)
    shuffles.add(game.shuffle_seed)
  }
}

type Mishap = save_cleared | save_damaged | note_damaged

test "a deal that has been seen stays seen, whatever happens to the save" {
  mishap = Mishap.all[each(0..Mishap.all.size)]
  tab = open_tab(anns_link)
  tab.click("Take it on")
  tab.press("t")
  match mishap {
    :save_cleared => tab.store(:local, "game", none)
    :save_damaged => tab.store(:local, "game", "soggy")
    :note_damaged => {
      for step in ["New summer", "Give up"] { tab.click(step) }
      tab.store(:local, anns_deal_key, "soggy")
    }
  }

  tab.visit("/?loaded=afresh{anns_link[1..]}")
  expect tab.is_visible(already_seen)
}

test "a damaged record book shows as empty, and the next summer is its first" {
  set_time_limit(120s)
  tab = take_on(anns_link, 28)
  tab.store(:local, "records", "soggy")
  tab.reload()
  tab.click("Record book")
  expect tab.is_visible(empty_book)
  for step in ["Back to the village", "Face the last night"] { tab.click(step) }
  tab.reload()
  expect shown_rows(tab) == [usual_row] and stored_lines(tab) == [usual_line]
}
