// Filing a summer where an earlier version has written the book. full_storage.tests has the summers
// that wait for room.
import json
import test_tabs { BrowserTab, open_blank_tab }
import ../helpers {
  all_accepted, ann, anns_deal, anns_deal_key, anns_plan, finished_game, game_against_ann,
  open_saved, stored_lines, usual_line,
}
import ../record_book { PastSummer, RecordBook }
import ../rules/past { Past }
import ../rules/playthrough { Playthrough }

with test_tabs

// Ann's summer, as far as its line was written before there were rivals.
const old_line =
  `{"number":1,"hearts":30,"failed_crops":1,"storm":"The Downpour of 26 July","storm_units":4`

const early_line = PastSummer { ..usual_line, id: none }

fn open_with_old_book(game: Playthrough, line_end: Str, past: Past?) -> BrowserTab {
  tab = open_blank_tab()
  tab.store(:local, "game", json.encode(game))
  tab.store(:local, "records", `{"summers":[` + old_line + line_end + "]}")
  tab.store(:local, anns_deal_key, past.map(it => json.encode(it)))
  tab.visit("/")
  tab
}

test "a summer that an earlier version finished and recorded isn't added again" {
  set_time_limit(120s)
  finished = Playthrough { ..finished_game(anns_deal, anns_plan), friend: ann }
  (line_end, past) = each((`,"against":"Ann, 30"}`, some(all_accepted)), ("}", none))
  tab = open_with_old_book(finished, line_end, past)
  book = tab.stored(:local, "records")
  tab.reload()
  for step in ["Another summer", "Turn a card"] { tab.click(step) }
  expect tab.stored(:local, "records") == book
}

test "nor is one that it recorded without saving the last moves" {
  tab = open_with_old_book(game_against_ann(28), `,"against":"Ann, 30"}`, all_accepted)
  tab.click("Face the last night")
  tab.reload()
  expect tab.is_visible("You and Ann tied on 30") and stored_lines(tab) == [early_line]
}

test "a summer is added though another has the same figures" {
  tab = open_with_old_book(game_against_ann(28), `,"against":"Ann, 30"}`, Past.seen)
  tab.click("Face the last night")
  expect stored_lines(tab) == [early_line, PastSummer { ..usual_line, number: 2 }]
}

test "a summer that's noted as finished is added unless an earlier version's line is just like it" {
  set_time_limit(120s)
  other = each(
    PastSummer { ..early_line, hearts: 31 },
    PastSummer { ..early_line, failed_crops: 2 },
    PastSummer { ..early_line, storm: "The Picnic Downpour" },
    PastSummer { ..early_line, storm_units: 5 },
    PastSummer { ..early_line, id: "another summer's" },
  )

  tab = open_saved(game_against_ann(28))
  tab.store(:local, "records", json.encode(RecordBook { summers: [other] }))
  tab.store(:local, anns_deal_key, json.encode(all_accepted))
  tab.press("t")
  expect stored_lines(tab) == [other, PastSummer { ..usual_line, number: 2 }]
}
