import test_tabs { css, open_tab }
import ../helpers {
  accepted, anns_deal, bos_plan, close_deal, finished_game, friend_who_chose, open_game, open_saved,
  vergers_plan,
}
import ../rules/saved_game { SavedGame }

with test_tabs

test "a summer is played against the Verger, and the result waits for the last night" {
  expect open_tab("/", browser: "new").is_visible("Playing against the Verger")
  tab = open_game(choices: accepted(28), deal: close_deal)
  expect tab.is_visible("Playing against the Verger") and tab.count(css(".result")) == 0
  tab.click("Face the last night")
  expect tab.texts(css(".result")) == ["You beat the Verger, 35 to 34"]
}

test "the Verger can win or tie" {
  (game, line) = each(
    (finished_game(anns_deal, bos_plan), "The Verger beat you, 51 to 31"),
    (finished_game(close_deal, "AUAUUAUUUAUAAUUUAAUUAUUAUAAA"), "You and the Verger tied on 34"),
  )
  expect open_saved(game).texts(css(".result")) == [line]
}

test "a friend is named as they typed it, and one with no name is a friend" {
  (name, mine, theirs, line) = each(
    ("bo", bos_plan, vergers_plan, "bo beat you, 51 to 31"),
    ("Bo", bos_plan, bos_plan, "You and Bo tied on 31"),
    ("", bos_plan, vergers_plan, "A friend beat you, 51 to 31"),
    ("", vergers_plan, bos_plan, "You beat a friend, 51 to 31"),
  )
  game = SavedGame { ..finished_game(anns_deal, mine), friend: friend_who_chose(name, theirs) }
  expect open_saved(game).texts(css(".result")) == [line]
}
