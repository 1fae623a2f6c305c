import test_tabs { css, open_tab }
import ../helpers {
  accepted, anns_deal, bos_plan, close_deal, finished_game, friend_who_chose, open_game, open_saved,
  take_on, vergers_plan,
}
import ../rules/playthrough { Playthrough }

with test_tabs

test "a summer is played against the Verger, and the result waits for the last night" {
  expect open_tab("/", browser: "new").is_visible("Playing against the Verger")
  tab = open_game(choices: accepted(28), deal: close_deal)
  expect tab.is_visible("Playing against the Verger") and tab.count(css(".result")) == 0
  tab.click("Face the last night")
  expect tab.texts(css(".result")) == ["You beat the Verger, 35 to 34"]
}

test "the Verger can win or tie" {
  (game, line) = each(
    (finished_game(anns_deal, bos_plan), "The Verger beat you, 51 to 31"),
    (finished_game(close_deal, "AUAUUAUUUAUAAUUUAAUUAUUAUAAA"), "You and the Verger tied on 34"),
  )
  expect open_saved(game).texts(css(".result")) == [line]
}

test "a friend is named as they typed it, and one with no name is a friend" {
  (name, mine, theirs, line) = each(
    ("bo", bos_plan, vergers_plan, "bo beat you, 51 to 31"),
    ("Bo", bos_plan, bos_plan, "You and Bo tied on 31"),
    ("", bos_plan, vergers_plan, "A friend beat you, 51 to 31"),
    ("", vergers_plan, bos_plan, "You beat a friend, 51 to 31"),
  )
  game = Playthrough { ..finished_game(anns_deal, mine), friend: friend_who_chose(name, theirs) }
  expect open_saved(game).texts(css(".result")) == [line]
}

// The second name is nothing but U+2069 and U+202E.
test "a name with a comma, or with nothing to show, is the same at the ending and in the book" {
  set_time_limit(180s)
  (link, name, against) = each(
    ("/#5800a74ef59c43ebd738df862dd47b0548769d890c40d63f2d8876fc0a1989", "Lee, 9", "Lee, 9, 31"),
    (
      "/#5800a74ef59c43ebd738df862dd47b0548769d890cee32f3e328e1658e58f2",
      "A friend",
      "a friend, 31",
    ),
  )

  tab = take_on(link, 28)
  tab.click("Face the last night")
  expect tab.texts(css(".result")) == ["{name} beat you, 31 to 30"]
  tab.click("Compare summers")
  expect tab.texts(css("thead th")).last() == name
  for step in ["Back to the village", "Record book"] { tab.click(step) }
  expect tab.texts(css("tbody tr > :last-child")) == [against]
  expect "{tab.texts(css("tbody bdi")).join("")}, 31" == against
}
