import test_tabs { css }
import ../helpers {
  accepted, ann, anns_deal, bos_plan, finished_game, friend_who_chose, open_game, open_saved,
}
import ../rules/challenge { Challenge }
import ../rules/playthrough { Playthrough }

with test_tabs

test "there's no link to be had before the last night" {
  tab = open_game(choices: accepted(28))
  expect not tab.is_visible("Challenge a friend")
  tab.click("Face the last night")
  expect tab.is_visible("Challenge a friend")
}

test "the link that's shown and copied has my deal, choices and name, and not my rival's" {
  tab = open_saved(Playthrough { ..finished_game(anns_deal, bos_plan), friend: ann })
  tab.click("Challenge a friend")
  tab.type("Your name", " Bo ")
  tab.click("Copy link")
  expect tab.copied() == tab.value("Link") and tab.is_visible("Copied.")

  link = tab.value("Link")
  (site, code) = link.cut('#')
  expect site.starts_with("http") and site.ends_with("/")
  expect Challenge.read(code else "")
    == Challenge { deal: anns_deal, friend: friend_who_chose("Bo", bos_plan) }

  // What's on the clipboard is no longer the link that's shown.
  tab.type("Your name", "Bob")
  expect not tab.is_visible("Copied.")
}

test "a name is asked for by keyboard, and remembered" {
  tab = open_saved(finished_game(anns_deal, bos_plan))
  tab.press_in("Challenge a friend", "enter")
  expect tab.is_focused("Your name") and tab.value("Your name") == ""
  tab.type("Your name", " Tabitha Augusta Tuttle")
  tab.press("enter")
  link = tab.value("Link")
  expect tab.copied() == link
  tab.press("escape")
  expect tab.count(css("dialog")) == 0 and tab.is_focused("Challenge a friend")

  tab.reload()
  tab.click("Challenge a friend")
  expect tab.value("Your name") == "Tabitha Augusta Tutt" and tab.value("Link") == link
}
