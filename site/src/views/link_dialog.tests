// Challenge links, from one browser to another.
import test_tabs { BrowserTab, css, open_tab }
import ../helpers {
  accepted, all_stored, already_seen, anns_deal, anns_link, bos_link, bos_plan, chip_in,
  finished_game, link_from, open_game, open_saved, play_days, stored_lines, vergers_plan,
}

with test_tabs

fn make_link(tab: BrowserTab, name: Str) -> Text {
  tab.click("Challenge a friend")
  tab.type("Your name", name)
  link = tab.value("Link")
  tab.click("Back to the village")
  "/#{link.cut('#').1 else panic("the link has no code")}"
}

test "declining either question changes nothing, and a reload asks nothing" {
  tab = open_game(choices: accepted(3))
  before = all_stored(tab)
  tab.visit(anns_link)
  expect tab.is_visible("Ann challenges you to their summer")
  for step in each(["Not now"].list(), ["Take it on", "Keep playing"].list()) { tab.click(step) }
  expect tab.count(css("dialog")) == 0 and tab.address() == "/"
  tab.reload()
  expect tab.count(css("dialog")) == 0 and all_stored(tab) == before
  expect tab.is_visible("Wednesday 3 July") and tab.is_visible("Playing against the Verger")
}

test "a challenge goes to a second browser, is played there, and comes back as a reply" {
  set_time_limit(180s)
  bo = open_saved(finished_game(anns_deal, bos_plan), browser: "bo")
  link = make_link(bo, " Bo ")
  expect link == bos_link
  bo.click("Another summer")
  play_days(bo, "AAAAA")

  zoe = open_game(choices: accepted(3))
  zoe.visit(link)
  expect zoe.is_visible("Bo challenges you to their summer")
  for step in ["Take it on", "Give up"] { zoe.click(step) }
  expect zoe.is_visible("Monday 1 July") and zoe.is_visible("Playing against Bo")
  expect not zoe.screen().contains("31")
  play_days(zoe, "A".repeat(10))
  zoe.visit(link)
  expect zoe.count(css("dialog")) == 0 and zoe.address() == "/"
  zoe.reload()
  expect zoe.is_visible("Wednesday 10 July") and zoe.is_visible("Playing against Bo")
  play_days(zoe, "A".repeat(18))
  zoe.click("Face the last night")
  expect List.filled_by(28, day => chip_in(zoe, ".day-{day + 1}")).join(" ")
    == "2 S S S 2 1 1 1 S H H 3 S 2 S 3 S 2 2 1 S 2 S S 1 4 1 H"
  expect zoe.is_visible("Bo beat you, 31 to 30")
  expect stored_lines(zoe).map(line => line.against) == ["Bo, 31"]
  reply = make_link(zoe, "<b>Zoë</b> & co")
  zoe.click("Same calendar, reshuffled")
  expect zoe.is_visible("Playing against the Verger")

  before = all_stored(bo)
  bo.visit(reply)
  expect bo.texts(css("dialog h2")) == ["You beat <b>Zoë</b> & co, 31 to 30"]
  expect bo.texts(css("tr:has(mark) .row-name")) == ["1 July"] and bo.address() == "/"
  bo.click("Back to the village")
  expect bo.is_visible("Friday 5 July") and bo.is_visible("Playing against the Verger")
  expect all_stored(bo) == before
}

test "a reply is compared with the summer whose ending is still showing" {
  tab = open_saved(finished_game(anns_deal, bos_plan))
  tab.visit(link_from("Zoë", "A".repeat(28)))
  expect tab.texts(css("dialog h2")) == ["You beat Zoë, 31 to 30"]
  tab.press("escape")
  expect tab.is_visible("The Verger beat you, 51 to 31") and tab.count(css("dialog")) == 0
}

test "a deal that was given up is offered again only if no card was turned" {
  is_turned = each(true, false)
  tab = open_tab(anns_link)
  tab.click("Take it on")
  if is_turned { tab.press("t") }
  tab.click("New summer")
  if is_turned { tab.click("Give up") }
  expect tab.is_visible("Playing against the Verger")

  before = all_stored(tab)
  tab.visit(each(anns_link, link_from("<b>Zoë</b> & co", "A".repeat(28))))
  expect tab.is_visible(already_seen) == is_turned and tab.is_visible("Take it on") != is_turned
  expect all_stored(tab) == before and tab.address() == "/"
}

test "the deal that's being played keeps its rival, even before its first card" {
  tab = open_tab(anns_link)
  tab.click("Take it on")
  tab.visit(link_from("Zoë", "A".repeat(28)))
  expect tab.count(css("dialog")) == 0 and tab.is_visible("Playing against Ann")
}

test "a link that's cut short or garbled is broken, and changes nothing" {
  tab = open_game(choices: accepted(3))
  before = all_stored(tab)
  tab.visit(
    each(anns_link[..anns_link.size - 1], anns_link.replace("a74e", "a74f"), "/#5", "/#%e9%")
  )
  expect tab.is_visible("That challenge link is broken") and tab.address() == "/"
  tab.click("Back to the village")
  expect all_stored(tab) == before and tab.is_visible("Wednesday 3 July")
}

test "a link with a blank name is from a friend, and can be played by keyboard alone" {
  set_time_limit(120s)
  link = make_link(open_saved(finished_game(anns_deal, bos_plan), browser: "bo"), "  ")
  tab = open_tab(link)
  expect tab.is_visible("A friend challenges you to their summer") and tab.is_focused("Take it on")
  tab.press("enter")
  expect tab.is_visible("Playing against a friend") and tab.is_focused("Turn a card")
  play_days(tab, vergers_plan)
  tab.press("t")
  expect tab.is_visible("You beat a friend, 51 to 31")
  expect stored_lines(tab).map(line => line.against) == ["a friend, 31"]
}
