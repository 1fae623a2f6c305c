// Challenge links in a browser that has several tabs, a long history, or trouble with its storage.
import json
import random
import test_tabs { css, open_tab }
import ./helpers {
  accepted, already_seen, anns_deal, anns_deal_key, anns_link, bos_plan, deal_of, finished_game,
  game_against_ann, link_from, newer_game, open_game, open_saved, saved_in,
}
import ./rules/rival { Deal }
import ./rules/saved_game { SavedGame }

with test_tabs

test "tabs share the rival" {
  first = open_game()
  open_tab(anns_link).click("Take it on")
  expect first.is_visible("Playing against Ann")
}

test "in a tab that has fallen behind, taking a challenge on only brings it up to date" {
  days = each(0, 3)
  tab = open_game(choices: accepted(days))
  tab.visit(anns_link)
  tab.store(:local, "game", json.encode(newer_game), is_heard: false)
  tab.click("Take it on")
  if days > 0 { tab.click("Give up") }
  expect saved_in(tab) == newer_game and tab.count(css("dialog")) == 0
  expect tab.count(css(".calendar .past")) == 1 and tab.is_visible("Playing against the Verger")
}

test "a tab that has fallen behind doesn't take the deal that's being played for one given up" {
  tab = open_game()
  begun = SavedGame { ..game_against_ann(0), moves: [:turn] }
  tab.store(:local, "game", json.encode(begun), is_heard: false)
  tab.store(:local, anns_deal_key, `"seen"`, is_heard: false)
  tab.visit(anns_link)
  expect tab.count(css("dialog")) == 0 and tab.is_visible("Playing against Ann")
}

test "an offer that was left open can't start a deal that another tab has played since" {
  waiting = open_game(choices: accepted(3))
  waiting.visit(anns_link)
  is_asked = each(false, true)
  if is_asked { waiting.click("Take it on") }

  other = open_tab(anns_link)
  for step in ["Take it on", "Give up", "Turn a card"] { other.click(step) }
  is_given_up = each(false, true)
  if is_given_up {
    for step in ["New summer", "Give up"] { other.click(step) }
  }

  before = saved_in(other)
  waiting.click(if is_asked { "Give up" } else { "Take it on" })
  expect saved_in(waiting) == before and waiting.is_visible(already_seen) == is_given_up
  expect not waiting.is_visible("Give up")
}

type Mishap = save_cleared | save_damaged | note_damaged

test "a deal that has been seen stays seen, whatever happens to the save" {
  mishap = Mishap.all[each(0..Mishap.all.size)]
  tab = open_tab(anns_link)
  tab.click("Take it on")
  tab.press("t")
  match mishap {
    :save_cleared => tab.store(:local, "game", none)
    :save_damaged => tab.store(:local, "game", "soggy")
    :note_damaged => {
      for step in ["New summer", "Give up"] { tab.click(step) }
      tab.store(:local, anns_deal_key, "soggy")
    }
  }

  tab.visit("/?loaded=afresh{anns_link[1..]}")
  expect tab.is_visible(already_seen)
}

test "a reply is understood however many summers have been finished since" {
  set_time_limit(180s)
  tab = open_saved(finished_game(anns_deal, bos_plan))
  for seed in 0..30 {
    tab.store(:local, "game", json.encode(finished_game(deal_of(seed, seed), bos_plan)))
  }

  tab.reload()
  tab.visit(link_from("Zoë", "A".repeat(28)))
  expect tab.texts(css("dialog h2")) == ["You beat Zoë, 31 to 30"]
}

test "a link with the largest or the smallest seeds can be played and reloaded" {
  seed = each(Int.max_value(), Int.min_value(), -1)
  deal = deal_of(seed, seed)
  tab = open_tab(link_from("Bo", bos_plan, deal: deal))
  tab.click("Take it on")
  tab.press("t")
  tab.reload()
  expect saved_in(tab).deal() == deal and tab.is_visible("Umbrella up")
}

// Two tabs open links to three deals, answer, play, give up and reload, in any order. The test
// keeps its own list of the deals that have had a card turned.
test "no link starts a deal again once a card of it has been turned" {
  set_time_limit(300s)
  var rng = random.new(each(0..4)), turned = Set<Deal>()
  tabs = [open_game(), open_tab("/")]
  deals = List.filled_by(3, seed => deal_of(1, seed + 1))
  for _ in 0..60 {
    tab = tabs[rng.below(2)]
    was = saved_in(tab)
    if tab.count(css("dialog")) > 0 {
      buttons = tab.texts(css("dialog button"))
      eager = buttons.first_where(label => label is "Take it on" | "Give up")
      tab.click(
        if eager is some(label) and rng.chance(0.8) {
          label
        } else {
          buttons[rng.below(buttons.size)]
        }
      )
    } else {
      match rng.below(8) {
        0 => tab.reload()
        1 => tab.click("New summer")
        2 | 3 => tab.press(if was.moves.size % 2 == 0 { "t" } else { "u" })
        else => {
          deal = deals[rng.below(3)]
          tab.visit(link_from("Bo", bos_plan, deal: deal))
          expect tab.is_visible("Take it on") == (deal != was.deal() and not turned.has(deal))
          expect tab.is_visible(already_seen) == (deal != was.deal() and turned.has(deal))
        }
      }
    }

    now = saved_in(tab)
    if now.deal() == was.deal() {
      expect now.moves.size >= was.moves.size and now.friend == was.friend
    } else {
      expect not turned.has(now.deal())
    }

    if not now.moves.is_empty() { turned.add(now.deal()) }
  }
}
