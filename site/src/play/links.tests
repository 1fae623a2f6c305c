// Challenge links in a browser that has a long history. views/link_dialog.tests has the usual
// cases.
import json
import random
import test_tabs { css, open_tab }
import ../helpers {
  already_seen, anns_deal, bos_plan, deal_of, finished_game, link_from, open_game, open_saved,
  saved_in,
}
import ../rules/rival { Deal }

with test_tabs

test "a reply is understood however many summers have been finished since" {
  set_time_limit(180s)
  tab = open_saved(finished_game(anns_deal, bos_plan))
  for seed in 0..30 {
    tab.store(:local, "game", json.encode(finished_game(deal_of(seed, seed), bos_plan)))
  }

  tab.reload()
  tab.visit(link_from("Zoë", "A".repeat(28)))
  expect tab.texts(css("dialog h2")) == ["You beat Zoë, 31 to 30"]
}

test "a link with the largest or the smallest seeds can be played and reloaded" {
  seed = each(Int.max_value(), Int.min_value(), -1)
  deal = deal_of(seed, seed)
  tab = open_tab(link_from("Bo", bos_plan, deal: deal))
  tab.click("Take it on")
  tab.press("t")
  tab.reload()
  expect saved_in(tab).deal() == deal and tab.is_visible("Umbrella up")
}

// Two tabs open links to three deals, answer, play, give up and reload, in any order. The test
// keeps its own list of the deals that have had a card turned.
test "no link starts a deal again once a card of it has been turned" {
  set_time_limit(300s)
  var rng = random.new(each(0..4)), turned = Set<Deal>()
  tabs = [open_game(), open_tab("/")]
  deals = List.filled_by(3, seed => deal_of(1, seed + 1))
  for _ in 0..60 {
    tab = tabs[rng.below(2)]
    was = saved_in(tab)
    if tab.count(css("dialog")) > 0 {
      buttons = tab.texts(css("dialog button"))
      eager = buttons.first_where(label => label is "Take it on" | "Give up")
      tab.click(
        if eager is some(label) and rng.chance(0.8) {
          label
        } else {
          buttons[rng.below(buttons.size)]
        }
      )
    } else {
      match rng.below(8) {
        0 => tab.reload()
        1 => tab.click("New summer")
        2 | 3 => tab.press(if was.moves.size % 2 == 0 { "t" } else { "u" })
        else => {
          deal = deals[rng.below(3)]
          tab.visit(link_from("Bo", bos_plan, deal: deal))
          expect tab.is_visible("Take it on") == (deal != was.deal() and not turned.has(deal))
          expect tab.is_visible(already_seen) == (deal != was.deal() and turned.has(deal))
        }
      }
    }

    now = saved_in(tab)
    if now.deal() == was.deal() {
      expect now.moves.size >= was.moves.size and now.friend == was.friend
    } else {
      expect not turned.has(now.deal())
    }

    if not now.moves.is_empty() { turned.add(now.deal()) }
  }
}
