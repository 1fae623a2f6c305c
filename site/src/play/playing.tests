import json
import test_tabs { css }
import ../helpers { accepted, game_on, open_game, usual_deal }
import ../rules/playthrough { Move, Playthrough }

with test_tabs

test "a reload can't be used to take back a card or a choice" {
  tab = open_game()
  for step in ["Turn a card", "Umbrella up", "Turn a card"] {
    tab.click(step)
    before = tab.texts(css("main"))
    tab.reload()
    expect tab.texts(css("main")) == before
  }
}

// These try each move with a card face down and face up. From day 27, they run on past the end.
const presses: List<Move> = [
  :accept, :umbrella, :turn, :turn, :umbrella, :turn, :accept, :turn, :accept, :umbrella, :turn,
]

// The proofs stop at `Playthrough.add`. This follows each move there from its key or its button.
test "just the moves in turn are saved, each as it was made" {
  set_time_limit(120s)
  earlier = accepted(each(0, 26))
  by_key = each(true, false)
  tab = open_game(choices: earlier)
  var kept = game_on(usual_deal, earlier).moves
  for move in presses {
    is_in_turn = kept.size <= 2 * 28 and (move == :turn) == (kept.size % 2 == 0)
    (key, button) = match move {
      :turn => ("t", ".deck")
      :accept => ("a", ".choice-accept")
      :umbrella => ("u", ".choice-umbrella")
    }

    if by_key or not is_in_turn { tab.press(key) } else { tab.click(css(button)) }
    if is_in_turn { kept.push(move) }
    expect tab.stored(:local, "game")
      == json.encode(Playthrough { ..game_on(usual_deal), moves: kept })
    expect tab.count(css(".calendar .past")) == kept.size / 2
    expect tab.count(css(".sheltered")) == kept.count(it => it == :umbrella)
  }
}
