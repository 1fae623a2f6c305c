// The game in progress. The views are given `summer` and the rival's name, and never the deck or
// its seed. The rival's summer comes only at the end.
import ../rules/playthrough { Move, Playthrough }
import ./filing
import ./saving

pub live summer = saving.game.replay().summer
pub live rival = saving.game.rival()
pub live contest = if @summer.stage is :over(_) { saving.game.contest() } else { none }

pub fn make(move: Move) {
  on_screen = copy saving.game
  change(it => it.add(move, on_screen))
}

// Every change is made here, to the newest game. It also stores whatever there was no room for
// before.
internal fn change(make_change: fn(edit Playthrough)) {
  saving.catch_up()
  var save = copy saving.save, game = copy saving.game
  make_change(edit game)
  save.go_on_to(game)
  if save.unfiled().is_empty() { saving.store(save) } else { filing.store_and_file(save) }
}
