// Throws the game out for a fresh shuffle, after asking if it's under way.
import widgets/dialog
import ./playing
import ./saving
import ./seeds { new_seed, shuffled }

pub fn start_new_summer() { await start_over(new_seed()) }

pub fn retry_calendar() { await start_over(saving.game.almanac_seed) }

fn start_over(almanac_seed: Int) {
  // Another tab may play on while the question is open, so this is taken before it's asked.
  on_screen = copy saving.game
  if not await may_start_over() { return }
  next = shuffled(almanac_seed)
  playing.change(it => it.start_over(next, on_screen))
}

internal fn may_start_over() -> Bool {
  summer = playing.summer
  is_under_way = summer.card_showing() is not none and summer.stage is not :over(_)
  if not is_under_way { return true }
  await dialog.confirm("Give up on this summer?", accept: "Give up", decline: "Keep playing")
}
