// The game in progress. The views are given `summer` and the rival's name, and never the deck or
// its seed. The rival's summer comes only at the end.
import browser
import router
import storage
import widgets/dialog
import ../rules/challenge { Challenge, tidy_name }
import ../rules/playthrough { Answer, Move, Playthrough }
import ./filing
import ./saving
import ./seeds { new_seed, shuffled }

live name_slot = storage.slot<Text>("name", "")
var origin = window.origin

pub live summer = saving.game.replay().summer
pub live rival = saving.game.rival()
pub live contest = if @summer.stage is :over(_) { saving.game.contest() } else { none }
pub live name = @name_slot.value

// A link has the seeds in it, so there's none until the summer is over.
pub live link = saving.game.challenge_from(tidy_name(@name)).map(it => "{@origin}/#{it.code()}")

pub fn rename(name: Str) { @name_slot.set(name) }

// This also saves whatever there was no room for before.
fn change(make_change: fn(edit Playthrough)) {
  saving.catch_up()
  var save = copy saving.save, game = copy saving.game
  make_change(edit game)
  save.go_on_to(game)
  if save.unfiled().is_empty() { saving.store(save) } else { filing.store_and_file(save) }
}

pub fn make(move: Move) {
  on_screen = copy saving.game
  change(it => it.add(move, on_screen))
}

pub fn start_new_summer() { await deal(new_seed()) }

pub fn retry_calendar() { await deal(saving.game.almanac_seed) }

fn deal(almanac_seed: Int) {
  // Another tab may play on while the question is open, so this is taken before it's asked.
  on_screen = copy saving.game
  if not await may_start_over() { return }
  next = shuffled(almanac_seed)
  change(it => it.start_over(next, on_screen))
}

fn may_start_over() -> Bool {
  is_under_way = @summer.card_showing() is not none and @summer.stage is not :over(_)
  if not is_under_way { return true }
  await dialog.confirm("Give up on this summer?", accept: "Give up", decline: "Keep playing")
}

// The challenge in the latest link that was opened, and what the page has to say to it.
var opened: Challenge? = none
pub var answer = Answer.carry_on

pub fn close_answer() { @answer = :carry_on }

fn answer_to(challenge: Challenge) -> Answer {
  // To a tab that has fallen behind, the deal that's being played would seem to have been given up.
  if saving.game.answer(challenge, filing.past_of(challenge.deal)) is not :offer(_) {
    saving.catch_up()
  }

  saving.game.answer(challenge, filing.past_of(challenge.deal))
}

task open_link {
  restart on router.fragment()

  code = router.fragment()
  if code == "" { return }
  @opened = Challenge.read(code)
  @answer = if @opened is some(challenge) { answer_to(challenge) } else { :broken }
  router.replace("/")
}

// Another tab may have played this deal while either question was open, so its past is looked up
// again after each.
pub action take_on() {
  restart if running

  challenge = copy @opened else return
  close_answer()
  on_screen = copy saving.game
  if answer_to(challenge) is :offer(_) {
    if not await may_start_over() { return }
    past = filing.past_of(challenge.deal)
    change(it => it.take_on(challenge, past, on_screen))
  }

  // If it has been played meanwhile, the page says so. A tab that was only behind just catches up.
  now = answer_to(challenge)
  if now is not :offer(_) { @answer = now }
}
