// Makes a link to the player's summer, and answers the links that are opened.
import browser
import router
import storage
import ../rules/challenge { Challenge, tidy_name }
import ../rules/playthrough { Answer }
import ./filing
import ./playing
import ./saving
import ./starting_over { may_start_over }

live name_slot = storage.slot<Text>("name", "")
var origin = window.origin

pub live name = @name_slot.value

pub fn rename(name: Str) { @name_slot.set(name) }

// A link has the seeds in it, so there's none until the summer is over.
pub live link = saving.game.challenge_from(tidy_name(@name)).map(it => "{@origin}/#{it.code()}")

// The challenge in the latest link that was opened, and what the page has to say to it.
var opened: Challenge? = none
pub var answer = Answer.carry_on

pub fn close_answer() { @answer = :carry_on }

fn answer_to(challenge: Challenge) -> Answer {
  // To a tab that has fallen behind, the deal that's being played would seem to have been given up.
  at_first = saving.game.answer(challenge, filing.past_of(challenge.deal))
  if at_first is not :offer(_) { saving.catch_up() }
  saving.game.answer(challenge, filing.past_of(challenge.deal))
}

task open_link {
  restart on router.fragment()

  code = router.fragment()
  if code == "" { return }
  @opened = Challenge.read(code)
  @answer = if @opened is some(challenge) { answer_to(challenge) } else { :broken }
  router.replace("/")
}

// Another tab may have played this deal while either question was open, so its past is looked up
// again after each.
pub action take_on() {
  restart if running

  challenge = copy @opened else return
  close_answer()
  on_screen = copy saving.game
  if answer_to(challenge) is :offer(_) {
    if not await may_start_over() { return }
    past = filing.past_of(challenge.deal)
    playing.change(it => it.take_on(challenge, past, on_screen))
  }

  // If it has been played meanwhile, the page says so. A tab that was only behind just catches up.
  now = answer_to(challenge)
  if now is not :offer(_) { @answer = now }
}
