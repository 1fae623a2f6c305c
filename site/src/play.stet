// The game in progress. The views are given `summer` and the rival's name, and never the deck or
// its seed. The rival's summer comes only at the end.
import browser
import router
import storage
import widgets/dialog
import ./past_deals
import ./record_book { RecordBook }
import ./rules/challenge { Challenge, tidy_name }
import ./rules/saved_game { Answer, Move, SavedGame }

const seed_count = 1_000_000_000

// This is played whenever there's no save that can be read.
var spare_game = shuffled(new_seed())
live saved = storage.slot("game", @spare_game)
live record_book = storage.slot("records", RecordBook {})
live name_slot = storage.slot<Text>("name", "")
var origin = window.origin

pub live summer = @saved.value.replay().summer
pub live rival = @saved.value.rival()
pub live contest = if @summer.stage is :over(_) { @saved.value.contest() } else { none }
pub live past_summers = @record_book.value.summers
pub live name = @name_slot.value

// A link has the seeds in it, so there's none until the summer is over.
pub live link = @saved.value.challenge_from(tidy_name(@name)).map(it => "{@origin}/#{it.code()}")

pub fn rename(name: Str) { @name_slot.set(name) }

fn new_seed() -> Int { Random.below(seed_count) }

// The shuffle is always new, or a second try would know the order of the deck.
fn shuffled(almanac_seed: Int) -> SavedGame { SavedGame { almanac_seed, shuffle_seed: new_seed() } }

// Once the spare has been saved its cards can be seen, so it mustn't stand in again.
task renew_spare_game {
  run while @saved.found?.shuffle_seed == @spare_game.shuffle_seed

  @spare_game = shuffled(new_seed())
}

// If the book couldn't be saved, it's tried again each time that the game has been. Any sooner, and
// a reload could go back to before the last night, and record that summer twice.
task save_book_again {
  run while @record_book.has_failed and not @saved.has_failed
  restart on @saved.value

  @record_book.change(_ => {})
}

fn note_deal(game: SavedGame) { past_deals.note(game.deal(), game.past()) }

// This covers a save from before deals were noted, as well as each move.
task note_present_deal {
  restart on @saved.value

  note_deal(@saved.value)
}

pub fn make(move: Move) {
  seen = copy @saved.value
  is_kept = @saved.change(it => it.add(move, seen))
  if is_kept and @contest is some(finished) { @record_book.change(it => it.add(finished)) }
}

pub fn start_new_summer() { await deal(new_seed()) }

pub fn retry_calendar() { await deal(@saved.value.almanac_seed) }

fn deal(almanac_seed: Int) {
  // Another tab may play on while the question is open, so this is taken before it's asked.
  seen = copy @saved.value
  if not await may_start_over() { return }
  next = shuffled(almanac_seed)
  @saved.change(it => it.start_over(next, seen))
}

fn may_start_over() -> Bool {
  is_under_way = @summer.card_showing() is not none and @summer.stage is not :over(_)
  if not is_under_way { return true }
  await dialog.confirm("Give up on this summer?", accept: "Give up", decline: "Keep playing")
}

// The challenge in the latest link that was opened, and what the page has to say to it.
var opened: Challenge? = none
pub var answer = Answer.carry_on

pub fn close_answer() { @answer = :carry_on }

fn answer_to(challenge: Challenge) -> Answer {
  past = past_deals.past_of(challenge.deal)

  // To a tab that has fallen behind, the deal that's being played would seem to have been given up.
  if @saved.value.answer(challenge, past) is not :offer(_) { @saved.read_again() }
  @saved.value.answer(challenge, past)
}

task open_link {
  restart on router.fragment()

  code = router.fragment()
  if code == "" { return }
  @opened = Challenge.read(code)
  @answer = if @opened is some(challenge) { answer_to(challenge) } else { :broken }
  router.replace("/")
}

// Another tab may have played this deal while either question was open, so its past is looked up
// again after each.
pub action take_on() {
  restart if running

  challenge = copy @opened else return
  close_answer()
  seen = copy @saved.value
  if answer_to(challenge) is :offer(_) {
    if not await may_start_over() { return }
    past = past_deals.past_of(challenge.deal)
    @saved.change(it => it.take_on(challenge, past, seen))
  }

  // If it has been played meanwhile, the page says so. A tab that was only behind just catches up.
  now = answer_to(challenge)
  if now is not :offer(_) { @answer = now }
}
