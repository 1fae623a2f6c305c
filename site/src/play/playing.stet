// The game in progress. The views are given `summer` and the rival's name, and never the deck or
// its seed. The rival's summer comes only at the end.
import browser
import router
import storage
import widgets/dialog
import ../record_book { RecordBook }
import ../rules/challenge { Challenge, tidy_name }
import ../rules/past { Past }
import ../rules/playthrough { Answer, Move, Playthrough }
import ../rules/rival { Deal }
import ./past_deals
import ./saving
import ./seeds { new_seed, shuffled }

// As in saving.stet, the slot that's read never writes. There's no notice if the book can't be
// written, since the save still has the summer.
live record_book = storage.slot("records", RecordBook {})
live book_writer = storage.slot("records", RecordBook {}, shows_notice: false)
live name_slot = storage.slot<Text>("name", "")
var origin = window.origin

live unfiled = saving.save.unfiled()

pub live summer = saving.game.replay().summer
pub live rival = saving.game.rival()
pub live contest = if @summer.stage is :over(_) { saving.game.contest() } else { none }
pub live past_summers = with_summers(@record_book.value, @unfiled).summers
pub live name = @name_slot.value

// A link has the seeds in it, so there's none until the summer is over.
pub live link = saving.game.challenge_from(tidy_name(@name)).map(it => "{@origin}/#{it.code()}")

pub fn rename(name: Str) { @name_slot.set(name) }

// This also saves whatever there was no room for before.
fn change(make_change: fn(edit Playthrough)) {
  saving.catch_up()
  var save = copy saving.save, game = copy saving.game
  make_change(edit game)
  save.go_on_to(game)
  if was_recorded_early(game) { save.mark_filed(game) }
  if saving.store(save) { file_summers() }
}

// An earlier version could record a summer, and note it as finished, without saving its last moves.
fn was_recorded_early(game: Playthrough) -> Bool {
  past = past_deals.past_of(game.deal())
  if past is not :finished(_) or past != game.past() { return false }
  game.contest() is some(contest) and @record_book.value.has_early_line(contest)
}

fn with_summers(take book: RecordBook, finished: [Playthrough]) -> RecordBook {
  for game in finished {
    if game.contest() is some(contest) and game.challenge_from("") is some(challenge) {
      book.add(challenge.code(), contest)
    }
  }

  book
}

// Each step can be done again, so it's safe to stop wherever the room runs out.
fn file_summers() {
  for game in copy @unfiled {
    @record_book.read_again()
    @book_writer.set(with_summers(@record_book.value, [game]))
    if @book_writer.has_failed or not past_deals.note(game.deal(), game.past()) { return }
    var save = copy saving.save
    save.mark_filed(game)
    saving.store(save)
  }
}

task file_on_opening {
  change(_ => {})
}

// This covers a save from before deals were noted, as well as each move. A summer that's waiting to
// be filed may not have been saved, so it isn't yet noted as finished.
task note_present_deal {
  restart on saving.game

  _ = past_deals.note(
    saving.game.deal(),
    if @unfiled.has(saving.game) { :seen } else { saving.game.past() },
  )
}

pub fn make(move: Move) {
  on_screen = copy saving.game
  change(it => it.add(move, on_screen))
}

pub fn start_new_summer() { await deal(new_seed()) }

pub fn retry_calendar() { await deal(saving.game.almanac_seed) }

fn deal(almanac_seed: Int) {
  // Another tab may play on while the question is open, so this is taken before it's asked.
  on_screen = copy saving.game
  if not await may_start_over() { return }
  next = shuffled(almanac_seed)
  change(it => it.start_over(next, on_screen))
}

fn may_start_over() -> Bool {
  is_under_way = @summer.card_showing() is not none and @summer.stage is not :over(_)
  if not is_under_way { return true }
  await dialog.confirm("Give up on this summer?", accept: "Give up", decline: "Keep playing")
}

// The challenge in the latest link that was opened, and what the page has to say to it.
var opened: Challenge? = none
pub var answer = Answer.carry_on

pub fn close_answer() { @answer = :carry_on }

fn past_of(deal: Deal) -> Past {
  waiting = @unfiled.last_where(game => game.deal() == deal)?.past() else :unseen
  past_deals.past_of(deal).followed_by(waiting)
}

fn answer_to(challenge: Challenge) -> Answer {
  // To a tab that has fallen behind, the deal that's being played would seem to have been given up.
  if saving.game.answer(challenge, past_of(challenge.deal)) is not :offer(_) { saving.catch_up() }
  saving.game.answer(challenge, past_of(challenge.deal))
}

task open_link {
  restart on router.fragment()

  code = router.fragment()
  if code == "" { return }
  @opened = Challenge.read(code)
  @answer = if @opened is some(challenge) { answer_to(challenge) } else { :broken }
  router.replace("/")
}

// Another tab may have played this deal while either question was open, so its past is looked up
// again after each.
pub action take_on() {
  restart if running

  challenge = copy @opened else return
  close_answer()
  on_screen = copy saving.game
  if answer_to(challenge) is :offer(_) {
    if not await may_start_over() { return }
    past = past_of(challenge.deal)
    change(it => it.take_on(challenge, past, on_screen))
  }

  // If it has been played meanwhile, the page says so. A tab that was only behind just catches up.
  now = answer_to(challenge)
  if now is not :offer(_) { @answer = now }
}
