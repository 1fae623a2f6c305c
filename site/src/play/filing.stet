// Files each finished summer: it gets a line in the record book, and its deal is noted as finished.
// Until there's room for both, it waits in the save.
import storage
import ../record_book { RecordBook }
import ../rules/past { Past }
import ../rules/playthrough { Playthrough }
import ../rules/rival { Deal }
import ../rules/save { Save }
import ./past_deals
import ./saving

// As in saving.stet, the reader never writes. There's no notice if the book can't be written, since
// the save still has the summer.
live book_reader = storage.slot("records", RecordBook {})
live book_writer = storage.slot("records", RecordBook {}, shows_notice: false)

live unfiled = saving.save.unfiled()

// The book shows a summer even while it waits.
pub live past_summers = with_summers(@book_reader.value, @unfiled).summers

// How far this browser has been through a deal, counting a summer that's waiting.
internal fn past_of(deal: Deal) -> Past {
  waiting = @unfiled.last_where(game => game.deal() == deal)?.past() else :unseen
  past_deals.noted(deal).followed_by(waiting)
}

// Stores a save that has summers waiting, and then files them. Each step can be done again, so it's
// safe to stop wherever the room runs out.
internal fn store_and_file(take save: Save) {
  if was_filed_by_earlier_version(save.game()) { save.mark_filed(save.game()) }
  if not saving.store(save) { return }

  for game in copy @unfiled {
    @book_reader.read_again()
    @book_writer.set(with_summers(@book_reader.value, [game]))
    if @book_writer.has_failed or not past_deals.note(game.deal(), game.past()) { return }
    var rest = copy saving.save
    rest.mark_filed(game)
    saving.store(rest)
  }
}

// An earlier version could file a summer without saving its last moves, which may then be played
// again. Its line has no id, so the book alone wouldn't know that summer.
fn was_filed_by_earlier_version(game: Playthrough) -> Bool {
  past = past_deals.noted(game.deal())
  if past is not :finished(_) or past != game.past() { return false }
  game.contest() is some(contest) and @book_reader.value.has_line_without_id(contest.mine)
}

fn with_summers(take book: RecordBook, finished: [Playthrough]) -> RecordBook {
  for game in finished {
    if game.contest() is some(contest) and game.challenge_from("") is some(challenge) {
      book.add(challenge.code(), contest)
    }
  }

  book
}

// The last visit may have ended before there was room to file a summer.
task file_on_opening {
  if not @unfiled.is_empty() { store_and_file(saving.save) }
}

// This covers a save from before deals were noted, as well as each move. A summer that's waiting
// may not have been stored, so it isn't yet noted as finished.
task note_present_deal {
  restart on saving.game

  past = if @unfiled.has(saving.game) { Past.seen } else { saving.game.past() }
  _ = past_deals.note(saving.game.deal(), past)
}
