// The game in progress. The views are given only `summer`, and never the deck or its seed.
import storage
import ./record_book { RecordBook }
import ./rules/saved_game { Move, SavedGame }

const seed_count = 1_000_000_000

var first_game = SavedGame { almanac_seed: new_seed(), shuffle_seed: new_seed() }
live saved = storage.slot("game", @first_game)
live record_book = storage.slot("records", RecordBook {})

pub live summer = @saved.value.replay().summer
pub live past_summers = @record_book.value.summers

fn new_seed() -> Int { Random.below(seed_count) }

pub fn make(move: Move) {
  seen = copy @saved.value
  is_kept = @saved.change(it => it.add(move, seen))
  if is_kept and @summer.stage is :over(_) {
    finished = @summer
    @record_book.change(it => it.add(finished))
  }
}

pub fn start_new_summer() { deal(new_seed()) }

pub fn retry_calendar() { deal(@saved.value.almanac_seed) }

// The shuffle is always new, or a second try would know the order of the deck.
fn deal(almanac_seed: Int) {
  @saved.set(SavedGame { almanac_seed, shuffle_seed: new_seed() })
}
