// What's stored with each move. The record book and the deals' notes are stored apart from it, and
// there may be no room for them. So a summer that's finished stays here until it's filed in both.
import json { Json }
import ./playthrough { Move, Playthrough }
import ./rival { Friend }

// With nothing to file, this is written just as its game is. The game's fields are spelled out
// because a `format.Flat` can't be proved to read back.
pub type Save {
  almanac_seed: Int,
  shuffle_seed: Int,
  moves: List<Move> = [],
  friend: Friend? = none,
  to_file: List<Playthrough>? = none,
}

pub Save is Json

fn save_of(take game: Playthrough, take unfiled: List<Playthrough>) -> Save {
  claim identical(result.game(), old game) and identical(result.unfiled(), old unfiled)

  Playthrough { almanac_seed, shuffle_seed, moves, friend } = take game
  to_file = if unfiled.is_empty() { none } else { some(unfiled) }
  Save { almanac_seed, shuffle_seed, moves, friend, to_file }
}

pub fn Save.new(game: Playthrough) -> Save { save_of(game, []) }

pub fn Save.game(self) -> Playthrough {
  Playthrough {
    almanac_seed: @almanac_seed,
    shuffle_seed: @shuffle_seed,
    moves: @moves,
    friend: @friend,
  }
}

pub fn Save.unfiled(self) -> List<Playthrough> { @to_file else [] }

pub fn Save.go_on_to(edit self, next: Playthrough) {
  claim identical(@game(), next)

  // The move that finishes a summer is saved along with that summer to file, and no other adds one.
  claim if next != (old self).game() and next.replay().summer.stage is :over(_) {
    @unfiled() == (old self).unfiled() + [next]
  } else {
    @unfiled() == (old self).unfiled()
  }

  var unfiled = @unfiled()
  if next != @game() and next.past() is :finished(_) { unfiled.push(next) }
  self = save_of(next, unfiled)
}

pub fn Save.mark_filed(edit self, filed: Playthrough) {
  claim identical(@game(), (old self).game())
  claim @unfiled() == (old self).unfiled().filter(game => game != filed)

  self = save_of(@game(), @unfiled().filter(game => game != filed))
}

// What's written to the browser's storage reads back as the same.
pub proof fn save_reads_back(save: Save) { claim json.try_decode<Save>(json.encode(save)) == save }
