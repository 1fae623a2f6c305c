// A game is saved as its seeds and its moves. It's loaded by playing them again, so even a save
// that was edited by hand gives a game that keeps the rules.
import json { Json }
import ./almanac { Almanac }
import ./game { Game }

pub type Move = turn | accept | umbrella
pub Move is Json

// The seeds are separate so that the calendar says nothing about the shuffle.
pub data SavedGame { almanac_seed: Int, shuffle_seed: Int, moves: List<Move> = [] }
pub SavedGame is Json

pub fn SavedGame.replay(self) -> Game {
  var game = Game(Almanac(@almanac_seed), @shuffle_seed)
  for move in @moves {
    match move {
      :turn => game.turn()
      :accept => game.choose(:accept)
      :umbrella => game.choose(:umbrella)
    }
  }

  game
}

// A move that's out of turn is left out.
pub fn SavedGame.add(edit self, move: Move) {
  is_allowed = match @replay().summer.stage {
    :face_down => move == :turn
    :turned(_) => move != :turn
    :over(_) => false
  }

  if is_allowed { @moves.push(move) }
}

test "moves that are out of turn aren't saved" {
  var saved = SavedGame { almanac_seed: 1, shuffle_seed: 1 }
  for move in [Move.accept, :turn, :turn, :umbrella, :accept] { saved.add(move) }
  expect saved.moves == [:turn, :umbrella]
}
