// The proofs that a rival's summer is a player's, and that it's kept from the player until the end.
part of playthrough

// Take any save that has been played to its end. A rival who makes its choices on its deal has the
// very same summer.
pub proof fn rival_is_a_player(player: Playthrough, plan: Plan) {
  require player.replay() returns _, player.past() returns _, player.past() == :finished(plan)
  require first_morning(player.deal()) returns _

  claim if summer_from(player.deal(), plan) returns rival {
    identical(rival, player.replay().summer)
  }

  choices_settle_game(dealt(player), player.moves)
}

// Whether a game is just what its diary's choices give, with the next card turned if one is up.
spec fn follows_its_choices(start: Game, game: Game) -> Bool {
  evening = after_days(start, choices_in(game.summer))
  if game.summer.stage is :face_down {
    identical(game, evening)
  } else {
    evening.summer.stage is :face_down
      and after(evening, :turn) returns _
      and identical(game, after(evening, :turn))
  }
}

// Moves that are out of turn leave no trace, so a game is settled by the choices in its diary.
proof fn choices_settle_game(start: Game, moves: [Move]) {
  require start.summer.diary.is_empty() and start.summer.stage is :face_down
  require gets_through(start, moves)

  claim follows_its_choices(start, after_all(start, moves))

  if moves.last() is some(last) {
    earlier = moves[..moves.size - 1]
    choices_settle_game(start, earlier)
  }
}

// Whoever the rival is and whatever they chose, the player's own summer is the same. Until it's
// over, there's no contest to show.
pub proof fn rival_is_hidden(one: Playthrough, friend: Friend?) {
  spec other = Playthrough { ..one, friend }

  require one.replay() returns _, other.replay() returns _

  claim identical(one.replay().summer, other.replay().summer)
  claim if one.friend?.name == friend?.name { one.rival() == other.rival() }
  claim if one.replay().summer.stage is not :over(_) and other.contest() returns contest {
    contest is none
  }
}
