// The proof that the forecast never reveals the order of the deck. The page is drawn from a Summer
// alone, so it's enough that the deck reaches a Summer only by the cards that are turned.
part of playthrough

// Take any two games with the same calendar and moves, however they were shuffled and wherever
// their refused rain went. As long as they've turned the same cards, nothing tells them apart.
pub proof fn deck_is_hidden(one: Playthrough, other: Playthrough) {
  require one.almanac_seed == other.almanac_seed and one.moves == other.moves
  require one.replay() returns _, other.replay() returns _
  require dealt(one) returns _, dealt(other) returns _
  require turn_same_cards(dealt(one), dealt(other), one.moves)

  claim identical(one.replay().summer, other.replay().summer)
  claim if forecast(one.replay().summer) returns outlooks {
    identical(outlooks, forecast(other.replay().summer))
  }

  claim if cards_left(one.replay().summer) returns left {
    left == cards_left(other.replay().summer)
  }

  stay_alike(dealt(one), dealt(other), one.moves)
}

spec fn face_up(game: Game) -> Card? {
  if game.summer.stage is :turned(card) { card } else { none }
}

// Whether both games get through these moves, with the same card face up after each.
spec fn turn_same_cards(a: Game, b: Game, moves: [Move]) -> Bool {
  last = moves.last() else return true
  earlier = moves[..moves.size - 1]
  turn_same_cards(a, b, earlier)
    and after(after_all(a, earlier), last) returns _
    and after(after_all(b, earlier), last) returns _
    and face_up(after_all(a, moves)) == face_up(after_all(b, moves))
}

proof fn stay_alike(a: Game, b: Game, moves: [Move]) {
  require identical(a.summer, b.summer), turn_same_cards(a, b, moves)

  claim identical(after_all(a, moves).summer, after_all(b, moves).summer)

  if moves.last() is some(last) {
    earlier = moves[..moves.size - 1]
    stay_alike(a, b, earlier)

    // Each move shows the player nothing of the deck but the card that it turns.
    move_tells_nothing(after_all(a, earlier), after_all(b, earlier), last)
  }
}

proof fn move_tells_nothing(a: Game, b: Game, move: Move) {
  require identical(a.summer, b.summer)
  require after(a, move) returns _, after(b, move) returns _
  require face_up(after(a, move)) == face_up(after(b, move))

  claim identical(after(a, move).summer, after(b, move).summer)
}
