// A playthrough is a game's seeds and its moves. The game is got by playing them again, so even a
// save that was edited by hand gives one that keeps the rules. So the calendar, the cards and the
// landing places that a pair of seeds gives must never change, and old_saves/ holds them to that.
import json { Json }
import ./almanac { Almanac, days_in_summer }
import ./cards_left { cards_left }
import ./challenge { Challenge }
import ./forecast { forecast }
import ./game { Game }
import ./past { Past }
import ./rival { Contest, Deal, Friend, Plan, Rival }
import ./summer { Night, Summer, are_the_losses, night_names_its_losses }
import ./verger { verger_choice }
import ./weather { Card, Choice, Day }

part link_answers
part rivals_summer
part proofs/deck_is_hidden
part proofs/last_day_is_foretold
part proofs/rival_is_fair

pub type Move = turn | accept | umbrella
pub Move is Json

// The seeds are separate so that the calendar says nothing about the shuffle. If there's no friend,
// the rival is the Verger.
pub data Playthrough {
  almanac_seed: Int,
  shuffle_seed: Int,
  moves: List<Move> = [],
  friend: Friend? = none,
}

pub Playthrough is Json

pub fn Playthrough.deal(self) -> Deal {
  Deal { almanac_seed: @almanac_seed, shuffle_seed: @shuffle_seed }
}

// Only claims use this. It's kept apart from `as_move`, which they check.
spec fn move_for(choice: Choice) -> Move {
  if choice is :accept { :accept } else { :umbrella }
}

spec fn choices_in(summer: Summer) -> [Choice] { summer.diary.map(day => day.choice) }

spec fn is_in_turn(summer: Summer, move: Move) -> Bool {
  if move is :turn { summer.stage is :face_down } else { summer.stage is :turned(_) }
}

// Whether the player sees just this move made, with the days before it left as they were.
spec fn is_played(was: Summer, move: Move, now: Summer) -> Bool {
  identical(now, Summer { ..was, diary: now.diary, stage: now.stage }) and match (was.stage, move) {
    (:face_down, :turn) => now.diary == was.diary and now.stage is not :face_down
    (:turned(card), :accept) =>
      now.diary == was.diary + [Day { card, choice: :accept }] and now.stage is :face_down
    (:turned(card), :umbrella) =>
      now.diary == was.diary + [Day { card, choice: :umbrella }] and now.stage is :face_down
    else => false
  }
}

fn after(take game: Game, move: Move) -> Game {
  claim if is_in_turn(old game.summer, move) {
    is_played(old game.summer, move, result.summer)
  } else {
    identical(result, old game)
  }

  match move {
    :turn => game.turn()
    :accept => game.choose(:accept)
    :umbrella => game.choose(:umbrella)
  }

  game
}

// What comes of making these moves, once each and in order.
spec fn after_all(start: Game, moves: [Move]) -> Game {
  last = moves.last() else return start
  after(after_all(start, moves[..moves.size - 1]), last)
}

// Whether each of those moves returns.
spec fn gets_through(start: Game, moves: [Move]) -> Bool {
  last = moves.last() else return true
  earlier = moves[..moves.size - 1]
  gets_through(start, earlier) and after(after_all(start, earlier), last) returns _
}

fn dealt(playthrough: Playthrough) -> Game {
  claim identical(result, Game(Almanac(playthrough.almanac_seed), playthrough.shuffle_seed))
  claim identical(result.summer, Summer { almanac: Almanac(playthrough.almanac_seed) })

  Game(Almanac(playthrough.almanac_seed), playthrough.shuffle_seed)
}

pub fn Playthrough.replay(self) -> Game {
  claim identical(result, after_all(dealt(self), @moves))
  claim dealt(self) returns _ and gets_through(dealt(self), @moves)

  var game = dealt(self)
  for move in @moves { game = after(game, move) }
  game
}

// `on_screen` is the game that the player was looking at. If another tab has played on since, the
// move was meant for a different card. Such a move is left out, as is one that's out of turn.
pub fn Playthrough.add(edit self, move: Move, on_screen: Playthrough) {
  spec was = (old self).replay()
  spec is_kept = old self == on_screen and is_in_turn(was.summer, move)
  claim if is_kept {
    @moves == old @moves + [move] and identical(self, Playthrough { ..old self, moves: @moves })
  } else {
    identical(self, old self)
  }

  // When the game is next loaded, it's as it was, but for this move.
  claim if is_kept {
    if @replay() returns now {
      identical(now, after(was, move)) and is_played(was.summer, move, now.summer)
    }
  }

  is_allowed = match @replay().summer.stage {
    :face_down => move == :turn
    :turned(_) => move != :turn
    :over(_) => false
  }

  if is_allowed and self == on_screen { @moves.push(move) }
}

// Throws this game out for `next`, unless it's no longer the one that the player was looking at.
pub fn Playthrough.start_over(edit self, take next: Playthrough, on_screen: Playthrough) {
  claim if old self == on_screen { identical(self, old next) } else { identical(self, old self) }

  if self == on_screen { self = next }
}

// How far this game has been through its deal.
pub fn Playthrough.past(self) -> Past {
  spec now = @replay().summer
  claim (result is :unseen) == (now.diary.is_empty() and now.stage is :face_down)
  claim (result is :finished(_)) == (now.stage is :over(_))
  claim if result is :finished(plan) { plan == choices_in(now) }

  summer = @replay().summer
  match summer.stage {
    :over(_) => :finished(summer.diary.map(day => day.choice))
    :face_down if summer.diary.is_empty() => :unseen
    else => :seen
  }
}

// What a link to this summer carries. There's none until the summer is over.
pub fn Playthrough.challenge_from(self, name: Str) -> Challenge? {
  claim (result is none) == (@replay().summer.stage is not :over(_))
  claim if result is some(challenge) {
    challenge.deal == @deal()
      and challenge.friend.name == name
      and challenge.friend.plan == choices_in(@replay().summer)
  }

  :finished(plan) = @past() else return none
  Challenge { deal: @deal(), friend: Friend { name, plan } }
}

test "moves that are out of turn aren't saved" {
  var game = Playthrough { almanac_seed: 1, shuffle_seed: 1 }
  for move in [Move.accept, :turn, :turn, :umbrella, :accept] { game.add(move, copy game) }
  expect game.moves == [:turn, :umbrella]
}
