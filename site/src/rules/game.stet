// A game joins what the player has seen to the deck that they can't see.
import ./almanac { Almanac, days_in_summer }
import ./cards_left { cards_left }
import ./deck { Deck, is_dealt_from, is_slipped_in }
import ./proofs/possible_decks { could_be_deck }
import ./summer { Summer }
import ./weather { Choice, Day, is_refusal, rain_on, rainfall }

// All the rain that there is: what was dealt, and one more unit for each refusal.
spec fn rain_made(summer: Summer) -> Int {
  summer.almanac.packets().sum(packet => packet.sum(rain_on)) + summer.diary.count(is_refusal)
}

pub type Game { pub readonly summer: Summer, deck: Deck }
  // Rain never vanishes. Each unit has fallen, is face up, or is still in the deck.
  claim rain_made(@summer)
    == @summer.diary.sum(rainfall) + @deck.rain() + match @summer.stage {
      :face_down => 0
      :turned(card) => rain_on(card)
      :over(last_rain) => last_rain
    }
  // The deck is one that the player can't rule out.
  claim could_be_deck(@deck.order(), @summer)
  // Nobody can put it off forever.
  claim if @summer.stage is :over(_) { @deck.rain() == 0 }
  claim match @summer.stage {
    :face_down => @summer.diary.size <= days_in_summer
    :turned(_) => @summer.diary.size < days_in_summer
    :over(_) => @summer.diary.size == days_in_summer
  }

pub fn Game.new(take almanac: Almanac, shuffle_seed: Int) -> Game {
  claim is_dealt_from(result.deck.order(), result.summer.almanac.packets())
  claim identical(result.summer, Summer { almanac: old almanac })

  deck = Deck(almanac.packets(), shuffle_seed)
  Game { summer: Summer { almanac }, deck }
}

// Turns the next day's card. After the last day, it lets all the remaining rain fall instead.
pub fn Game.turn(edit self) {
  claim @summer.stage is not :face_down

  // Turning again can't skip a card.
  claim if old @summer.stage is not :face_down { identical(self, old self) }
  claim identical(@summer, Summer { ..old @summer, stage: @summer.stage })

  // Each day's card is the top one, and the others stay as they were.
  claim if old @summer.stage is :face_down and @summer.diary.size < days_in_summer {
    match old @deck.order().first() {
      some(top) => @summer.stage == :turned(top) and @deck.order() == (old @deck.order())[1..]
      none => @summer.stage == :turned(:sun) and @deck.order().is_empty()
    }
  }

  if @summer.stage is not :face_down { return }
  @summer.stage = if @summer.has_days_left() {
    :turned(@deck.draw())
  } else {
    :over(@deck.wring_out())
  }
}

pub fn Game.choose(edit self, choice: Choice) {
  // Any card can be accepted or refused, and the diary records just what happened.
  claim if old @summer.stage is :turned(card) {
    @summer.diary == old @summer.diary + [Day { card, choice }] and @summer.stage is :face_down
  } else {
    identical(self, old self)
  }

  claim identical(@summer, Summer { ..old @summer, diary: @summer.diary, stage: @summer.stage })

  // Refused rain goes back exactly one unit larger, and nothing else ever goes back.
  claim if choice is :umbrella and old @summer.stage is :turned(:rain(units)) {
    @deck.rain() == old @deck.rain() + units + 1 and any depth in 1..=3 {
      is_slipped_in(@deck.order(), old @deck.order(), units + 1, depth)
    }
  } else {
    identical(@deck, old @deck)
  }

  if choice is :umbrella and @summer.stage is :turned(:rain(units)) { @deck.take_back(units) }
  @summer.record(choice)
}

// The count that the page shows is the truth about the deck, though it never looks there.
pub proof fn count_is_right(game: Game) { claim game.summer.rain_in_deck() == game.deck.rain() }

// The line under the deck is never false, though it never looks there either.
pub proof fn cards_left_is_true(game: Game) {
  claim if cards_left(game.summer) returns left {
    left.fewest <= game.deck.order().size <= left.most
  }
}
