// How many cards are in the deck, as far as the player can tell. The real count would give away
// whether a refused shower had merged, so like the forecast, this is made from a Summer alone.
import ./odds { Odds }
import ./proofs/possible_decks { could_be_deck }
import ./summer { Summer }
import ./weather { Card }

// These are the same whenever the cards that have been seen settle the count.
pub data CardsLeft { fewest: Int, most: Int }

pub fn cards_left(summer: Summer) -> CardsLeft {
  claim every cards: List<Card> {
    if could_be_deck(cards, summer) { result.fewest <= cards.size <= result.most }
  }

  if summer.stage is :over(_) { return CardsLeft { fewest: 0, most: 0 } }
  var odds = Odds(summer.almanac.packets(), summer.diary)
  if summer.stage is :turned(card) { odds.draw(seen: card) }
  sizes = odds.deck_sizes()
  (some(fewest), some(most)) = (sizes.min(), sizes.max()) else panic("no deck gives these cards")
  CardsLeft { fewest, most }
}
