// The decks that the player can't rule out, as the rules define them. Only claims use this. The
// real deck is always one of them, and the odds allow for them all.
import ../deck { is_dealt_from, is_slipped_in }
import ../summer { Summer }
import ../weather { Card, Day }

// Whether turning this card can take a deck from `before` to `after`.
pub spec fn is_drawn(card: Card, before: [Card], after: [Card]) -> Bool {
  if before.is_empty() {
    card == :sun and after.is_empty()
  } else {
    card == before[0] and after == before[1..]
  }
}

// Whether the choice made on this day can take a deck from `before` to `after`.
spec fn is_settled(day: Day, before: [Card], after: [Card]) -> Bool {
  if day.choice is :umbrella and day.card is :rain(units) {
    any depth in 1..=3 { is_slipped_in(after, before, units + 1, depth) }
  } else {
    after == before
  }
}

// Whether the rules could have left the deck like this, after these days.
pub spec fn could_be_left(cards: [Card], packets: [List<Card>], diary: [Day]) -> Bool {
  today = diary.last() else return is_dealt_from(cards, packets)
  any morning: List<Card> {
    could_be_left(morning, packets, diary[..diary.size - 1]) and any noon: List<Card> {
      is_drawn(today.card, morning, noon) and is_settled(today, noon, cards)
    }
  }
}

// Whether the deck could be like this, for all that the player has seen.
pub spec fn could_be_deck(cards: [Card], summer: Summer) -> Bool {
  opaque
  match summer.stage {
    :face_down => could_be_left(cards, summer.almanac.packets(), summer.diary)
    :turned(card) => any morning: List<Card> {
      could_be_left(morning, summer.almanac.packets(), summer.diary)
        and is_drawn(card, morning, cards)
    }
    :over(_) => cards.is_empty()
  }
}
