// The face-down deck, and how refused rain goes back into it.
import random
import ./weather { Card, Units, rain_on }

pub const deepest = 3

// How many cards a refused shower is slipped under. Each depth is equally likely.
pub type Depth = Int where 1 <= it <= deepest

// Merging makes the deck thinner. If it runs out, this is the weather for the remaining days.
pub const clear_sky = Card.sun

// The fields are private, so the only way to learn about the order is to draw a card.
pub type Deck { cards: List<Card>, shuffler: random.Rng }

// Whether the cards are just these packets, one after another, each in any order.
pub spec fn is_dealt_from(cards: [Card], packets: [List<Card>]) -> Bool {
  bottom = packets.last() else return cards.is_empty()
  cut = cards.size - bottom.size
  cut >= 0
    and is_permutation(cards[cut..], bottom)
    and is_dealt_from(cards[..cut], packets[..packets.size - 1])
}

// Shuffles each packet by itself, and stacks them with the first on top.
pub fn Deck.new(packets: [List<Card>], seed: Int) -> Deck {
  claim result.rain() == packets.sum(packet => packet.sum(rain_on))
  claim is_dealt_from(result.order(), packets)

  var cards = List<Card>(), shuffler = random.new(seed)
  for packet in packets {
    var shuffled = packet
    shuffler.shuffle(edit shuffled)
    cards.append(shuffled)
  }

  Deck { cards, shuffler }
}

// The cards from the top down. Only claims can call this, and it's never part of the page.
pub spec fn Deck.order(self) -> [Card] { @cards }

pub spec fn Deck.rain(self) -> Int { @cards.sum(rain_on) }

pub fn Deck.draw(edit self) -> Card {
  claim @rain() + rain_on(result) == old @rain()
  claim if old @order().is_empty() {
    result == :sun and @order().is_empty()
  } else {
    [result] + @order() == old @order()
  }

  if @cards.is_empty() { clear_sky } else { @cards.remove(0) }
}

pub fn Deck.take_back(edit self, refused: Units) {
  claim @rain() == old @rain() + refused + 1
  claim any depth in 1..=3 { is_slipped_in(@order(), old @order(), refused + 1, depth) }

  depth = 1 + @shuffler.below(deepest)
  @cards = with_refused_rain(@cards, refused, depth)
}

// Empties the deck, and returns the rain that was left in it.
pub fn Deck.wring_out(edit self) -> Int {
  claim result == old @rain() and @rain() == 0
  claim @order().is_empty()

  @cards.take().sum(rain_on)
}

spec fn is_dry(card: Card) -> Bool { card is :sun | :scorcher }

// The rule as a player would carry it out: cut the deck, lift off any rain that's showing on either
// side of the cut, and put it back with the shower as one card.
pub spec fn is_slipped_in(after: [Card], before: [Card], units: Int, depth: Int) -> Bool {
  above = before[..min(depth, before.size)]
  below = before[above.size..]
  (over, kept_above) = match above.last() {
    some(:rain(more)) => (more, above[..above.size - 1])
    else => (0, above)
  }

  (under, kept_below) = match below.first() {
    some(:rain(more)) => (more, below[1..])
    else => (0, below)
  }

  at = kept_above.size
  after.size == at + 1 + kept_below.size
    and after[..at] == kept_above
    and rain_on(after[at]) == over + units + under
    and after[at + 1..] == kept_below
}

// Grows a refused shower, slips it under `depth` cards, or under all of them if there are fewer,
// and merges it with the rain directly above and below it.
pub fn with_refused_rain(cards: [Card], refused: Units, depth: Depth) -> List<Card> {
  claim result.sum(rain_on) == cards.sum(rain_on) + refused + 1
  claim is_slipped_in(result, cards, refused + 1, depth)

  // No dry card is lost, added or moved past another.
  claim result.filter(is_dry) == cards.filter(is_dry)

  // Tomorrow's card is never pushed aside, so it can't become rain if it was dry.
  claim if cards.first() is some(top) and is_dry(top) { result[0] == top }

  // The shower comes back whole, and soon.
  claim any at in 0..min(deepest + 1, result.size) { rain_on(result[at]) > refused }

  gap = min(depth, cards.size)
  from = if gap > 0 and cards[gap - 1] is :rain(_) { gap - 1 } else { gap }
  to = if gap < cards.size and cards[gap] is :rain(_) { gap + 1 } else { gap }
  merged = Card.rain(refused + 1 + cards[from..to].sum(rain_on))

  // Only rain is taken out.
  prove cards[from..to].filter(is_dry).is_empty()
  prove cards == cards[..from] + cards[from..to] + cards[to..]
  cards[..from].list() + [merged] + cards[to..]
}
