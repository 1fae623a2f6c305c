// The face-down deck, and how refused rain goes back into it.
import random
import ./weather { Card, Units, rain_on }

pub const deepest = 3

// How many cards a refused shower is slipped under. Each depth is equally likely.
pub type Depth = Int where 1 <= it <= deepest

// Merging makes the deck thinner. If it runs out, this is the weather for the remaining days.
pub const clear_sky = Card.sun

// The fields are private, so the only way to learn about the order is to draw a card.
pub type Deck { cards: List<Card>, shuffler: random.Rng }

// Shuffles each packet by itself, and stacks them with the first on top.
pub fn Deck.new(packets: [List<Card>], seed: Int) -> Deck {
  claim result.rain() == packets.sum(packet => packet.sum(rain_on))

  var cards = List<Card>(), shuffler = random.new(seed)
  for packet in packets {
    var shuffled = packet
    shuffler.shuffle(edit shuffled)
    cards.append(shuffled)
  }

  Deck { cards, shuffler }
}

pub spec fn Deck.rain(self) -> Int { @cards.sum(rain_on) }

pub fn Deck.draw(edit self) -> Card {
  claim @rain() + rain_on(result) == old @rain()

  if @cards.is_empty() { clear_sky } else { @cards.remove(0) }
}

pub fn Deck.take_back(edit self, refused: Units) {
  claim @rain() == old @rain() + refused + 1

  depth = 1 + @shuffler.below(deepest)
  @cards = with_refused_rain(@cards, refused, depth)
}

// Empties the deck, and returns the rain that was left in it.
pub fn Deck.wring_out(edit self) -> Int {
  claim result == old @rain() and @rain() == 0

  @cards.take().sum(rain_on)
}

// Grows a refused shower, slips it under `depth` cards, or under all of them if there are fewer,
// and merges it with the rain directly above and below it.
pub fn with_refused_rain(cards: [Card], refused: Units, depth: Depth) -> List<Card> {
  claim result.sum(rain_on) == cards.sum(rain_on) + refused + 1

  // The shower comes back whole, and soon.
  claim any at in 0..min(deepest + 1, result.size) { rain_on(result[at]) > refused }

  gap = min(depth, cards.size)
  from = if gap > 0 and cards[gap - 1] is :rain(_) { gap - 1 } else { gap }
  to = if gap < cards.size and cards[gap] is :rain(_) { gap + 1 } else { gap }
  merged = Card.rain(refused + 1 + cards[from..to].sum(rain_on))
  cards[..from].list() + [merged] + cards[to..]
}
