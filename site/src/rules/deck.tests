test "refused rain comes back one unit larger, at the depth that was chosen" {
  dry: List<Card> = [:sun, :scorcher, :sun, :sun]
  expect with_refused_rain(dry, 2, 1) == [:sun, :rain(3), :scorcher, :sun, :sun]
  expect with_refused_rain(dry, 2, 3) == [:sun, :scorcher, :sun, :rain(3), :sun]
}

test "it merges with rain above it, below it, or both" {
  expect with_refused_rain([:rain(4), :sun], 1, 1) == [:rain(6), :sun]
  expect with_refused_rain([:sun, :rain(4)], 1, 1) == [:sun, :rain(6)]
  expect with_refused_rain([:rain(4), :rain(10), :sun], 1, 1) == [:rain(16), :sun]
}

test "it leaves alone the rain that it didn't land beside" {
  wet: List<Card> = [:rain(1), :rain(2), :rain(3), :rain(4)]
  expect with_refused_rain(wet, 10, 2) == [:rain(1), :rain(16), :rain(4)]
}

test "it goes to the bottom of a deck that's too thin" {
  expect with_refused_rain([], 5, 2) == [:rain(6)]
  expect with_refused_rain([:sun], 5, 3) == [:sun, :rain(6)]
  expect with_refused_rain([:sun, :rain(1)], 5, 3) == [:sun, :rain(7)]
}

test "packets are drawn in order, and then the sky is clear" (seed: Int) {
  var deck = Deck([[:rain(1), :rain(2)], [:scorcher]], seed)
  expect [rain_on(deck.draw()), rain_on(deck.draw())].sorted() == [1, 2]
  expect deck.draw() == :scorcher
  expect deck.draw() == :sun
}

test "each depth is about as likely as the others" {
  var times = [0; 6]
  for seed in 0..900 {
    var deck = Deck([List.filled(5, Card.sun)], seed)
    deck.take_back(1)
    times[deck.cards.find(:rain(2)) else panic("the rain vanished")] += 1
  }

  expect times[1..4].sum() == 900
  expect times[1..4].all(count => 255 < count < 345)
}

// If one of these said anything about another, the forecast would be wrong, and what a player had
// seen would give away what they hadn't.
test "the packets' orders and the depths of two refusals don't depend on each other" {
  var times = Map<List<Card>, Int>()
  for seed in 0..7200 {
    pair: List<Card> = [:sun, :scorcher]
    var deck = Deck([pair, pair], seed)
    var seen = copy deck.cards
    for _ in 0..2 {
      deck.cards = List.filled(3, Card.sun)
      deck.take_back(1)
      seen.extend(deck.cards)
    }

    times.get_or_insert(seen, 0) += 1
  }

  // Each outcome is expected 200 times, give or take 14.
  expect times.size == 2 * 2 * 3 * 3
  expect times.all((_, count) => 150 < count < 250)
}

test "each order of a packet is about as likely as the others" {
  var times = Map<List<Card>, Int>()
  for seed in 0..4800 {
    times.get_or_insert(Deck([[:sun, :scorcher, :rain(1), :rain(2)]], seed).cards, 0) += 1
  }

  expect times.size == 24
  expect times.all((_, count) => 150 < count < 250)
}
