// What someone with a perfect memory could work out about the deck: every way that it might be
// arranged, and how likely each is. This is never given the real deck.
import ./deck { clear_sky, deepest, with_refused_rain }
import ./weather { Card, Day, Units, rain_on }

// One way that the deck might be. To keep these few, only the `top` cards are given an order. Under
// them is the `rest` of the last packet that was opened, in any order, and then the other packets.
data Guess { top: List<Card> = [], rest: List<Card> = [], packets_opened: Int = 0 }

pub type Odds { packets: List<List<Card>>, guesses: Map<Guess, F64> }

pub fn Odds.new(take packets: List<List<Card>>, diary: [Day]) -> Odds {
  var odds = Odds { packets, guesses: Map() }
  odds.guesses[Guess {}] = 1.0
  for day in diary {
    odds.draw(seen: day.card)
    if day.choice is :umbrella and day.card is :rain(units) { odds.refuse(units) }
  }

  odds
}

// Moves on a day without looking, and returns the chance of each amount of rain on its card.
pub fn Odds.pass_day(edit self) -> Map<Int, F64> {
  @order_top(1)
  chances = @chances_of(guess => rain_on(guess.top.first() else clear_sky))
  @draw()
  chances
}

// The chance of each total of rain in the whole deck.
pub fn Odds.rain_left(self) -> Map<Int, F64> {
  @chances_of(guess => {
    (guess.top + guess.rest + @packets[guess.packets_opened..].flatten()).sum(rain_on)
  })
}

// How many cards the deck has, by each guess.
pub fn Odds.deck_sizes(self) -> List<Int> {
  @guesses.map((guess, _) => {
    guess.top.size + guess.rest.size + @packets[guess.packets_opened..].sum(packet => packet.size)
  })
}

fn Odds.chances_of(self, measure: fn(Guess) -> Int) -> Map<Int, F64> {
  total = @guesses.values().sum()
  var chances = Map<Int, F64>()
  for guess, weight in @guesses { chances.get_or_insert(measure(guess), 0.0) += weight / total }
  chances
}

// Takes off the top card. If it was seen, the guesses that had another card there are dropped.
pub fn Odds.draw(edit self, seen: Card? = none) {
  @order_top(1)
  for guess, weight in replace(edit @guesses, Map()) {
    var next = guess
    card = if next.top.is_empty() { clear_sky } else { next.top.remove(0) }
    if seen is none or seen == card { @add(next, weight) }
  }
}

fn Odds.refuse(edit self, units: Units) {
  // The shower can merge with the card just under its deepest place.
  @order_top(deepest + 1)
  for guess, weight in replace(edit @guesses, Map()) {
    for depth in 1..=deepest {
      top = with_refused_rain(guess.top, units, depth)
      @add(Guess { ..guess, top }, weight / F64(deepest))
    }
  }
}

// Splits the guesses until each gives an order to `count` cards, or to all that it has.
fn Odds.order_top(edit self, count: Int) {
  for guess, weight in replace(edit @guesses, Map()) { @split(guess, weight, count) }
}

fn Odds.split(edit self, take guess: Guess, weight: F64, count: Int) {
  if guess.top.size >= count { return @add(guess, weight) }
  while guess.rest.is_empty() {
    guess.rest = @packets.get(guess.packets_opened) else return @add(guess, weight)
    guess.packets_opened += 1
  }

  // Cards that are alike share one guess.
  for card in Set.of(guess.rest) {
    share = F64(guess.rest.count(other => other == card)) / F64(guess.rest.size)
    var next = guess
    next.top.push(next.rest.remove(guess.rest.find(card) else panic("it came from this list")))
    @split(next, weight * share, count)
  }
}

fn Odds.add(edit self, take guess: Guess, weight: F64) {
  @guesses.get_or_insert(guess, 0.0) += weight
}
