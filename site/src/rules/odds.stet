// What someone with a perfect memory could work out about the deck: every way that it might be
// arranged, and how likely each is. This is never given the real deck.
import ./deck { clear_sky, deepest, is_dealt_from, is_slipped_in, with_refused_rain }
import ./proofs/possible_decks { could_be_left, is_drawn }
import ./weather { Card, Day, Units, rain_on }

part proofs/guesses_fit_the_deck

// One way that the deck might be. To keep these few, only the `top` cards are given an order. Under
// them is the `rest` of the last packet that was opened, in any order, and then the other packets.
data Guess { top: List<Card> = [], rest: List<Card> = [], packets_opened: Int = 0 }

pub type Odds { packets: List<List<Card>>, guesses: Map<Guess, F64> }

// Whether the deck is one of those that a guess stands for.
spec fn fits(cards: [Card], guess: Guess, packets: [List<Card>]) -> Bool {
  opaque
  opened = guess.top.size + guess.rest.size
  opened <= cards.size
    and 0 <= guess.packets_opened <= packets.size
    and cards[..guess.top.size] == guess.top
    and is_permutation(cards[guess.top.size..opened], guess.rest)
    and is_dealt_from(cards[opened..], packets[guess.packets_opened..])
}

// Whether some guess fits the deck, and gives an order to that many of its cards, or to all.
spec fn Odds.orders(self, cards: [Card], count: Int) -> Bool {
  any guess, _ in @guesses {
    fits(cards, guess, @packets) and guess.top.size >= min(count, cards.size)
  }
}

pub spec fn Odds.allows(self, cards: [Card]) -> Bool { @orders(cards, 0) }

pub fn Odds.new(take packets: List<List<Card>>, diary: [Day]) -> Odds {
  // No deck is ruled out that could be the real one.
  claim every cards: List<Card> {
    if could_be_left(cards, old packets, diary) { result.allows(cards) }
  }

  var odds = Odds { packets, guesses: Map() }
  odds.guesses[Guess {}] = 1.0
  for days, day in diary {
    invariant every cards: List<Card> {
      if could_be_left(cards, old packets, diary[..days]) { odds.allows(cards) }
    }

    odds.draw(seen: day.card)
    if day.choice is :umbrella and day.card is :rain(units) { odds.refuse(units) }
  }

  odds
}

// Moves on a day without looking, and returns the chance of each amount of rain on its card.
pub fn Odds.pass_day(edit self) -> Map<Int, F64> {
  @order_top(1)
  chances = @chances_of(guess => rain_on(guess.top.first() else clear_sky))
  @draw()
  chances
}

// The chance of each total of rain in the whole deck.
pub fn Odds.rain_left(self) -> Map<Int, F64> {
  @chances_of(guess => {
    (guess.top + guess.rest + @packets[guess.packets_opened..].flatten()).sum(rain_on)
  })
}

// How many cards the deck has, by each guess.
pub fn Odds.deck_sizes(self) -> List<Int> {
  claim every cards: List<Card> {
    if @allows(cards) { result.has(cards.size) }
  }

  @guesses.map((guess, _) => {
    guess.top.size + guess.rest.size + @packets[guess.packets_opened..].sum(packet => packet.size)
  })
}

fn Odds.chances_of(self, measure: fn(Guess) -> Int) -> Map<Int, F64> {
  total = @guesses.values().sum()
  var chances = Map<Int, F64>()
  for guess, weight in @guesses { chances.get_or_insert(measure(guess), 0.0) += weight / total }
  chances
}

// Takes off the top card. If it was seen, the guesses that had another card there are dropped.
pub fn Odds.draw(edit self, seen: Card? = none) {
  claim every before: List<Card> {
    every after: List<Card> {
      if seen is some(card) and (old self).allows(before) and is_drawn(card, before, after) {
        @allows(after)
      }
    }
  }

  @order_top(1)
  earlier = replace(edit @guesses, Map())
  for guess, weight in earlier {
    invariant every done, _ in earlier {
      every after: List<Card> {
        if not _rest.has(done)
            and seen is some(shown)
            and fits_drawn(after, shown, done, @packets) {
          @allows(after)
        }
      }
    }

    var next = guess
    card = if next.top.is_empty() { clear_sky } else { next.top.remove(0) }
    proof drawing_fits(guess, next, @packets)
    if seen is none or seen == card { @add(next, weight) }
  }
}

fn Odds.refuse(edit self, units: Units) {
  claim every before: List<Card> {
    every after: List<Card> {
      every depth in 1..=3 {
        if (old self).allows(before) and is_slipped_in(after, before, units + 1, depth) {
          @allows(after)
        }
      }
    }
  }

  // The shower can merge with the card just under its deepest place.
  @order_top(deepest + 1)
  earlier = replace(edit @guesses, Map())
  for guess, weight in earlier {
    invariant every done, _ in earlier {
      every after: List<Card> {
        every depth in 1..=3 {
          if not _rest.has(done) and fits_refused(after, units + 1, depth, done, @packets) {
            @allows(after)
          }
        }
      }
    }

    spec kept = @guesses
    for depth in 1..=deepest {
      invariant every other, _ in kept { @guesses.has(other) }
      invariant every after: List<Card> {
        every tried in 1..depth {
          if fits_refused(after, units + 1, tried, guess, @packets) { @allows(after) }
        }
      }

      top = with_refused_rain(guess.top, units, depth)
      proof refusing_fits(guess, Guess { ..guess, top }, units + 1, depth, @packets)
      @add(Guess { ..guess, top }, weight / F64(deepest))
    }
  }
}

// Splits the guesses until each gives an order to `count` cards, or to all that it has.
fn Odds.order_top(edit self, count: Int) {
  claim every cards: List<Card> {
    if (old self).allows(cards) { @orders(cards, count) }
  }

  for guess, weight in replace(edit @guesses, Map()) { @split(guess, weight, count) }
}

fn Odds.split(edit self, take guess: Guess, weight: F64, count: Int) {
  claim @packets == old @packets
  claim every other, _ in old @guesses { @guesses.has(other) }
  claim every cards: List<Card> {
    if fits(cards, old guess, @packets) { @orders(cards, count) }
  }

  if guess.top.size >= count { return @add(guess, weight) }
  while guess.rest.is_empty() {
    invariant every cards: List<Card> {
      if fits(cards, old guess, @packets) { fits(cards, guess, @packets) }
    }

    spec unopened = guess
    guess.rest = @packets.get(guess.packets_opened) else return @add(guess, weight)
    guess.packets_opened += 1
    proof opening_fits(unopened, guess, @packets)
  }

  // Cards that are alike share one guess.
  kinds = Set.of(guess.rest)
  for card in kinds {
    invariant every cards: List<Card> {
      if fits(cards, guess, @packets) { _rest.has(cards[guess.top.size]) or @orders(cards, count) }
    }

    share = F64(guess.rest.count(other => other == card)) / F64(guess.rest.size)
    var next = guess
    next.top.push(next.rest.remove(guess.rest.find(card) else panic("it came from this list")))
    proof ordering_fits(guess, next, card, @packets)
    @split(next, weight * share, count)
  }
}

fn Odds.add(edit self, take guess: Guess, weight: F64) {
  claim @guesses.has(old guess) and every other, _ in old @guesses { @guesses.has(other) }

  @guesses.get_or_insert(guess, 0.0) += weight
}
