// A slow model, which lists every whole deck that could have been dealt, with every place that each
// refused shower could have gone. Those are all equally likely, so it only has to count them.
import ./almanac { Almanac }
import ./cards_left { CardsLeft, cards_left }
import ./deck { Deck }
import ./forecast { forecast }
import ./game { Game }
import ./weather { Choice }

const small_packets: List<List<Card>> = [
  [:sun, :sun, :rain(1), :rain(2)],
  [:scorcher, :rain(1), :rain(3)],
]

fn orders(cards: [Card]) -> List<List<Card>> {
  if cards.is_empty() { return [[]] }
  var found = List<List<Card>>()
  for i in 0..cards.size {
    for rest in orders(cards[..i].list() + cards[i + 1..]) { found.push([cards[i]] + rest) }
  }

  found
}

fn slip_in(take cards: List<Card>, grown: Int, depth: Int) -> List<Card> {
  var at = min(depth, cards.size), units = grown
  if cards.get(at) is some(:rain(_)) { units += rain_on(cards.remove(at)) }
  if at > 0 and cards[at - 1] is :rain(_) {
    at -= 1
    units += rain_on(cards.remove(at))
  }

  cards.insert(at, :rain(units))
  cards
}

fn decks_after(take decks: List<List<Card>>, diary: [Day]) -> List<List<Card>> {
  for day in diary {
    decks.retain(cards => (cards.first() else :sun) == day.card)
    decks = decks.map(cards => cards[min(1, cards.size)..].list())
    if day.choice == :umbrella and day.card is :rain(units) {
      decks = decks.flat_map(cards => [1, 2, 3].map(depth => slip_in(cards, units + 1, depth)))
    }
  }

  decks
}

fn expect_same(chances: Map<Int, F64>, amounts: [Int]) {
  expect Set.of(chances.keys()) == Set.of(amounts)
  for units, chance in chances {
    expect (chance - F64(amounts.count(it => it == units)) / F64(amounts.size)).abs() < 1e-9
  }
}

type ShortPlan = List<Choice> where it.size <= 8

test "the odds match a count of every possible deck" (seed: Int, choices: ShortPlan) {
  set_time_limit(120s)
  var real = Deck(small_packets, seed), diary = List<Day>()
  for choice in choices {
    card = real.draw()
    diary.push(Day { card, choice })
    if choice == :umbrella and card is :rain(units) { real.take_back(units) }
  }

  dealt = orders(small_packets[0]).flat_map(top => orders(small_packets[1]).map(it => top + it))
  decks = decks_after(dealt, diary)
  var odds = Odds(small_packets, diary)
  expect Set.of(odds.deck_sizes()) == Set.of(decks.map(cards => cards.size))
  for ahead in 0..5 {
    expect_same(odds.rain_left(), decks.map(cards => cards[min(ahead, cards.size)..].sum(rain_on)))
    expect_same(odds.pass_day(), decks.map(cards => rain_on(cards.get(ahead) else :sun)))
  }
}

type LastWeek = List<Choice> where it.size <= 7

// If the first three weeks are accepted, only one packet is left, which is few enough to count.
test "the real forecast matches a count for the last week and night" (seed: Int, plan: LastWeek) {
  set_time_limit(120s)
  var game = Game(Almanac(seed), seed)
  for choice in List.filled(21, Choice.accept) + plan {
    game.turn()
    game.choose(choice)
  }

  decks = decks_after(orders(game.summer.almanac.packets()[3]), game.summer.diary[21..])
  outlooks = forecast(game.summer)
  expect outlooks.size == min(5, 8 - plan.size)
  for ahead, outlook in outlooks {
    amounts = decks.map(cards => if plan.size + ahead == 7 {
      cards[min(ahead, cards.size)..].sum(rain_on)
    } else {
      rain_on(cards.get(ahead) else :sun)
    })

    expect_same(outlook.chances, amounts)
  }
}

fn fewest_and_most(decks: [List<Card>]) -> CardsLeft {
  sizes = decks.map(cards => cards.size).sorted()
  CardsLeft { fewest: sizes[0], most: sizes[sizes.size - 1] }
}

test "the cards left are just the fewest and most of the last week's decks" (seed: Int, plan: u8) {
  set_time_limit(120s)
  var game = Game(Almanac(seed), seed)
  for _ in 0..21 {
    game.turn()
    game.choose(:accept)
  }

  var decks = Set.of(orders(game.summer.almanac.packets()[3])).keys()
  for day in 0..7 {
    game.turn()
    :turned(card) = game.summer.stage else panic("nothing was turned")
    expect cards_left(game.summer)
      == fewest_and_most(decks_after(decks, [Day { card, choice: :accept }]))

    game.choose(if (plan >> day) & 1 == 1 { :umbrella } else { :accept })
    decks = Set.of(decks_after(decks, game.summer.diary[21 + day..])).keys()
    expect cards_left(game.summer) == fewest_and_most(decks)
  }

  game.turn()
  expect cards_left(game.summer) == CardsLeft { fewest: 0, most: 0 }
}
