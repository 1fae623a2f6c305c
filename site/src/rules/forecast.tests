import ./almanac { Almanac }
import ./game { Game }
import ./weather { Card, Choice, Day, rain_on }

fn forecast_after(days: [(Card, Choice)]) -> List<Outlook> {
  forecast(Summer {
    almanac: Almanac(1),
    diary: days.map(((card, choice)) => Day { card, choice }),
  })
}

test "at first, four of the mild spell's seven cards are rain" {
  outlooks = forecast_after([])
  expect outlooks.map(outlook => outlook.day) == [0, 1, 2, 3, 4]
  expect outlooks.all(outlook => outlook.percent_of_at_least(1) == 57 and outlook.range() == (1, 2))
}

test "once its three suns have gone, rain is certain until the next spell" {
  outlooks = forecast_after([(:sun, :accept), (:sun, :umbrella), (:sun, :accept)])
  expect outlooks.map(outlook => outlook.percent_of_at_least(1)) == [100, 100, 100, 100, 57]
}

test "a refused shower changes the days on which it can come back" {
  outlooks = forecast_after([(:rain(2), :umbrella)])

  // Half of the six cards left are rain. The 3 can join tomorrow's, along with the card after it.
  expect (outlooks[0].percent_of_at_least(1), outlooks[0].range()) == (50, (1, 6))

  // Under one card, the day after is wet if that card is a sun (1/2), or if the next three are all
  // rain (1/20). Any deeper, it's wet half the time. That makes (0.55 + 0.5 + 0.5) / 3.
  expect outlooks[1].percent_of_at_least(1) == 52
}

test "a long shot is neither 0% nor 100%" {
  outlook = Outlook { day: 0, chances: Map.of([(0, 0.001), (1, 0.998), (9, 0.001)], it => it) }
  expect (outlook.percent_of_at_least(1), outlook.percent_of_at_least(9)) == (99, 1)
}

test "a percentage is the nearest to the odds, and 100 for a certainty" {
  chances = Map.of([(0, 0.334), (1, 0.162), (9, 0.504)], it => it)
  expect [0, 1, 2, 9, 10].map(least => Outlook { day: 0, chances }.percent_of_at_least(least))
    == [100, 67, 50, 50, 0]
}

test "what really comes was never ruled out" {
  seed = each(0..12)
  var game = Game(Almanac(seed), seed)
  for day in 0..=28 {
    next = forecast(game.summer)[0]
    game.turn()
    rain = match game.summer.stage {
      :turned(card) => rain_on(card)
      :over(last_rain) => last_rain
      :face_down => panic("nothing was turned")
    }

    expect next.day == day and next.chances.has(rain)
    expect (next.chances.values().sum() - 1.0).abs() < 1e-9
    game.choose(if day % (1 + seed % 4) == 0 { :umbrella } else { :accept })
  }
}

type DaysPlayed = Int where 0 <= it <= 28

test "none of the five days rules out what comes" (seed: Int, plan: u32, days: DaysPlayed) {
  set_time_limit(120s)
  var game = Game(Almanac(seed), seed)
  for day in 0..days {
    game.turn()
    game.choose(if (plan >> day) & 1 == 1 { :accept } else { :umbrella })
  }

  for outlook in forecast(game.summer) {
    game.turn()
    game.choose(:accept)
    expect outlook.chances.has(game.summer.rain_by_day()[outlook.day])
    expect outlook.chances.all((_, chance) => chance > 0.0)
    expect (outlook.chances.values().sum() - 1.0).abs() < 1e-9
  }
}
