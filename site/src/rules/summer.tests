import ./garden { Planting }

fn summer_of(days: [(Card, Choice)]) -> Summer {
  almanac = Almanac {
    spells: [:mild, :thundery],
    events: [
      Event { day: 0, occasion: :wedding },
      Event { day: 1, occasion: :duck_race },
      Event { day: 2, occasion: :picnic },
      Event { day: 9, occasion: :fete },
    ],
    plantings: [
      Planting { crop: :lupins, bed: 0, first_day: 0, last_day: 2 },
      Planting { crop: :lettuces, bed: 1, first_day: 0, last_day: 2 },
      Planting { crop: :carrots, bed: 0, first_day: 3, last_day: 3 },
    ],
  }

  Summer { almanac, diary: days.map(((card, choice)) => Day { card, choice }) }
}

fn wet_start() -> Summer {
  summer_of([(:rain(2), :umbrella), (:rain(5), :accept), (:rain(2), :accept)])
}

test "the tally counts happy events and picked crops, and nothing that's still to come" {
  // The water goes 11, 16 and 18, which drowns only the lupins.
  expect wet_start().tally() == Tally {
    happy_events: 2,
    spoiled_events: 1,
    picked_crops: 1,
    failed_crops: 1,
    hearts: 8,
    possible_hearts: 17,
  }
}

test "gardens lose 2 in the sun, 3 in a scorcher, and 1 under the umbrella" {
  for (card, choice, water) in [
    (Card.sun, Choice.accept, 10),
    (:scorcher, :accept, 9),
    (:scorcher, :umbrella, 11),
    (:rain(4), :umbrella, 11),
    (:rain(4), :accept, 16),
  ] {
    expect summer_of([(card, choice)]).gardens()[0].water == water
  }
}

test "the duck race needs rain that reaches the ground" {
  expect outcome_of(:duck_race, Day { card: :rain(1), choice: :accept }) == :happy
  expect outcome_of(:duck_race, Day { card: :rain(1), choice: :umbrella }) == :spoiled
  expect outcome_of(:duck_race, Day { card: :sun, choice: :accept }) == :spoiled
}

test "the rain in the deck follows from what was dealt, refused, seen and fallen" {
  summer = Summer { ..wet_start(), stage: :turned(:rain(1)) }
  expect (summer.rain_dealt(), summer.refusals(), summer.rain_fallen()) == (14, 1, 7)
  expect summer.rain_in_deck() == 7
}

test "the last night's rain reaches the late crops" {
  expect Summer { ..wet_start(), stage: :over(6) }.gardens()[2].health == :picked
  expect Summer { ..wet_start(), stage: :over(7) }.gardens()[2].health == :drowned
}

test "the greatest storm is the first of the heaviest that fell" {
  expect summer_of([]).greatest_storm() is none
  expect summer_of([(:rain(9), :umbrella)]).greatest_storm() is none
  expect Summer { ..wet_start(), stage: :over(5) }.greatest_storm() == Storm { day: 1, units: 5 }
  expect Summer { ..wet_start(), stage: :over(6) }.greatest_storm() == Storm { day: 3, units: 6 }
}
