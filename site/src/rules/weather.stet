// The weather cards, and what the umbrella makes of them.
import json { Json }

pub type Units = Int where it >= 1
pub type Card = sun | scorcher | rain(Units)
pub type Choice = accept | umbrella

pub Choice is Json {
  accept as "A"
  umbrella as "U"
}

// The weather that reaches the ground.
pub type Sky = shade | sun | scorcher | rain(Units)

// One day that has been played. The player saw all of this.
pub data Day { card: Card, choice: Choice }

pub fn rain_on(card: Card) -> Int {
  match card {
    :rain(units) => units
    :sun | :scorcher => 0
  }
}

pub fn Day.sky(self) -> Sky {
  // The umbrella stops any card, however large.
  claim (result is :shade) == (@choice is :umbrella)

  if @choice is :umbrella { return :shade }
  match @card {
    :sun => :sun
    :scorcher => :scorcher
    :rain(units) => :rain(units)
  }
}

pub fn is_refusal(day: Day) -> Bool { day.choice is :umbrella and day.card is :rain(_) }

pub fn rainfall(day: Day) -> Int {
  // The rain that's counted as fallen is just the rain that the gardens get.
  claim result == max(0, day.sky().water())

  if day.choice is :accept { rain_on(day.card) } else { 0 }
}

// How much a day of this weather adds to the water in each garden.
pub fn Sky.water(self) -> Int {
  match self {
    :shade => -1
    :sun => -2
    :scorcher => -3
    :rain(units) => units
  }
}
