// The forecast. It's made from a Summer, which holds only what the player has seen.
import ./almanac { last_night }
import ./odds { Odds }
import ./summer { Summer }

pub const days_forecast = 5

// `chances` has each amount of rain that's possible that day, including 0, and its probability.
pub data Outlook { key day: Int, chances: Map<Int, F64> }

// The days that follow the diary, supposing that no more rain is refused.
pub fn forecast(summer: Summer) -> List<Outlook> {
  var odds = Odds(summer.almanac.packets(), summer.diary)
  var outlooks = List<Outlook>()
  for day in summer.diary.size..min(summer.diary.size + days_forecast, last_night + 1) {
    chances = if day == last_night { odds.rain_left() } else { odds.pass_day() }
    outlooks.push(Outlook { day, chances })
  }

  outlooks
}

pub fn Outlook.chance_of_at_least(self, least: Int) -> F64 {
  var total = 0.0
  for units, chance in @chances {
    if units >= least { total += chance }
  }

  total
}

pub fn Outlook.percent_of_at_least(self, least: Int) -> Int {
  // Rounding never turns a long shot into a promise.
  claim (result == 0) == every units, _ in @chances { units < least }
  claim if result == 100 {
    every units, _ in @chances { units >= least }
  }

  claim 0 <= result <= 100

  if @chances.all((units, _) => units < least) { return 0 }
  if @chances.all((units, _) => units >= least) { return 100 }
  (@chance_of_at_least(least) * 100.0).round().to_int_clamped(1, 99)
}

// The least and the most that can fall, if it rains at all.
pub fn Outlook.range(self) -> (Int, Int)? {
  amounts = @chances.keys().filter(units => units > 0)
  (try amounts.min(), try amounts.max())
}
