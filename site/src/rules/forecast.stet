// The forecast. It's made from a Summer, which holds only what the player has seen.
import ./almanac { last_night }
import ./odds { Odds }
import ./summer { Summer }

pub const days_forecast = 5

// `chances` has each amount of rain that's possible that day, including 0, and its probability.
pub data Outlook { key day: Int, chances: Map<Int, F64> }

// The days that follow the diary, supposing that no more rain is refused.
pub fn forecast(summer: Summer) -> List<Outlook> {
  // It has the next five days, or all that are left and the last night.
  claim result.size == (29 - summer.diary.size).clamp(0, 5)
  claim every i, outlook in result { outlook.day == summer.diary.size + i }

  var odds = Odds(summer.almanac.packets(), summer.diary)
  var outlooks = List<Outlook>()
  for day in summer.diary.size..min(summer.diary.size + days_forecast, last_night + 1) {
    chances = if day == last_night { odds.rain_left() } else { odds.pass_day() }
    outlooks.push(Outlook { day, chances })
  }

  outlooks
}

spec fn total_from(chances: [MapEntry<Int, F64>], least: Int) -> F64 {
  last = chances.last() else return 0.0
  earlier = total_from(chances[..chances.size - 1], least)
  if last.key >= least { earlier + last.value } else { earlier }
}

pub fn Outlook.chance_of_at_least(self, least: Int) -> F64 {
  claim identical(result, total_from(@chances.entry_list(), least))

  var total = 0.0
  for units, chance in @chances {
    if units >= least { total += chance }
  }

  total
}

pub fn Outlook.percent_of_at_least(self, least: Int) -> Int {
  // Rounding never turns a long shot into a promise.
  claim (result == 0) == every units, _ in @chances { units < least }
  claim (result == 100) == (@chances.size > 0 and every units, _ in @chances { units >= least })
  claim 0 <= result <= 100

  // Anything else is the nearest whole percentage from 1 to 99.
  spec chance = total_from(@chances.entry_list(), least)
  claim if 0 < result < 100 {
    (if 0.01 <= chance <= 0.99 { (F64(result) - chance * 100.0).abs() <= 0.500001 })
      and (if 0.0 <= chance <= 0.01 { result == 1 })
      and (if 0.99 <= chance <= 2.0 { result == 99 })
  }

  if @chances.all((units, _) => units < least) { return 0 }
  if @chances.all((units, _) => units >= least) { return 100 }
  (@chance_of_at_least(least) * 100.0).round().to_int_clamped(1, 99)
}

// The least and the most that can fall, if it rains at all.
pub fn Outlook.range(self) -> (Int, Int)? {
  claim (result is none) == every units, _ in @chances { units <= 0 }
  claim if result is some((least, most)) {
    least > 0
      and @chances.has(least)
      and @chances.has(most)
      and every units, _ in @chances { units <= 0 or least <= units <= most }
  }

  amounts = @chances.keys().filter(units => units > 0)
  (try amounts.min(), try amounts.max())
}
