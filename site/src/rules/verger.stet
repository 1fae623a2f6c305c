// How the Verger plays. He's given only a Summer, so he knows just what a player would.
import ./summer { Summer, outcome_of }
import ./weather { Choice, Day }

pub const cost_of_a_crop = 3

// The hearts from today's event, less the crops that wilt today. On 28 July, the night counts too.
fn worth(summer: Summer, choice: Choice) -> Int {
  :turned(card) = summer.stage else panic("there's no card to choose for")
  day = summer.diary.size
  hearts = match summer.almanac.occasion_on(day) {
    some(occasion) if outcome_of(occasion, Day { card, choice }) == :happy => occasion.hearts
    else => 0
  }

  evening = summer.after(choice)
  by_night = evening.night_to_come()?.drowned.size else 0
  hearts - cost_of_a_crop * (evening.crops_lost_on(day).size + by_night)
}

pub fn verger_choice(summer: Summer) -> Choice {
  if worth(summer, :umbrella) > worth(summer, :accept) { :umbrella } else { :accept }
}
