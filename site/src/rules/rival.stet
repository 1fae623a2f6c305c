// What two players share, and what sets their summers apart.
import json { Json }
import ./almanac { days_in_summer }
import ./summer { Summer }
import ./weather { Choice }

// These settle the calendar, the shuffle, and how deep each refused shower goes in its turn.
pub data Deal { almanac_seed: Int, shuffle_seed: Int }

// A choice for each day of a summer.
pub type Plan = List<Choice> where it.size == days_in_summer

// The name may be blank.
pub data Friend { name: Text, plan: Plan }
pub Friend is Json

// All that the page may know of a rival until the last night is over.
pub type Rival = verger | friend(name: Text)

// Two finished summers on one deal.
pub data Contest { mine: Summer, rival: Rival, theirs: Summer }

// The first day on which the two chose differently.
pub fn Contest.parting_day(self) -> Int? {
  claim every day in 0..(result else days_in_summer) {
    @mine.diary[day].choice == @theirs.diary[day].choice
  }

  claim if result is some(day) { @mine.diary[day].choice != @theirs.diary[day].choice }

  for day in 0..days_in_summer {
    if @mine.diary[day].choice != @theirs.diary[day].choice { return day }
  }

  none
}
