// What two players share, and what sets their summers apart.
import ./almanac { days_in_summer }
import ./summer { Summer }
import ./weather { Choice }

// These settle the calendar, the shuffle, and how deep each refused shower goes in its turn.
pub data Deal { almanac_seed: Int, shuffle_seed: Int }

// A choice for each day of a summer.
pub type Plan = List<Choice> where it.size == days_in_summer

// Two finished summers on one deal.
pub data Contest { mine: Summer, theirs: Summer }
