// The crops, and when they wilt.

// Every crop is planted with this much water.
pub const first_water = 12
pub const hearts_per_crop = 3

// A crop wilts when its water reaches either of its limits.
pub table Crop | dry_limit: Int | wet_limit: Int {
  lettuces     | 5              | 22
  strawberries | 3              | 19
  peas         | 4              | 21
  lupins       | 0              | 18
  tomatoes     | 4              | 20
  pumpkins     | 5              | 24
  sunflowers   | 1              | 22
  carrots      | 2              | 19
}

claim every crop: Crop { crop.dry_limit < first_water < crop.wet_limit }

// A crop gets the weather of each day from `first_day` to `last_day`, and is then picked. Days are
// counted from 0.
pub data Planting { crop: Crop, bed: Size, first_day: Size, last_day: Size }
  where first_day <= last_day

pub type Health = unplanted | growing | picked | parched | drowned
pub data Garden { planting: Planting, water: Int, health: Health }

pub fn Garden.is_wilted(self) -> Bool { @health is :parched | :drowned }

// The water that a crop would have once `day` is over, if nothing ever wilted.
spec fn water_after(planting: Planting, changes: [Int], day: Int) -> Int {
  first_water + changes[planting.first_day..day + 1].sum()
}

// How a crop has fared, given how much water each day so far has added or taken away.
pub fn grow(planting: Planting, changes: [Int]) -> Garden {
  spec dry = planting.crop.dry_limit
  spec wet = planting.crop.wet_limit
  spec end = min(changes.size, planting.last_day + 1)

  // It wilts if its water ever reached a printed limit, and for no other reason.
  claim result.is_wilted()
    == any day in planting.first_day..end { not (dry < water_after(planting, changes, day) < wet) }

  // The water that's shown always explains what's said about the crop.
  claim (result.health is :parched) == (result.water <= dry)
  claim (result.health is :drowned) == (result.water >= wet)
  claim if not result.is_wilted() and end > planting.first_day {
    result.water == water_after(planting, changes, end - 1)
  }

  // A wilted crop stays as it was on the first day that it reached a limit.
  claim every day in planting.first_day..end {
    if not (dry < water_after(planting, changes, day) < wet)
        and (every earlier in planting.first_day..day {
          dry < water_after(planting, changes, earlier) < wet
        }) {
      result.water == water_after(planting, changes, day)
    }
  }

  claim if end <= planting.first_day { result.water == first_water }

  // Nobody is cheated of a crop that they kept alive to its last day.
  claim (result.health is :picked) == (not result.is_wilted() and changes.size > planting.last_day)
  claim (result.health is :unplanted) == (changes.size < planting.first_day)
  claim result.planting == planting

  var water = first_water
  if changes.size < planting.first_day { return Garden { planting, water, health: :unplanted } }
  for day in planting.first_day..min(changes.size, planting.last_day + 1) {
    water += changes[day]
    if water <= planting.crop.dry_limit { return Garden { planting, water, health: :parched } }
    if water >= planting.crop.wet_limit { return Garden { planting, water, health: :drowned } }
  }

  is_ripe = changes.size > planting.last_day
  Garden { planting, water, health: if is_ripe { :picked } else { :growing } }
}

// Once a crop has wilted or been picked, no later weather changes it.
pub proof fn ending_is_final(planting: Planting, changes: [Int], days: Int) {
  require 0 <= days <= changes.size

  claim if grow(planting, changes[..days]) returns then
      and then.health is :picked | :parched | :drowned {
    if grow(planting, changes) returns now { now == then }
  }
}

// Weather that takes no water away can only wilt a crop by drowning it, while it's growing.
pub proof fn rain_only_drowns(planting: Planting, changes: [Int], day: Int) {
  require 0 <= day and day + 1 == changes.size and changes[day] >= 0

  claim if grow(planting, changes[..day]) returns was and grow(planting, changes) returns now {
    (now.is_wilted() and not was.is_wilted()) == (was.health is :growing and now.health is :drowned)
  }

  ending_is_final(planting, changes, day)
}
