test "every summer has 17 events on different days, and a wedding each week" (seed: Int) {
  events = Almanac(seed).events
  expect events.size == 17 and Set.of(events.map(event => event.day)).size == 17
  expect events.all(event => event.day < 28)
  weddings = events.filter(event => event.occasion == :wedding)
  expect weddings.map(event => event.day / 7) == [0, 1, 2, 3]
}

test "each crop is planted once, and a bed always holds exactly one" (seed: Int) {
  plantings = Almanac(seed).plantings
  for crop in Crop.all {
    expect plantings.count(planting => planting.crop == crop) == 1
  }

  for bed in 0..bed_count {
    in_bed = plantings.filter(planting => planting.bed == bed)
    for day in 0..=last_night {
      expect in_bed.count(planting => planting.first_day <= day <= planting.last_day) == 1
    }
  }
}

test "the crops are listed by bed, from left to right" (seed: Int) {
  expect Almanac(seed).plantings.map(planting => planting.bed) == [0, 0, 1, 1, 2, 2, 3, 3]
}

test "each spell comes once, and the mild one first" (seed: Int) {
  spells = Almanac(seed).spells
  expect spells[0] == :mild
  expect spells.sorted_by(spell => Int(spell)) == Spell.all
}
