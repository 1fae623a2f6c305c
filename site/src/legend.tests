import ./rules/almanac { Almanac }

test "the verdict gets better at 31, 39, 46 and 52 hearts" {
  steps = List.filled_by(56, i => i + 1).filter(hearts => verdict(hearts) != verdict(hearts - 1))
  expect steps == [31, 39, 46, 52]
}

test "a storm is named for the event that it fell on, or else for its date" {
  summer = Summer { almanac: Almanac(1) }
  expect storm_name(summer, Storm { day: 0, units: 6 }) == "The Great Wedding Storm"
  expect storm_name(summer, Storm { day: 2, units: 5 }) == "The Downpour of 3 July"
}
