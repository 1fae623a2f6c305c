// These peas wilt at 4 and at 21, and get the weather of days 1 to 3.
fn peas_after(changes: [Int]) -> (Health, Int) {
  peas = grow(Planting { crop: :peas, bed: 0, first_day: 1, last_day: 3 }, changes)
  (peas.health, peas.water)
}

test "a crop lives one unit inside a limit, and wilts on it" {
  expect peas_after([0, -7]) == (:growing, 5)
  expect peas_after([0, -7, -1]) == (:parched, 4)
  expect peas_after([0, 8]) == (:growing, 20)
  expect peas_after([0, 8, 1]) == (:drowned, 21)
}

test "a wilted crop doesn't recover" { expect peas_after([0, -9, 9, 0]) == (:parched, 3) }

test "weather before planting or after picking does no harm" {
  expect peas_after([]) == (:unplanted, 12)
  expect peas_after([40]) == (:growing, 12)
  expect peas_after([40, -1, -1, -1, 40]) == (:picked, 9)
}

test "a crop can still be lost on its last day" {
  expect peas_after([0, 0, 0, 9]) == (:drowned, 21)
}
