import ./almanac { Almanac }
import ./weather { Card, Choice, Day }

// The first packet has three suns, two 1s and two 2s.
fn left_after(days: [(Card, Choice)], face_up: Card? = none) -> (Int, Int) {
  left = cards_left(Summer {
    almanac: Almanac(1),
    diary: days.map(((card, choice)) => Day { card, choice }),
    stage: if face_up is some(card) { :turned(card) } else { :face_down },
  })

  (left.fewest, left.most)
}

test "a card leaves the deck when it's turned, and stays out unless it's refused rain" {
  expect left_after([]) == (28, 28)
  expect left_after([], face_up: :rain(2)) == (27, 27)
  expect left_after([(:rain(2), :accept)]) == (27, 27)
  expect left_after([(:sun, :umbrella)]) == (27, 27)
}

test "a refused shower may have merged with two cards, one or none" {
  expect left_after([(:rain(2), :umbrella)]) == (26, 28)
  expect left_after([(:rain(2), :umbrella)], face_up: :sun) == (25, 27)
}

test "the card that a shower comes back as can settle the count" {
  // The 3 has joined a 1, or a 1 and a 2. A 5 could be the 3 with a 2, or with both 1s.
  expect left_after([(:rain(2), :umbrella)], face_up: :rain(4)) == (26, 26)
  expect left_after([(:rain(2), :umbrella)], face_up: :rain(6)) == (25, 25)
  expect left_after([(:rain(2), :umbrella)], face_up: :rain(5)) == (25, 26)
  expect left_after([(:rain(2), :umbrella), (:sun, :accept)], face_up: :rain(3)) == (26, 26)
}
