fn play_out(seed: Int, choose: fn(Int) -> Choice) -> Summer {
  var game = Game(Almanac(seed), seed)
  for day in 0..28 {
    game.turn()
    game.choose(choose(day))
  }

  game.turn()
  game.summer
}

test "all 28 units fall in the end, with one more for each refusal" (seed: Int, plan: u32) {
  summer = play_out(seed, day => if (plan >> day) & 1 == 1 { :umbrella } else { :accept })
  refused = summer.diary.count(day => day.choice == :umbrella and rain_on(day.card) > 0)
  expect summer.rain_by_day().size == 29
  expect summer.rain_by_day().sum() == 28 + refused
}

test "someone who accepts everything has a quiet last night" (seed: Int) {
  expect play_out(seed, _ => :accept).stage == :over(0)
}

test "someone who refuses everything gets it all on the last night" (seed: Int) {
  summer = play_out(seed, _ => :umbrella)
  expect summer.stage == :over(28 + summer.refusals())
}

test "a move out of turn does nothing" {
  var game = Game(Almanac(1), 1)
  game.choose(:umbrella)
  expect game.summer.diary.is_empty()

  game.turn()
  first = copy game.summer
  game.turn()
  expect game.summer == first
}
