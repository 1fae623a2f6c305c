import ../helpers { anns_deal, close_deal, deal_of, finished_game }
import ./playthrough { Move, Playthrough }
import ./rival { Deal }

fn choices_of(summer: Summer) -> Text {
  summer.diary.map(day => if day.choice == :accept { "A" } else { "U" }).join("")
}

// S is sunshine, H a scorcher and a number rain, with a comma between the weeks.
fn cards_of(summer: Summer) -> Text {
  cards: List<Text> = summer.diary.map(day => match day.card {
    :sun => "S"
    :scorcher => "H"
    :rain(units) => "{units}"
  })

  cards.chunks(7).map(week => week.join(" ")).join(", ")
}

fn vergers_summer(deal: Deal) -> Summer {
  game = finished_game(deal, "A".repeat(28))
  game.contest()?.theirs else panic("the summer is over")
}

test "the Verger turns his own cards, and makes his own choices" {
  summer = vergers_summer(anns_deal)
  expect choices_of(summer) == "AAAAUUAAAUAAAAUAAUAUAAAUUAAA"
  expect cards_of(summer) == "2 S S S 2 1 7, S H H 3 S 2 S, 3 S 2 7 S 2 S, 8 S 4 10 H 11 S"
  expect summer.tally().hearts == 51 and summer.stage == :over(0)
  expect choices_of(vergers_summer(close_deal)) == "AUAUUAUUUAUAAUUUAAUUAUUAUAAA"
}

test "on 28 July he accepts rain that drowns a crop, if it would drown that night anyway" {
  summer = vergers_summer(deal_of(429, 13306))
  expect choices_of(summer) == "UAAAAAAAAUAUAUUUAUUUUUAAUAUA" and summer.tally().hearts == 38
  expect summer.diary[27].card == :rain(25)
  expect summer.crops_lost_on(27).map(garden => garden.planting.crop) == [:sunflowers]
}

// The Verger as a player who tries each button on a copy of the save, and reads the tally.
fn worth_by_trying(save: Playthrough, move: Move) -> Int {
  var tried = Playthrough { ..save, moves: save.moves + [move] }
  if tried.moves.size == 2 * 28 { tried.moves.push(:turn) }
  tally = tried.replay().summer.tally()
  tally.hearts - 3 * tally.picked_crops - 3 * tally.failed_crops
}

test "his summer is that of a player who follows his rule" (almanac_seed: u32, shuffle_seed: u32) {
  set_time_limit(120s)
  var save = Playthrough { almanac_seed, shuffle_seed }
  for _ in 0..28 {
    save.moves.push(:turn)
    is_refused = worth_by_trying(save, :umbrella) > worth_by_trying(save, :accept)
    save.moves.push(if is_refused { :umbrella } else { :accept })
  }

  save.moves.push(:turn)
  expect vergers_summer(save.deal()) == save.replay().summer
}
