// Most page tests play one summer, whose cards and events are these, a week to a line.
//
//   2 wedding | sun picnic | 2           | sun        | sun      | 1 washday   | 1 cricket
//   3 picnic  | sun fête   | 1 ducks     | 2          | 2        | sun wedding | sun
//   sun       | 2 wedding  | sun washday | hot picnic | hot      | 1           | 3 cricket
//   1 cricket | 2 ducks    | 1           | sun        | hot fête | 4 picnic    | sun wedding
//
// Lettuces, lupins, peas and strawberries are picked on 10, 13, 16 and 19 July, and are followed by
// sunflowers, pumpkins, tomatoes and carrots.
import json
import test_tabs { BrowserTab, open_blank_tab }
import ./record_book { RecordBook }
import ./rules/challenge { Challenge }
import ./rules/rival { Deal, Friend }
import ./rules/saved_game { Move, SavedGame }
import ./rules/summer { Summer }
import ./rules/weather { Choice }

// Opens a game in which these choices have been made, one for each day.
pub fn open_game(choices: [Move] = [], almanac_seed: Int = 1, shuffle_seed: Int = 1) -> BrowserTab {
  moves = choices.flat_map(choice => [Move.turn, choice])
  open_saved(SavedGame { almanac_seed, shuffle_seed, moves })
}

pub fn open_saved(game: SavedGame, browser: Str = "tab") -> BrowserTab {
  tab = open_blank_tab(browser: browser)
  tab.store(:local, "game", json.encode(game))
  tab.visit("/")
  tab
}

pub fn accepted(days: Int) -> List<Move> { List.filled(days, Move.accept) }
pub fn refused(days: Int) -> List<Move> { List.filled(days, Move.umbrella) }

// A plan has a letter for each day: A to accept, and U for the umbrella.
pub fn planned(plan: Str) -> List<Move> {
  plan.bytes.map(letter => if letter == 'A' { Move.accept } else { Move.umbrella })
}

pub fn finished_game(almanac_seed: Int, shuffle_seed: Int, plan: Str) -> SavedGame {
  moves = planned(plan).flat_map(choice => [Move.turn, choice]) + [Move.turn]
  SavedGame { almanac_seed, shuffle_seed, moves }
}

pub fn friend_who_chose(name: Str, plan: Str) -> Friend {
  Friend {
    name,
    plan: plan.bytes.map(letter => if letter == 'A' { Choice.accept } else { Choice.umbrella }),
  }
}

// Ann's choices on deal 326 and 10113, which earn her 31 hearts, and the Verger's, which earn 51.
pub const anns_plan = "UAAUAUUAUUUAUUAAAUAUAAAUAUUA"
pub const vergers_plan = "AAAAUUAAAUAAAAUAAUAUAAAUUAAA"

pub fn choices_of(summer: Summer) -> Text {
  summer.diary.map(day => if day.choice == :accept { "A" } else { "U" }).join("")
}

// S is sunshine, H a scorcher and a number rain, with a comma between the weeks.
pub fn cards_of(summer: Summer) -> Text {
  cards: List<Text> = summer.diary.map(day => match day.card {
    :sun => "S"
    :scorcher => "H"
    :rain(units) => "{units}"
  })

  cards.chunks(7).map(week => week.join(" ")).join(", ")
}

// Ann's link, as it is in old_links.tests.
pub const anns_link = "/#5800a74ef59c43ebd738df862dd47b0548769d890c4ddd34cd7b67d7"

pub fn link_from(
  name: Str,
  plan: Str,
  deal: Deal = Deal { almanac_seed: 326, shuffle_seed: 10113 },
) -> Text {
  challenge = Challenge { deal, friend: friend_who_chose(name, plan) }
  "/#{challenge.code()}"
}

pub fn play_days(tab: BrowserTab, plan: Str) {
  for letter in plan.lower_ascii().chars {
    tab.press("t")
    tab.press("{letter}")
  }
}

pub fn all_stored(tab: BrowserTab) -> List<(Text, Text?)> {
  tab.stored_keys(:local).map(key => (key, tab.stored(:local, key)))
}

// This Ann accepted every card of the same deal, for 30 hearts.
pub const easy_link = "/#5800a74ef59c43ebd738df862dd47b05487017be654ddd3444afb94c"

// What taking on that link and accepting every card saves, by the end of this many days.
pub fn easy_game(days: Int) -> SavedGame {
  SavedGame {
    almanac_seed: 326,
    shuffle_seed: 10113,
    moves: accepted(days).flat_map(choice => [Move.turn, choice]),
    friend: friend_who_chose("Ann", "A".repeat(28)),
  }
}

// The number, hearts and rival of each line in the stored record book.
pub fn stored_lines(tab: BrowserTab) -> List<(Int, Int, Text)> {
  book = json.decode<RecordBook>(tab.stored(:local, "records") else `{}`)
  book.summers.map(line => (line.number, line.hearts, line.against))
}
