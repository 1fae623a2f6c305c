// What the tests share: some deals and friends, and ways to open, play and read the page.
import json
import test_tabs { BrowserTab, css, open_blank_tab, open_tab }
import ./record_book { PastSummer, RecordBook }
import ./rules/challenge { Challenge }
import ./rules/past { Past }
import ./rules/playthrough { Move, Playthrough }
import ./rules/rival { Deal, Friend }
import ./rules/weather { Choice }

pub fn deal_of(almanac_seed: Int, shuffle_seed: Int) -> Deal { Deal { almanac_seed, shuffle_seed } }

// Most page tests play this deal, whose cards and events are these, a week to a line.
//
//   2 wedding | sun picnic | 2           | sun        | sun      | 1 washday   | 1 cricket
//   3 picnic  | sun fête   | 1 ducks     | 2          | 2        | sun wedding | sun
//   sun       | 2 wedding  | sun washday | hot picnic | hot      | 1           | 3 cricket
//   1 cricket | 2 ducks    | 1           | sun        | hot fête | 4 picnic    | sun wedding
//
// Lettuces, lupins, peas and strawberries are picked on 10, 13, 16 and 19 July, and are followed by
// sunflowers, pumpkins, tomatoes and carrots.
pub const usual_deal = deal_of(1, 1)

// Accepting every card of this deal just beats the Verger, by 35 to 34.
pub const close_deal = deal_of(411, 12748)

// Tests of rivals and links play this deal. Its past is stored under this key.
pub const anns_deal = deal_of(326, 10113)
pub const anns_deal_key = "deal/326/10113"

// On that deal, Ann accepts every card for 30 hearts, Bo earns 31, and the Verger 51. A plan has a
// letter for each day: A to accept, and U for the umbrella.
pub const anns_plan = "AAAAAAAAAAAAAAAAAAAAAAAAAAAA"
pub const bos_plan = "UAAUAUUAUUUAUUAAAUAUAAAUAUUA"
pub const vergers_plan = "AAAAUUAAAUAAAAUAAUAUAAAUUAAA"

pub const ann = friend_who_chose("Ann", anns_plan)
pub const anns_link = "/#5800a74ef59c43ebd738df862dd47b05487017be654ddd3444afb94c"
pub const bos_link = "/#5800a74ef59c43ebd738df862dd47b0548769d890c4edcff2157b2"

// What's noted of a deal, and what's in the book, once Ann's challenge has been played as she did.
pub const all_accepted = Past.finished(accepted(28))

pub const usual_line = PastSummer {
  number: 1,
  hearts: 30,
  failed_crops: 1,
  storm: "The Downpour of 26 July",
  storm_units: 4,
  against: "Ann, 30",
  id: "5800a74ef59c43ebd738df862dd47b05487017be65818c5e1e",
}

pub const usual_row = "1 | 30 | 1 | The Downpour of 26 July | 4 | Ann, 30"

pub const empty_book = "Finish a summer, and it will be written here, storm and all."
pub const already_seen = "You've already seen this summer's cards"

pub fn accepted(days: Int) -> List<Choice> { List.filled(days, Choice.accept) }
pub fn refused(days: Int) -> List<Choice> { List.filled(days, Choice.umbrella) }

pub fn planned(plan: Str) -> List<Choice> {
  plan.bytes.map(letter => if letter == 'A' { Choice.accept } else { Choice.umbrella })
}

pub fn friend_who_chose(name: Str, plan: Str) -> Friend { Friend { name, plan: planned(plan) } }

pub fn link_from(name: Str, plan: Str, deal: Deal = anns_deal) -> Text {
  challenge = Challenge { deal, friend: friend_who_chose(name, plan) }
  "/#{challenge.code()}"
}

// A game against the Verger in which these choices have been made, one for each day.
pub fn game_on(deal: Deal, choices: [Choice] = []) -> Playthrough {
  moves = choices.flat_map(choice => {
    [Move.turn, if choice == :accept { Move.accept } else { Move.umbrella }]
  })

  Playthrough { almanac_seed: deal.almanac_seed, shuffle_seed: deal.shuffle_seed, moves }
}

pub fn finished_game(deal: Deal, plan: Str) -> Playthrough {
  var game = game_on(deal, planned(plan))
  game.moves.push(:turn)
  game
}

// What taking on Ann's link and accepting every card saves, by the end of this many days.
pub fn game_against_ann(days: Int) -> Playthrough {
  Playthrough { ..game_on(anns_deal, accepted(days)), friend: ann }
}

// What another tab saves when it starts a new summer, and plays its first day.
pub const newer_game = game_on(deal_of(7, 8), accepted(1))

pub fn open_game(choices: [Choice] = [], deal: Deal = usual_deal) -> BrowserTab {
  open_saved(game_on(deal, choices))
}

pub fn open_saved(game: Playthrough, browser: Str = "tab") -> BrowserTab {
  tab = open_blank_tab(browser: browser)
  tab.store(:local, "game", json.encode(game))
  tab.visit("/")
  tab
}

pub fn play_days(tab: BrowserTab, plan: Str) {
  for letter in plan.lower_ascii().chars {
    tab.press("t")
    tab.press("{letter}")
  }
}

// Takes on the challenge in a fresh browser, and accepts these many cards.
pub fn take_on(link: Str, days: Int) -> BrowserTab {
  tab = open_tab(link)
  tab.click("Take it on")
  play_days(tab, "A".repeat(days))
  tab
}

// Reads the card chip that's inside an element. S is sunshine, H a scorcher and a number rain.
pub fn chip_in(tab: BrowserTab, selector: Str) -> Text {
  label = tab.name_of(css("{selector} .card-chip"))
  label.replace("Sunshine", "S").replace("Scorcher", "H").replace("Rain ", "")
}

pub fn saved_in(tab: BrowserTab) -> Playthrough {
  json.decode<Playthrough>(tab.stored(:local, "game") else panic("nothing is saved"))
}

pub fn noted_in(tab: BrowserTab, key: Str = "deal/1/1") -> Past? {
  json.decode<Past>(try tab.stored(:local, key))
}

pub fn stored_lines(tab: BrowserTab) -> List<PastSummer> {
  json.decode<RecordBook>(tab.stored(:local, "records") else `{}`).summers
}

// Opens the record book, reads its rows and closes it.
pub fn shown_rows(tab: BrowserTab) -> List<Text> {
  tab.click("Record book")
  cells = tab.texts(css("tbody :is(td, th)")).filter(cell => cell != "")
  tab.click("Back to the village")
  cells.chunks(6).map(row => row.join(" | "))
}

pub fn all_stored(tab: BrowserTab) -> List<(Text, Text?)> {
  tab.stored_keys(:local).map(key => (key, tab.stored(:local, key)))
}
