// A saved summer always opens as the same summer. The files here are whole saves, just as the page
// stored them in January 2027, and below are the summers that it gave for them.
//
// NEVER UPDATE THESE SAVES OR THEIR SUMMERS TO SUIT A CHANGE. Players have saves like them, so if
// one of these tests fails, it's the change that's wrong. If the page's markup changes, mend only
// the functions that read it.
import test_tabs { BrowserTab, css, open_blank_tab }
import ../helpers { chip_in, play_days }

with test_tabs

const finished: Str = embed "finished.json"
const all_refused: Str = embed "all_refused.json"
const under_way: Str = embed "under_way.json"
const just_dealt: Str = embed "just_dealt.json"

fn open_save(stored: Str) -> BrowserTab {
  tab = open_blank_tab()
  tab.store(:local, "game", stored)
  tab.visit("/")
  tab
}

// Cards that haven't been turned, and where refused rain has landed, show only as the game goes on.
fn play_to_end(tab: BrowserTab, plan: Str) {
  play_days(tab, plan)
  tab.click("Face the last night")
}

// S is sunshine, H a scorcher and a number rain. A card that met the umbrella is in brackets.
fn card_on(tab: BrowserTab, day: Int) -> Text {
  card = chip_in(tab, ".day-{day}")
  if tab.count(css(".day-{day} .sheltered")) > 0 { "({card})" } else { card }
}

fn plans_for(tab: BrowserTab, day: Int) -> Text {
  names = tab.texts(css(".day-{day} .name"))
  if names.is_empty() { "-" } else { names.join(" and ") }
}

fn by_week(separator: Str, describe: fn(Int) -> Text) -> List<Text> {
  List.filled_by(28, day => describe(day + 1)).chunks(7).map(week => week.join(separator))
}

// A finished summer's packets, calendar, cards, late crops with their water, tally and storm.
fn summer_in(tab: BrowserTab) -> Text {
  (states, water) = (tab.texts(css(".gauges .state")), tab.texts(css(".needle")))
  var lines: List<Text> = [tab.texts(css(".packets h3")).join(", ")]
  lines += by_week(", ", day => plans_for(tab, day))
  lines += by_week(" ", day => card_on(tab, day))
  for bed, crop in tab.texts(css(".gauges h3")) {
    lines.push("{states[bed]} {crop} at {water[bed]}")
  }

  lines += tab.texts(css(".last-rain, .total, .legend h3, .legend p"))
  lines.join("\n")
}

test "never update this: a finished summer opens as it ended" {
  set_time_limit(120s)
  tab = open_save(finished)
  expect summer_in(tab) == """
    A mild start, A heatwave, A changeable spell, A thundery spell
    -, Picnic, -, -, Wedding, Cricket, Washday
    Picnic, -, Fête and lettuces, -, Wedding, Duck race and lupins, -
    Washday, Cricket and peas, -, Wedding, strawberries, Picnic, -
    Fête, Cricket, Wedding, Picnic, -, -, Duck race
    (2) S S (S) 5 (1) (4)
    S (H) (H) (8) S (2) (S)
    12 S 5 (2) 4 (S) 2
    S S (1) 4 (3) (H) 4
    Drowned tomatoes at 22
    Drowned carrots at 23
    Drowned sunflowers at 22
    Picked pumpkins at 14
    The last night is clear. You left no rain in the deck.
    31 of 56 hearts
    The Great Washday Tempest
    12 units fell on 15 July, and drowned the carrots.
    """
}

test "never update this: a summer of refusals opens with its rain where it landed" {
  set_time_limit(120s)
  tab = open_save(all_refused)
  play_to_end(tab, "")
  expect summer_in(tab) == """
    A mild start, A thundery spell, A changeable spell, A heatwave
    Washday, -, -, Wedding, Cricket, Picnic, -
    -, Wedding, Fête and lettuces, Duck race, -, lupins, Picnic
    Cricket, Washday and peas, Picnic, -, strawberries, Wedding, -
    Duck race, -, Wedding, -, Fête, Cricket, Picnic
    (S) (2) (2) (S) (7) (S) (1)
    (S) (11) (4) (S) (20) (H) (S)
    (22) (27) (S) (3) (S) (28) (H)
    (33) (S) (34) (S) (39) (42) (H)
    Dried out pumpkins at 5
    Dried out carrots at 2
    Dried out tomatoes at 4
    Drowned sunflowers at 46
    The umbrella is put away, and the deck gives up its last 43.
    28 of 56 hearts
    The Great Last Night Deluge
    43 units fell on the last night, and drowned the sunflowers.
    """
}

test "never update this: a summer that's under way goes on as it would have" {
  set_time_limit(120s)
  tab = open_save(under_way)
  expect tab.is_visible("Thursday 11 July") and tab.is_visible("Umbrella up")
  play_to_end(tab, "UAUUAUAAUUUAUAAUUU")
  expect summer_in(tab) == """
    A mild start, A thundery spell, A changeable spell, A heatwave
    -, Wedding, -, Cricket, Picnic, Washday, -
    Duck race, Wedding, strawberries, Fête, -, lettuces, Picnic
    Cricket, Washday and lupins, Picnic, -, Wedding and peas, -, -
    Duck race, Fête, Wedding, Picnic, -, -, Cricket
    1 (2) S (S) (3) S 2
    (6) (10) (S) (11) S (12) (H)
    4 (16) 19 S (S) (3) (S)
    S (S) 7 1 (2) (H) (H)
    Drowned pumpkins at 29
    Drowned tomatoes at 33
    Drowned carrots at 31
    Picked sunflowers at 15
    The umbrella is put away, and the deck gives up its last 3.
    27 of 56 hearts
    The Great Picnic Deluge
    19 units fell on 17 July, and drowned the pumpkins, tomatoes and carrots.
    """
}

test "never update this: a summer that was only dealt plays as it would have" {
  set_time_limit(120s)
  tab = open_save(just_dealt)
  expect tab.is_visible("Turn a card to begin the summer.")
  play_to_end(tab, "UUAUAUUAAUUUAAUAUUAAUAUUAUAU")
  expect summer_in(tab) == """
    A mild start, A changeable spell, A heatwave, A thundery spell
    Cricket, -, -, Washday, -, Picnic, Wedding
    Duck race, Fête, lettuces, -, Wedding, Picnic and peas, -
    -, Washday and lupins, Cricket, Wedding, strawberries, Picnic, -
    Wedding, Fête, Cricket, Duck race, Picnic, -, -
    (1) (S) 3 (S) 2 (S) (2)
    2 S (3) (S) (5) S 9
    (2) 2 (H) (4) S 5 (S)
    H (3) (2) H (S) 7 (S)
    Picked sunflowers at 21
    Drowned carrots at 21
    Dried out tomatoes at 4
    Picked pumpkins at 19
    The umbrella is put away, and the deck gives up its last 6.
    46 of 56 hearts
    The Great Storm of 14 July
    9 units fell on 14 July, and drowned the carrots.
    """
}
