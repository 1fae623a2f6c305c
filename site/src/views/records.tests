import json
import test_tabs { css }
import ../helpers { accepted, close_deal, empty_book, open_game, shown_rows, usual_line }
import ../record_book { RecordBook }

with test_tabs

test "a summer isn't recorded until it's over" {
  tab = open_game(choices: accepted(28))
  tab.click("Record book")
  expect tab.is_visible(empty_book)
}

test "each summer is recorded once, however many tabs are open, with the best first" {
  set_time_limit(180s)
  open_game(choices: accepted(28)).press("t")

  // This saves the last picnic, and no more crops are lost by it.
  tab = open_game(choices: accepted(26) + [:umbrella, :accept])
  tab.press("t")
  tab.press("t")
  tab.reload()
  expect shown_rows(tab) == [
    "2 | 30 | 4 | The Last Night Downpour | 5 | the Verger, 47",
    "1 | 29 | 4 | The Picnic Downpour | 4 | the Verger, 47",
  ]
}

test "a new line has the rival's hearts, and one from before there were rivals is left blank" {
  set_time_limit(120s)
  tab = open_game(choices: accepted(28), deal: close_deal)
  tab.store(
    :local,
    "records",
    `{"summers":[{"number":1,"hearts":40,"failed_crops":2,"storm":"The Picnic Storm","storm_units":7}]}`,
  )
  tab.click("Face the last night")
  tab.click("Record book")
  expect tab.texts(css("thead th")).last() == "Against"
  expect tab.texts(css("tbody tr > :last-child")) == ["", "the Verger, 34"]
}

test "a long name doesn't hide the rival's hearts" {
  set_time_limit(120s)
  tab = open_game()
  against = "{"W".repeat(20)}, 31"
  line = PastSummer {
    number: 1,
    hearts: 30,
    failed_crops: 4,
    storm: "The Picnic Storm",
    storm_units: 7,
    against,
  }

  tab.store(:local, "records", json.encode(RecordBook { summers: [line] }))
  tab.resize(each(390, 1280), 800)
  tab.click("Record book")
  expect not tab.overflows_horizontally(css("tbody tr > :last-child"))
  expect not tab.overflows_horizontally(css("dialog :has(> table)"))
}

test "the best summer comes first, until the book is sorted by number, either way" {
  set_time_limit(120s)
  tab = open_game()
  summers = [(1, 30), (2, 35), (3, 29)].map(((number, hearts)) => {
    PastSummer { ..usual_line, number, hearts, id: none }
  })

  tab.store(:local, "records", json.encode(RecordBook { summers }))
  tab.click("Record book")
  numbers = css("tbody tr > :first-child")
  expect tab.texts(numbers) == ["2", "1", "3"]
  tab.click("Summer")
  expect tab.texts(numbers) == ["1", "2", "3"]
  tab.click("Summer")
  expect tab.texts(numbers) == ["3", "2", "1"]
}
