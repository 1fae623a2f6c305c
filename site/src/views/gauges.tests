import test_tabs { css }
import ../helpers { accepted, open_game, refused }

with test_tabs

test "each bed shows its crop, its limits and its harvest" {
  tab = open_game()
  expect tab.texts(css(".gauges h3")).map(name => name.lower_ascii())
    == ["lettuces", "lupins", "peas", "strawberries"]
  expect tab.texts(css(".limit.dry")) == [5, 0, 4, 3].map(limit => "dries at {limit}")
  expect tab.texts(css(".limit.wet")) == [22, 18, 21, 19].map(limit => "drowns at {limit}")
  expect tab.texts(css(".state"))
    == ["Wed 10", "Sat 13", "Tue 16", "Fri 19"].map(date => "Ripe after {date}")
}

test "the lettuces wilt on the day that they reach their printed limit" {
  tab = open_game(choices: refused(6))
  expect tab.texts(css(".bed-0 :is(.state, .needle)")) == ["Ripe after Wed 10", "6"]
  tab.click("Turn a card")
  tab.click("Umbrella up")
  expect tab.texts(css(".bed-0 :is(.state, .needle)")) == ["Dried out", "5"]
  expect tab.count(css(".gauges .wilted")) == 1
}

test "the needle, the safe band and the previews are drawn to one scale" {
  tab = open_game()
  tab.click("Turn a card")
  expect tab.attribute(css(".bed-0 .needle"), "style")?.contains("84px") == true
  expect tab.attribute(css(".bed-0 .if-accept"), "cx") == "96"
  expect tab.attribute(css(".bed-0 .if-umbrella"), "cx") == "78"
  expect tab.attribute(css(".bed-0 .safe"), "x") == "42"
  expect tab.attribute(css(".bed-0 .safe"), "width") == "102"
}

test "a bed is planted again on the morning after its harvest" {
  tab = open_game(choices: accepted(10))
  expect tab.texts(css(".bed-0 :is(.state, .needle)")) == ["Picked", "14"]
  tab.click("Turn a card")
  expect tab.texts(css(".bed-0 .state")) == ["Ripe after the last night"]
  expect tab.texts(css(".needle")) == ["12", "14", "14", "14"]
  expect [0, 1].filter_map(bed => tab.attribute(css(".bed-{bed} .if-accept"), "cx"))
    == ["96", "108"]
}

test "the late crops' labels have their own limits, in words and in the drawing" {
  tab = open_game(choices: accepted(20))
  expect tab.texts(css(".gauges h3")).map(name => name.lower_ascii())
    == ["sunflowers", "pumpkins", "tomatoes", "carrots"]
  for bed, (water, dry, wet) in [(5, 1, 22), (5, 5, 24), (4, 4, 20), (13, 2, 19)] {
    expect tab.texts(css(".bed-{bed} .limit")) == ["dries at {dry}", "drowns at {wet}"]
    expect tab.attribute(css(".bed-{bed} svg"), "aria-label")
      == "Water {water}. Wilts at {dry} or {wet}."
    expect tab.attribute(css(".bed-{bed} .safe"), "x") == "{(dry + 2) * 6}"
    expect tab.attribute(css(".bed-{bed} .safe"), "width") == "{(wet - dry) * 6}"
  }
}

test "a late crop wilts on the day that it reaches its printed limit" {
  (bed, days, before, fate, after) = each(
    (1, 17, "8", "Dried out", "5"),
    (2, 18, "7", "Dried out", "4"),
    (3, 22, "17", "Drowned", "19"),
  )
  tab = open_game(choices: accepted(days))
  label = css(".bed-{bed} :is(.state, .needle)")
  expect tab.texts(label) == ["Ripe after the last night", before]
  tab.press("t")
  tab.press("a")
  expect tab.texts(label) == [fate, after]
}

test "the last night's rain reaches the beds once, and spares those that have wilted" {
  // The sunflowers have 7 after 26 July, and lose 1 and then 2. The refused 4 falls as 5.
  tab = open_game(choices: accepted(26) + [:umbrella, :accept])
  expect tab.texts(css(".needle")) == ["4", "5", "4", "19"]
  tab.click("Face the last night")
  expect tab.texts(css(".needle")) == ["9", "5", "4", "19"]
  expect tab.texts(css(".state")) == ["Picked", "Dried out", "Dried out", "Drowned"]
}
