import test_tabs { css }
import ../helpers { accepted, open_game }

test "the chart has each day's rain, to scale, and marks what was refused" with test_tabs {
  tab = open_game(choices: accepted(26) + [:umbrella, :accept])
  tab.click("Face the last night")
  expect tab.texts(css("li.fell .bar")).join(" ") == "2 2 1 1 3 1 2 2 2 1 3 1 2 1 5"
  expect tab.attribute(css("li.refused"), "aria-label") == "Saturday 27 July: 4 refused"
  expect tab.attribute(css("li.refused .bar"), "style")?.contains("66%") == true
}
