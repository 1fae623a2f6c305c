import test_tabs { css }
import ../helpers { open_game }

test "each packet's cards are listed by size, and not as they were shuffled" with test_tabs {
  tab = open_game()
  expect tab.count(css(".packets .card-chip")) == 28
  expect tab.texts(css(".packets .rainy")).join("") == "1122" + "1223" + "123" + "1124"
}
