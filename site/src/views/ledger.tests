import test_tabs { css }
import ../helpers { accepted, open_game }

test "the ledger follows a refused shower back into the deck" with test_tabs {
  tab = open_game(choices: accepted(7))
  expect tab.texts(css(".ledger li")) == ["6 fallen", "22 in the deck"]
  tab.click("Turn a card")
  expect tab.texts(css(".ledger li")) == ["6 fallen", "3 on this card", "19 in the deck"]
  expect ["fallen", "showing", "waiting"].map(kind => tab.count(css("svg.{kind}"))) == [6, 3, 19]
  tab.click("Umbrella up")
  expect tab.texts(css(".ledger li")) == ["6 fallen", "23 in the deck"]
  expect tab.texts(css(".ledger .sum")) == ["28 dealt + 1 from refusals = 29 units"]
}
