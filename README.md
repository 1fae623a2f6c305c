# The Umbrella Deck

A weather card game. You own an umbrella that covers the whole village, and have 28 days of picnics, weddings and thirsty gardens to get through. You can refuse any rain, but it goes back into the deck larger than before.

Click the deck to turn a card (or press T), and then accept it (A) or put the umbrella up (U). Each button says what it will do today, and the forecast shows what it does to the next five days. The summer ends with a tally, and a name for its worst storm. Your game and a record book of past summers are kept in the browser.

It's written in Stet, whose pages are experimental. It has only been tried in Chromium, and needs Node 22.15 or later to build.

    stet run --watch    # serves the page, and prints its address
    stet prove          # proves the claims
    stet test           # runs the tests
    stet release        # writes the site to site/dist

## The rules

[SPEC.md](SPEC.md) gives the idea. These are the details that were decided here.

- **The deck** is four packets of seven cards, each shuffled by itself. You're shown what's in each packet.
- **Refused rain** grows by one unit, goes back under one, two or three cards with equal chance, and merges with the rain directly above and below it. If there are too few cards, it goes to the bottom. If the deck runs out, the remaining days are sunny.
- **On the last night,** after day 28, the umbrella is put away and all the rain left in the deck falls at once. Otherwise, rain that was refused late would vanish.
- **Gardens** start with 12 units of water. Rain adds its size, sunshine takes 2 and a scorcher takes 3. Any day under the umbrella takes 1, and a dry card that's refused is discarded. A crop wilts for good on reaching either of its printed limits, and earns 3 hearts if it lives to be picked.
- **Events** earn 1 to 3 hearts. Duck races need rain, and the rest need a dry day.
- **The forecast** gives the odds for someone with a perfect memory, supposing that no more rain is refused. Playing a calendar again always reshuffles the deck.

## What's proved

These hold for every game, in any call that returns. The claims are in site/src/rules.

- **Rain never vanishes.** What was dealt, plus one unit for each refusal, always equals what has fallen, is face up or is in the deck. By the end, none is in the deck. The ledger's count of the deck is right, though it never looks there.
- **Any card can be refused.** Refused rain adds its size and exactly one more to the deck, and no other choice changes the deck.
- **A crop wilts if its water reaches one of its limits, and for no other reason.** One that's kept alive through its last day is picked. Giving the gardens each day's weather, and printing the same limits on their labels, are only tested.
- **Rounding makes no false promise.** A forecast is rounded to 0% or 100% only if the odds that it's given leave no other possibility.

## What's only tested

- **The forecast never reveals the order of the deck.** No claim says this. The deck's cards are private to one module, and the forecast and the views are given only a `Summer`, which holds what the player has seen. A page test plays two different decks, and checks that the page reads the same until a card tells them apart. The shuffle's seed is in the browser's storage, so someone who sets out to cheat can.
- **The forecast's odds are right.** They're compared with a count of every possible order of a small deck, and with cases worked out by hand for the real one.
- Where refused rain lands, and which cards it merges with.
- The calendar, the tally, the storm's name, saving, and the figures and drawings on the page.

## The code

| In site/src | What it has |
|-|-|
| rules/ | The game, with no vars or views. Start at game.stet. The forecast's reasoning is in odds.stet |
| play.stet, record_book.stet | What the page keeps and saves |
| words.stet, news.stet, legend.stet | What the page says |
| scene/ | The picture of the village, in SVG |
| views/ | The card table and the panels round it |

A game is saved as its seeds and moves, so a change to the packets or to how they're shuffled also changes any game that's under way.

The page uses Stet's look, icons, dialog, shortcuts and data table. The calendar and the forecast are lists of days and not data tables, since there's nothing in them to sort or select. Toasts, tooltips and tabs were left out so that all that bears on a choice stays on the page.
