# The Umbrella Deck

The Umbrella Deck is a weather card game that's played in a web page. You own an umbrella that covers the whole village, and have 28 days of picnics, weddings and thirsty gardens to get through. You can refuse any rain, but it goes back into the deck larger than before.

Happy events and picked crops earn hearts. The summer ends with a tally, a name for its worst storm, and the result against a rival who had the same deal. That's the Verger, unless a friend has sent you a link to their summer. Your game and a record book of past summers are kept in the browser.

## Running it and playing

The game is written in Stet, whose pages are experimental. It needs Node 22.15 or later to build, and has only been tried in Chromium.

    stet run --watch    # serves the page at http://127.0.0.1:8080
    stet prove          # proves the claims
    stet test           # runs the tests. With --scripts, it runs test/ too, which needs Python 3.10
    stet release        # writes the site to site/dist

Each day, click the deck to turn a card (or press T), and then accept it (A) or put the umbrella up (U). Each button says what it will do today, and the forecast shows what it does to the next five days.

To try a first day, serve the page and follow these steps in a new private window.

1. Open <http://127.0.0.1:8080/#5800a74ef59c43ebd738df862dd47b05487017be654ddd3444afb94c>. The page says "Ann challenges you to their summer".
2. Press "Take it on", and then "Turn a card". The card is a shower, with 2 units of rain.
3. Press "Umbrella up". The page says "The cloud slinks back into the deck, and it's carrying 3 now." Each garden's water falls from 12 to 11.

Ann earned 30 hearts on that deal, so you need 31 to beat her.

## What's proved and what's tested

These rules are proved for every game:

- Rain never vanishes, and it grows by exactly one unit each time that it's refused.
- The forecast never reveals the order of the deck.
- A crop wilts only on reaching one of its limits.
- A rival's summer is just what a player would get from the same choices, and it's hidden until the last night is over.
- A link never starts a deal that the browser has noted as seen, and the record book never adds a summer that it knows it has.

The proofs cover the game's rules, and stop short of the page. What it draws, its keys and buttons, and its use of the browser's storage are only tested. So are the forecast's odds, and adding up the hearts. [The proofs and tests in full](#the-proofs-and-tests-in-full) says just where each proof ends.

## The rules

[SPEC.md](SPEC.md) gives the idea. These are the details that were decided here.

### A summer

- **The deck** is four packets of seven cards, each shuffled by itself. You're shown what's in each packet. If the deck runs out, the remaining days are sunny.
- **Refused rain** grows by one unit, goes back under one, two or three cards with equal chance, and merges with the rain directly above and below it. If there are too few cards, it goes to the bottom. A dry card that's refused is discarded.
- **Gardens** start with 12 units of water. Rain adds its size, sunshine takes 2, a scorcher takes 3, and any day under the umbrella takes 1. A crop wilts for good on reaching either of its printed limits, and earns 3 hearts if it lives to be picked.
- **Events** earn 1 to 3 hearts. Duck races need rain, and the rest need a dry day.
- **On the last night,** after day 28, all the rain left in the deck falls at once, even from cards that were never turned. It can't be refused.
- **Starting a summer** gives a fresh shuffle against the Verger, even on the same calendar, unless you take on a friend's link.

### What the page shows

The page tells only what a player with a perfect memory could know, so it never gives away the deck's order.

- **The forecast** gives the odds, supposing that no more rain is refused.
- **The line under the deck** counts its cards, from the first morning until the last night is faced. The face-up card isn't counted, refused rain is once the umbrella is up, and merged rain is one card. If the cards you've seen don't settle the count, it gives the fewest and the most that there can be, as in "26 to 28 cards left".
- **The last day's buttons** also tell of that night. After its lines for the day, each gives all the rain that will fall, and then the crops that will drown, from left to right. That's exactly what follows from pressing it, though those crops drown only when the last night is faced.
- **Turning a card never brings a choice to the spot that was tapped or clicked.** If the choices are out of view, the page scrolls to show them below that spot or above it. After a key, it just scrolls them into view.
- **In high-contrast mode,** dark or light, the crops' limits have a contrast of at least 4.5 to 1. In "Your summer in rain", rain that fell is a solid bar, and refused rain a dashed outline.

### Rivals and links

- **Every summer has a rival on the same deal.** You have the same calendar and shuffled packets, and your first refused showers go equally deep, then your second, and so on. Each has their own deck and gardens, so a rival's summer is exactly what a player gets by making those choices.
- **The Verger** is the rival unless a friend is, in old saves too. He takes the choice that's worth more: the hearts from that day's event, less 3 for each crop that wilts that day (on 28 July, that night too). On a tie he accepts. He chooses only from what he could know.
- **Until the last night is over,** the page shows only the rival's name, and nothing on it depends on their cards, choices or hearts. The ending then gives the result, and the record book's "Against" has their name and hearts. It's blank in lines from before there were rivals.
- **"Compare summers"** has each day's cards, choices, hearts so far and lost crops, and then the last night and the storms. It marks the first day on which the choices differed.
- **A name** is trimmed and cut to 20 characters and 1,000 bytes. A letter with its accents, or an emoji, is one character. A blank name is "A friend", or "a friend" inside a sentence and in the record book.
- **A name is shown as plain text, and never reorders anything round it.** Marks that would force a direction are left out, and a paragraph break is a space. A Hebrew or Arabic name reads from right to left.
- **A challenge link** carries the deal, the choices and the name after its `#`, so no server sees them. The page takes whatever follows a `#` for a challenge, and removes it from the address bar at once. If it's cut short or garbled, the page says so.
- **No link lets a browser start again on a deal of which it has turned a card.** If the link's deal is being played now, the game carries on with its present rival, even before the first card. If it was finished here, that summer is compared with the link's. If it was given up after a card was turned, the page says that its cards have been seen. Otherwise it's offered.
- **"Take it on"** is a way of starting over, and follows the same rules. The deal is looked up again when it's pressed, since another tab may have played it meanwhile.

### Saving

The browser's local storage holds the game, the record book, your name, and a note of each deal that has been seen or finished.

- **Tabs share one game, and the saved game wins.** In a tab that has missed another's moves, the next move only brings it up to date. So does starting over, which throws out only the game that was on screen when you asked.
- **If there's no room to save,** the page says so and plays on, and the game is saved with the next move that can be.
- **Unsaved moves are lost** by a reload, or once another tab saves a move or a new summer, however many there were. So is the record of a summer that only they finished. In the second case the tab catches up at once, or with its next move if it was frozen, and the deals whose cards it turned still count as seen.
- **A summer that's saved as finished is in the record book exactly once,** and the book shows it from then on. Two summers are the same if they have the same deal and choices. A copy is saved with the last move, so that move needs about 700 characters of room, of the five million that a browser gives. If the book itself has no room, the copy waits for a later move, or for the page to be opened. A summer that an earlier version saved as finished isn't added, even if its line was lost.
- **If the save is cleared,** a new summer is dealt, except in a tab that has unsaved moves, which goes on with them.
- **Saves and links keep their meaning in every later version.** They give the same calendar, cards and landing places for refused rain, so saves have no version.

## Accepted limits

- **A player can cheat, but only themselves.** They can read the shuffle's seed and a friend's choices in the browser's storage. A link hides those only from a glance, and anyone who knows its layout can write one.
- **A browser that's killed may lose its last minute of moves.** As when a reload loses unsaved moves, those cards then come again in the same order, and a deal of which nothing was saved can be taken on again.
- **The "couldn't be saved" notice outlasts the moves that were dropped.** It stays until that tab next saves, or until it's dismissed.
- **A damaged record book may be replaced without warning.** It then shows as empty, and the next summer is number 1.
- **The notes of deals are never trimmed,** and take about 150 characters for a finished summer. If the storage is cleared, the browser offers any link again.
- **On a short screen, an ending's button can come under the finger that faced the last night,** so a second tap would press it. The summer is recorded either way.

## The proofs and tests in full

### What's proved

Nearly all the claims are in site/src/rules and site/src/record_book.stet. Three things are only tested for every rule below. The page has to draw it rightly, and give away nothing more. Each key, button and link has to reach it, with the game that was on screen. And the browser's storage has to be written and read. Nor is it proved that the page never hangs or stops with an error. Indexes and sums that couldn't be proved safe are checked as it runs.

- **Rain never vanishes.** What was dealt, plus one unit for each refusal, always equals what has fallen, is face up or is in the deck. By the end, none is in the deck. The ledger's figure for the rain in the deck is right.
- **The deck is dealt and drawn as the rules say.** It's the packets in order, each with just its own cards. Each day turns the top card, or a sun if there's none. What's in each packet, and that every shuffle is equally likely, are only tested.
- **Any card can be refused, and refused rain grows, lands and merges as the rules say.** Every other card keeps its order, and no other choice changes the deck. That the three depths are equally likely is only tested.
- **The forecast never reveals the order of the deck.** Two games with the same calendar and choices have the same forecast, count of cards left, gardens and tally for as long as they turn the same cards.
- **The count of cards left is never false.** A single number is exact, and a range includes the true count. That a range is no wider than it has to be is only tested.
- **The forecast rounds its odds honestly, but the odds themselves are only tested.** It covers the next five days, or those that are left and the last night. It says 0% only if the odds rule that rain out, 100% only if they allow nothing else, and otherwise the nearest from 1 to 99. Its amounts are the least and the most that they allow, if it rains at all.
- **A crop wilts if its water reaches one of its limits, and for no other reason.** While it's in the ground it gets each day's weather once and in order, and the last night's too. A wilted crop never recovers, and one is picked if it lives through its last day. The planting dates, and which crops are shown in the beds, are only tested.
- **The buttons on 28 July, and on no other day, foretell the night.** They have the rain that then falls, and just the crops that drown in it. Listing each crop once, in the beds' order, is only tested.
- **The tally counts what happened.** An event is settled by its own day, and counted once, as happy or spoiled. The failed crops are just those that wilted. The storm is the heaviest fall of rain, or the first of them in a tie. Adding up the hearts is only tested, wherever they're shown.
- **A move that's made in turn is kept as it was chosen,** and the game then opens with just that move added. A move that's out of turn changes nothing. Nor does moving or starting over in a tab that has fallen behind.
- **The move that finishes a summer is saved with a copy for the record book,** and no other change adds one. Later moves and new summers leave it waiting. That it reaches the book before the copy is dropped is only tested.
- **Adding to the record book keeps all that it had, and never adds a summer that's there.** The new line has that summer's hearts, failed crops and size of storm, and the rival's hearts. Knowing a summer by its deal and choices, or by its figures in an earlier version's line, is only tested, and so is the rival's name.
- **A rival's summer is exactly what a player gets by making the same choices on that deal.** The rival makes the friend's choices, or else the Verger's, and the comparison marks the first day on which yours differed. That your refused showers go as deep as theirs when you choose differently is only tested.
- **The Verger chooses only from his own summer so far, and the card that's face up.** That he weighs the choices as the rules say is only tested.
- **The rival is hidden until the last night is over.** Your summer is the same whoever they are and whatever they chose. Until it's over, the game gives out neither their summer nor a link. An offer holds only the friend's name.
- **A link does what the rules say, given what the browser has noted of its deal.** "Take it on" starts that deal against that friend if the deal is unseen, isn't the present one, and the tab is up to date. Otherwise it changes nothing. A deal is seen from its first card, and no later note makes it unseen. That every deal does get noted is only tested.
- **A link carries your own deal, choices and name,** and reads back as the same, with the name trimmed and cut. The trimming and cutting are only tested, and so is refusing a damaged link. About one in four billion random changes would get past its checksum.
- **The distance to scroll after a tap keeps the choices clear of the finger** (views/reach.stet). Measuring the page and scrolling it are only tested.

The compiler also checks the limits in package.stet, by which no view can read the browser's storage, replay a save, get a rival's summer from one, or deal a deck.

### How the rest is tested

- **The page hides the deck and the rival.** test/hidden_deck.py plays pairs of games in Chromium, and compares the whole document after every move, until a card tells them apart. It doesn't open the dialogs.
- **The odds and the count of cards left** are compared with every possible order of a small deck, and of the real deck's last week. In generated games, the forecast never rules out what then comes.
- **The Verger** is compared with a player who tries both buttons and reads the tally.
- **The last day's buttons** are read and pressed in 16 drawn summers, and compared with the ledger and the gauges.
- **Saving** is tested in site/src/play, with a file each for tabs, full storage and damaged storage. Two tabs play in drawn orders while storage fills and empties, and are compared with a model. Two more open links in drawn orders, and never start a seen deal again.
- **Old saves, record books and links** are pinned in site/src/old_saves, with what they have to give. **These must never be updated to suit a change.**
- **The layout** is measured in Chromium, on phones and for taps in five short windows. The other scripts in test/ check the order of text round a name, high-contrast mode, and a refused copy.
- **Everything else** has examples that are read back, such as the calendar, the hearts, the storm's name and the drawings.

## The code

| In site/src | What it has |
|-|-|
| rules/ | The game, with no vars or views. Start at game.stet, and then playthrough.stet, which has a game as its seeds and moves. odds.stet is behind the forecast, challenge.stet has a link's layout, and save.stet has what's stored with each move |
| rules/proofs/ | The longer proofs, none of which runs |
| play/ | What the page keeps. playing.stet makes moves, saving.stet keeps tabs in step, filing.stet files finished summers, starting_over.stet starts new ones, and links.stet makes and answers links |
| record_book.stet | The record book's lines |
| words.stet, news.stet, legend.stet | What the page says |
| scene/ | The picture of the village, in SVG |
| views/ | The card table and the panels round it |
| old_saves/ | What every version has to open in the same way |
| helpers.tests | The deals, friends and helpers that the tests share |

A game is saved as its seeds and moves, so the tables in almanac.stet, and how it and deck.stet draw their random numbers, are part of what a save or a link means. So is Stet's `random`, which promises the same numbers from one release to the next.

The page uses Stet's look, icons, dialog, shortcuts and data table. The calendar and the forecast are lists of days and not data tables, since there's nothing in them to sort or select. Toasts, tooltips and tabs were left out so that all that bears on a choice stays on the page. The comparison is a data table, and not extra/diff_view, which compares texts.
