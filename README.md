# The Umbrella Deck

A weather card game. You own an umbrella that covers the whole village, and have 28 days of picnics, weddings and thirsty gardens to get through. You can refuse any rain, but it goes back into the deck larger than before.

Click the deck to turn a card (or press T), and then accept it (A) or put the umbrella up (U). Each button says what it will do today, and on the last day that night too. The forecast shows what it does to the next five days. The summer ends with a tally, a name for its worst storm, and the result against a rival who had the same deal. That's the Verger, unless a friend has sent you a link to their summer. Your game and a record book of past summers are kept in the browser.

It's written in Stet, whose pages are experimental. It has only been tried in Chromium, and needs Node 22.15 or later to build.

    stet run --watch    # serves the page, and prints its address
    stet prove          # proves the claims
    stet test           # runs the tests. With --scripts, it runs test/ too, which needs Python 3.10
    stet release        # writes the site to site/dist

## The rules

[SPEC.md](SPEC.md) gives the idea. These are the details that were decided here.

- **The deck** is four packets of seven cards, each shuffled by itself. You're shown what's in each packet.
- **Refused rain** grows by one unit, goes back under one, two or three cards with equal chance, and merges with the rain directly above and below it. If there are too few cards, it goes to the bottom. If the deck runs out, the remaining days are sunny.
- **On the last night,** after day 28, the umbrella is put away and all the rain left in the deck falls at once. It can't be refused, even if it's on cards that were never turned. Otherwise, rain that was refused late would vanish.
- **The last day's buttons** also tell of that night, since nothing is left to chance by then. After its lines for the day, each gives all the rain that will fall tonight, and then the crops that will drown in it, from left to right. The rain and the lost crops that a button tells of are exactly what follows from pressing it, and come only from what the player could know. Those crops still drown only when the last night is faced.
- **Gardens** start with 12 units of water. Rain adds its size, sunshine takes 2 and a scorcher takes 3. Any day under the umbrella takes 1, and a dry card that's refused is discarded. A crop wilts for good on reaching either of its printed limits, and earns 3 hearts if it lives to be picked.
- **Events** earn 1 to 3 hearts. Duck races need rain, and the rest need a dry day.
- **The forecast** gives the odds for someone with a perfect memory, supposing that no more rain is refused. Playing a calendar again always reshuffles the deck.
- **The line under the deck** says how many cards are in it, from the first morning until the last night is faced. The face-up card isn't counted, refused rain is once the umbrella is up, and rain that has merged is one card.
- **That line never gives away the deck's order.** The true count would tell you whether a refused shower had merged, and so what lies near the top. So the line has only what someone with a perfect memory could know, as the forecast does. That's one number whenever the cards you've seen settle it, and otherwise the fewest and the most that there can be, as in "26 to 28 cards left".
- **Turning a card never brings a choice to the spot that was tapped or clicked.** If the choices are out of view, the page scrolls to show them below that spot or above it. After a key, it just scrolls them into view.
- **In high-contrast mode,** dark or light, the crops' limits have a contrast of at least 4.5 to 1. In "Your summer in rain", rain that fell is a solid bar, and refused rain a dashed outline.
- **Tabs** share one game. If one has missed another's moves, its next move only brings it up to date, since it was chosen for a different card. So does starting over, which throws out only the game that was on screen when you asked.
- **If the browser can't save,** the page says so and plays on. The game is saved with the next move that can be. If the save is cleared, a new summer is dealt, except in a tab that has unsaved moves, which goes on with them.
- **The saved game wins.** Once another tab has saved a move or a new summer, a tab drops its unsaved moves, and any record of a summer that only they finished. It's up to date at once, or if it was frozen, with its next move, which does nothing else. The deals whose cards they turned still count as seen, though.
- **A summer that's saved as finished is in the record book exactly once.** It's saved in one piece with its last move, and the book shows it from then on. If the book itself has no room, it's written there with a later move, or when the page is next opened. Two summers are the same if they have the same deal and choices. One that an earlier version saved as finished isn't added, so a line that it lost stays lost.
- **A saved summer always opens as the same summer,** in every later version, with the same calendar, cards and landing places for refused rain. What a save means will never change, so saves have no version.

### Rivals

- **Every summer has a rival on the same deal:** the same calendar and shuffled packets, with the first refused showers going equally deep, then the second, and so on. Each has their own deck and gardens. A rival's summer is exactly what a player gets by making those choices on that deal.
- **The Verger** is the rival unless a friend is, in old saves too. On each card he takes the choice that's worth more: the hearts from that day's event, less 3 for each crop that wilts that day (on 28 July, that night too). On a tie he accepts. He chooses only from what he could know.
- **Until the last night is over,** the page shows only the rival's name, and nothing on it depends on their cards, choices or hearts. The ending then gives the result, and the record book's "Against" has their name and hearts. Earlier lines leave that blank.
- **"Compare summers"** has each day's cards, choices, hearts so far and the crops lost that day, and then the last night and the storms. It marks the first day on which the choices differed.
- **A name** is trimmed and cut to 20 characters, where a letter with its accents, or an emoji, counts as one. So that accents can't be heaped on without end, it's cut at 1,000 bytes too. It's shown as plain text, and never changes the order of anything round it, so the marks that would force a direction are left out, and a paragraph break is a space. A Hebrew or Arabic name reads from right to left. A blank one is "A friend", or "a friend" inside a sentence and in the record book.
- **A challenge link** carries the deal, the choices and the name after its `#`, so no server sees them. It must work in every later version. The page takes whatever follows a `#` for a challenge, and removes it from the address bar as soon as it has read it. If it's cut short or garbled, the page says so.
- **What a link does** depends on its deal's past in this browser. If it's being played now, the game carries on with its present rival, even before the first card. If it was finished here, that summer is compared with the link's. If it was given up after a card was turned, the page says that its cards have been seen. Otherwise it's offered. No link lets a browser start again on a deal of which it has turned a card.
- **"Take it on"** is a way of starting over, and follows the same rules. The deal's past is looked at again when it's pressed, since another tab may have played it meanwhile. Every other way of starting a summer gives a fresh shuffle against the Verger.

## Accepted limits

- **A player can cheat, but only themselves.** The shuffle's seed and a friend's choices are in the browser's storage, where they can read them. A link hides them only from a glance, and anyone who knows its layout can write one.
- **A browser that's killed may lose its last minute of moves,** and a reload loses any that couldn't be saved. Those cards then come again in the same order, and a deal of which nothing was saved can be taken on again. The saves stay where they are, in the browser's local storage.
- **Unsaved moves are lost if another tab saves first,** just as they are by a reload, however many there were. So is the record book's line for a summer that only they finished.
- **A summer's last move needs more room than the others,** since a copy of the summer is saved with it until the record book has its line. That's about 700 characters, of the five million that a browser gives. With less, the move is unsaved, and the page says so.
- **The "couldn't be saved" notice outlasts the moves that were dropped.** It stays until that tab next saves, or until it's dismissed.
- **On a short screen, an ending's button can come under the finger that faced the last night,** so a second tap would press it. The summer is recorded either way.
- **A damaged record book may be replaced without warning.** It then shows as empty, and the next summer is number 1.
- **A deal's past is kept only in that storage,** at about 150 characters for a finished summer, and is never trimmed. If the storage is cleared, the browser is as good as new, and offers any link. Summers that were left before there were rivals weren't noted, but no link was made to them either.

## What's proved

These hold for every game. The claims are in site/src/rules, apart from the record book's, which are in record_book.stet.

**The proofs cover the game's rules, and stop short of the page.** So for every rule below, these parts are only tested:

- the words, figures and pictures that are drawn from it, and that they give away nothing more about the deck or the rival
- that each key, button and link reaches the right rule, with the game that was on screen
- writing to the browser's storage, and reading from it

Nor is it proved that the page never hangs or stops with an error. Indexes and sums that the compiler couldn't prove safe are checked as it runs.

### The deck

- **Rain never vanishes.** What was dealt, plus one unit for each refusal, always equals what has fallen, is face up or is in the deck. By the end, none is in the deck. The ledger's figure for the rain in the deck is right. What's in each packet is only tested.
- **The deck is dealt and drawn as the rules say.** It's the packets in order, each with just its own cards. Each day turns the top card, or a sun if there's none, and leaves the rest in order. That every shuffle is equally likely is only tested.
- **Any card that's turned can be refused, and refused rain goes back where it should.** It grows by exactly one, goes under one, two or three cards, or all of them if there are fewer, and merges with just the rain directly above and below it. Every other card keeps its order, and no other choice changes the deck. That the three depths are equally likely is only tested.
- **The forecast never reveals the order of the deck.** Take two games with the same calendar and choices, however they were shuffled and wherever their refused rain went. For as long as they turn the same cards, they have the same forecast, count of cards left, gardens and tally.
- **The count of cards left is never false.** A single number is exact, and a range includes the true count. That a range is no wider than it has to be is only tested.
- **The forecast rounds its odds honestly, but the odds themselves are only tested.** It covers the next five days, or those that are left and the last night. It says 0% only if the odds rule that rain out, 100% only if they allow nothing else, and otherwise the nearest from 1 to 99. Its amounts are the least and the most that they allow, if it rains at all.

### The summer

- **A crop wilts if its water reaches one of its limits, and for no other reason.** While it's in the ground it gets each day's weather once and in order, and the last night's too. A wilted crop never recovers, and one that's kept alive through its last day is picked. The planting dates, and which crops are shown in the beds on each day, are only tested.
- **The last day's buttons foretell just what follows.** On 28 July, and on no other day, each choice's preview goes on to the night. It has the rain that then falls, and just the crops that drown in it. Listing each crop once, in the beds' order, is only tested.
- **The tally counts what happened.** An event is settled by its own day's card and choice, and counted once, as happy or spoiled. The failed crops are just those that wilted. The summer's storm is its heaviest fall of rain, or the first of them in a tie. Adding up the hearts is only tested, here and wherever else they're shown.
- **A move that's made in turn is kept as it was chosen.** The saved game then opens as the same game, with just that move added. A move that's out of turn changes nothing. Nor does moving or starting over in a tab that has fallen behind.
- **The move that finishes a summer is saved along with that summer, to go in the record book,** and no other change sends one there. Later moves and new summers leave it waiting. That it then reaches the book before it's taken off that list is only tested.
- **Adding to the record book keeps all that it had, and never adds a summer that's there.** The new line has that summer's hearts, failed crops and size of storm, and the rival's hearts. That a summer is known by its own deal and choices, or by its figures in an earlier version's line, is only tested, and so is the rival's name.

### Rivals and links

- **A rival's summer is exactly what a player gets by making the same choices on that deal.** The rival makes the friend's choices, or else the Verger's, and the comparison marks the first day on which yours differed. That your refused showers go as deep as theirs when you choose differently is only tested.
- **The Verger chooses only from what he could know,** which is his own summer so far and the card that's face up. That he weighs the choices as the rules say is only tested.
- **The rival is hidden until the last night is over.** Your summer is the same whoever the rival is and whatever they chose. Until it's over, the game gives out neither their summer nor a link. An offer holds only the friend's name.
- **A link does what the rules say, given what the browser has noted of its deal.** It carries on, offers, compares or refuses. "Take it on" starts that deal against that friend if the deal is unseen, isn't the present one, and the tab is up to date. Otherwise it changes nothing. A deal counts as seen from its first card, and no later note makes it unseen. That every deal does get noted is only tested.
- **A link carries your own deal, choices and name,** and reads back as the same, with the name trimmed and cut. The trimming and cutting are only tested, and so is refusing a damaged link. About one in four billion random changes would get past its checksum.

The compiler also checks the limits in package.stet, by which no view can read the browser's storage, replay a save, get a rival's summer from one, or deal a deck.

## What's only tested

Besides what's named above:

- **The page as a whole hides the deck.** test/hidden_deck.py plays ten pairs of games in Chromium, and compares the whole document after every move, until a card tells the pair apart. They part in every week, some only by where a refused shower went. It doesn't open the dialogs. One more pair differs only in the rival's choices, and has to be drawn alike until the last night.
- **The Verger keeps to his rule.** On drawn deals, he's compared with a player who tries both buttons and reads the tally.
- **No link starts a seen deal again.** Two tabs open links, play, give up and reload in drawn orders. So too when an offer is left open, the save is cleared or damaged, or storage is full for a while.
- **The forecast's odds are right.** They're compared with a count of every possible order of a small deck and of the real deck's last week, and with cases worked out by hand. In generated games, none of the five days rules out what then comes.
- **The count of cards left says all that the player could know.** It's compared with the sizes of every possible deck, for a small deck and for the real deck's last week. On the page it's read back through whole summers, after a reload, in a second tab, from an old save and on a phone 390 wide.
- **The last day's buttons say what then happens.** In 16 drawn summers, each button is read and pressed, and its rain and lost crops are compared with the ledger and the gauges, by day and by night. Its lines are all in the description that a screen reader is given, and the longest list fits a phone 390 wide.
- **Old saves open as the same summers, and old links as the same challenges.** site/src/old_saves has four whole saves, as the text that was stored, and the summers that they give when they're played to the end. It has three links' codes too. **These must never be updated to suit a change.**
- **Tabs and storage.** No button in a tab that has fallen behind changes the newer game, no shuffle is dealt twice however a summer ends, and the saved record book catches up after storage has been full. Two tabs play in drawn orders while storage fills and empties, and are compared with a model after every step. A summer is also finished in Chromium with room for anything from none of its writes to all of them.
- **A second tap on the deck chooses nothing.** The deck is tapped at several heights in five short windows, and both choices have to come into view, clear of the finger. The distance to scroll is proved to keep them clear (views/reach.stet), but measuring the page and scrolling it are only tested.
- **A name reorders nothing round it.** test/names.py measures where each character is drawn in the offer, the card table, the ending, the comparison and the record book, for names with each kind of character that affects direction.
- **High-contrast mode.** test/high_contrast.py takes pictures in the dark and the light one, and measures the contrast of the words in each drawing, the gauges' dark parts, and the bars.
- The calendar, the hearts, the storm's name, and the figures and drawings on the page.

## The code

| In site/src | What it has |
|-|-|
| rules/ | The game, with no vars or views. Start at game.stet. The reasoning behind the forecast and the count of cards left is in odds.stet, a rival's summer in rivalry.stet, and a link's layout in challenge.stet |
| play.stet, record_book.stet, past_deals.stet | What the page keeps and saves. rules/save.stet has what's stored with each move |
| words.stet, news.stet, legend.stet | What the page says |
| scene/ | The picture of the village, in SVG |
| views/ | The card table and the panels round it. reach.stet scrolls to the choices after a tap |
| old_saves/ | Saves and links that every version has to open in the same way |

A game is saved as its seeds and moves, so the tables in almanac.stet, and how it and deck.stet draw their random numbers, are part of what a save or a link means. So is Stet's `random`, which promises the same numbers from one release to the next.

The page uses Stet's look, icons, dialog, shortcuts and data table. The calendar and the forecast are lists of days and not data tables, since there's nothing in them to sort or select. Toasts, tooltips and tabs were left out so that all that bears on a choice stays on the page. The comparison is a data table, and not extra/diff_view, which compares texts.
