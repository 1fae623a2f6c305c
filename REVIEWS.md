# Reviews

## 8 January 2027, at 509e3dd

I found one small bug, and nothing wrong in the cards, forecasts, gardens or scores.

### The bug

**A friend's name can make the page show the wrong score.** It takes a name with Unicode's invisible direction marks, which the name field accepts and the link carries.

- **Input:** finish deal 326 and 10113 with UAAUAUUAUUUAUUAAAUAUAAAUAUUA, for 31 hearts. In "Challenge a friend", paste U+202E (right-to-left override) and then `Ann`. The link ends in `#5800a74ef59c43ebd738df862dd47b0548769d890cee33f440c621459eb610`. Open it in a fresh browser, take it on, accept all 28 cards for 30 hearts, and open the record book.
- **Right answer:** "Against" shows 31, however the name is drawn. README.md says that it has the rival's hearts, and that a name is shown as plain text.
- **What it did:** it shows `13 ,nnA`, so a loss by 31 to 30 looks like a win by 30 to 13. The ending's result is right for this name.
- **With U+2069 in front of that name,** the ending is wrong too. It shows `03 ot 13 ,uoy taeb nnA` for "Ann beat you, 31 to 30". That link ends in `#5800a74ef59c43ebd738df862dd47b0548769d890cee32f3e328e1b7f32a1558948f`.

The saved text is right in both cases, so look at a picture. Ordinary Hebrew and Arabic names keep their scores' digits in order.

### For the owner to decide

- **The count of cards left is often a range, where the ticket asked for a number.** On deal 326 and 10113, refusing the first card gives "26 to 28 cards left". It was a range for 35% of the cards that I turned, and never a wider one than it had to be. This is README.md's open question.
- **A crash can undo taking on a challenge.** I took one on, played five days and crashed Chromium. The game was gone, and the link offered the same deal again. Clearing the storage also turns a link to a finished deal back into an offer. README.md accepts both.
- **A damaged record book is replaced without a word.** With its stored text cut short, the page gave no warning, and the next summer became number 1. The old text stays under `records.unread`, which the page never shows. I only got there by editing the storage.

### What I tried

All of it was on the built page, in Chromium. I used no other browser, and no screen reader.

- **105 whole summers,** from never refusing to always refusing, against a separate model with exact fractions. Every forecast, count of cards left, ledger's count of the deck, garden and score agreed. So did the Verger's choices and the comparison's hearts and losses. In a third of them I also made his choices as a player, and tied with him.
- **Links:** one opened over another, over a question and over a comparison; bad escapes, a query and a stray full stop; Back and Forward; and odd names, of up to 200,000 characters.
- **Tabs and storage:** two first visits, two tabs facing the last night at once, a frozen tab, one brought back by Back, storage that was really full or blocked, and a record book of 10,000 summers.
- **Keys and layout:** keys behind dialogs and with Caps Lock, dark mode, and widths from 320 to 1920.

## 8 January 2027, second review, at fdbf1b3

I found two bugs that lose saved work. Both need the browser's storage to have been full, so they'll be rare. The first review's bug is still open, since no code has changed.

### The bugs

Both begin in a fresh browser. Open the page with `#5800a74ef59c43ebd738df862dd47b05487017be654ddd3444afb94c`, which is deal 326 and 10113 from an Ann who accepted every card, and take it on. To fill the storage, run this in the console. `delete localStorage.x` frees it.

    for (let n = 1 << 22; n; n >>= 1) try { localStorage.x = (localStorage.x || "") + "x".repeat(n) } catch {}

**1. A tab that couldn't save stops saving its game for good if another tab then moves, even with room to spare.**

- **Input:** accept two cards, fill the storage, and accept ten more. Free the storage, and dismiss the notice that changes couldn't be saved. Open a second tab, which is at 2 July, turn a card there, and close it. In the first tab, finish the summer, press "Another summer", play 20 days, and reload.
- **Right answer:** the first tab's next move brings it up to date, its later moves are saved, and the reload shows the new summer at 20 July. README.md says that tabs share one game, and that the game is saved with the next move that can be.
- **What it did:** the first tab played on by itself, saved none of those moves, and gave no further notice. The reload showed the *old* summer at 3 July, though the record book already had it as finished. If the second tab only looks, everything is saved.
- **The same summer can be finished and recorded twice.** I left the second tab open, and refused every card there from 3 July, for 31 hearts. Then I accepted every card in the first, for 30. The book had both lines, and Ann's link went from "You beat Ann, 31 to 30" to "You and Ann tied on 30".
- **Record book lines are lost in the same way.** I finished a summer while the storage was full, freed it, and finished that summer in a second tab too. Then I played two more whole summers in the first tab, with the notice still up. Its book showed three lines, and after a reload just one.

A page test shows it too, with `set_storage_full(true)` for just one move and then a move in a second tab.

**2. A summer can be saved as finished, and never reach the record book.**

- **Input:** accept all 28 cards. Fill the storage, and then leave room for one move by `localStorage.x = localStorage.x.slice(20)`. Face the last night, free the storage, reload, press "Another summer" and turn a card.
- **Right answer:** the book has a line for 30 hearts, or else the reload goes back to before the last night. README.md says that the book is saved with the next move that can be. The only loss that it accepts from a reload is of unsaved moves, whose cards then come again.
- **What it did:** the page said that it couldn't save. But the reload showed the ending, with no notice, and the book stayed empty, then and after the next summer began.

### For the owner to decide

- **On a short screen, turning a card scrolls "Let it rain" under your finger.** At 375 by 553, a second tap on "Turn a card" 0.6 seconds after the first accepted the card, which can't be undone. A quick double tap or click is ignored, as it should be. It didn't happen at 390 by 664.
- **In dark high-contrast mode, the crops' printed limits are hard to read.** "drowns at 22" stays dark purple, on black.

### What I tried

I looked where the first review didn't, on the built page in Chromium, with mouse, touch and key events sent through the browser. I used no other browser, and no screen reader. Nothing else was wrong.

- **Pressing things twice:** double clicks and taps on the deck, the choices, the last night and the dialogs, on short and sideways screens too. Also held keys, keys with modifiers, and whole summers tapped quickly.
- **Full storage together with something else:** links, starting over, finishing, reloading and a second tab.
- **The forecast against real shuffles:** in 20,000 drawn games, run as a test, it never ruled out what came. In each band of ten percent, it rained within two points of as often as it said.
- **Links and names:** one link cut at every length and changed at every place, the largest seeds, control characters, typing through an input method, and long runs of emoji, flags and Devanagari.
- **The record book:** sorting by each column, and scrolling to every one of 300 lines at four sizes.
- **A slow device:** with the processor six times slower, no move took half a second, even when refusing every card.
